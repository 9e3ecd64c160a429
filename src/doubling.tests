// The proof would say nothing if a sheet with a line written twice didn't meet its condition.
test "the proof covers a copy that comes straight after its line, and no other" {
  plain = sheet.parse("run 1\nstand 1: reads 4\nstand 1: reads 9")
  (text, is_covered) = each(
    ("run 1\nstand 1: reads 4\nstand 1: reads 4\nstand 1: reads 9", true),
    ("run 1\nstand 1: reads 4\nrun 2\nstand 1: reads 4\nstand 1: reads 9", false),
    ("run 1\nstand 1: reads 4\nstand 1: reads 9\nstand 1: reads 4", false),
  )
  claim is_doubled(plain.entries, sheet.parse(text).entries, 0) == is_covered
}
