// The proof would say nothing if no mended sheet met its condition.
test "the proof covers each way of mending a figure, and no other edit" {
  flawed = """
    stand 1: reads 10, shearer Ana, class ewes
    stand 1: reads 40, shearer Ben
    stand 1: reads 25, shearer Cy
    stand 1: reads 50
    stand 1: shearer Dee
    """
  (before, after, is_covered) = each(
    ("reads 40", "reads 20", true),
    ("reads 25", "reads 45", true),
    ("reads 40", "reads 40, reset", true),
    ("shearer Dee", "reads 55, shearer Dee", true),
    ("reads 10", "reads 11", false),
    ("reads 50", "reads 50, reset", false),
  )
  written = sheet.parse(flawed)
  mended = sheet.parse(flawed.replace(before, after))
  claim is_mended(written.entries, mended.entries) == is_covered
}

test "a mend can uncover a drop that withholds a total which was given" {
  flawed = """
    stand 1: reads 100, shearer Ana, class ewes
    stand 1: reads 20, shearer Ben
    stand 1: reads 30, shearer Cy
    stand 1: reads 140
    """
  mended = flawed.replace("reads 20", "reads 120")
  cy = Account { shearer: "Cy", class: "ewes" }
  expect tally.settle(sheet.parse(flawed)).totals[cy] == :heads(110)
  expect tally.settle(sheet.parse(mended)).totals[cy] == :withheld([3])
}
