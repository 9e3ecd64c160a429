import ./board
import ./sheet

// Returns the lines of the mistakes, where lines 1 to 3 put Ana, Ben and Cy on stands 1 to 3.
fn mistaken_lines(later: [Str]) -> List<Int> {
  text = """
    stand 1: reads 0, shearer Ana, class ewes
    stand 2: reads 0, shearer Ben, class ewes
    stand 3: reads 0, shearer Cy, class ewes
    {later.join("\n")}
    """
  entries = sheet.parse(text).entries
  mistakes(board.replay(entries), proof_only(entries)).map(mistake => mistake.line)
}

test "three shearers can rotate, with the lines in any order" {
  var lines = ["stand 1: shearer Ben", "stand 2: shearer Cy", "stand 3: shearer Ana"]
  lines.swap(0, each(0..3))
  lines.swap(1, each(1..3))
  expect mistaken_lines(lines).is_empty()
}

test "other stands' lines can come between the halves of a move" {
  expect mistaken_lines(["stand 1: shearer Ben", "stand 3: reads 5", "stand 2: vacant"]).is_empty()
}

test "half of a swap is a mistake, whatever follows it" {
  next = each("", "stand 1: reads 9", "stand 2: reads 9", "stand 1: vacant")
  expect mistaken_lines(["stand 1: shearer Ben", next]) == [4]
}

test "leaving the old stand later doesn't mend it" {
  expect mistaken_lines(["stand 1: shearer Ben", "stand 1: reads 9", "stand 2: vacant"]) == [4]
}

test "a third stand doesn't hide the first" {
  expect mistaken_lines(["stand 1: shearer Ben", "stand 3: shearer Ben", "stand 1: vacant"]) == [4]
}

test "a move that's open when a run starts is one mistake, whatever else is wrong with it" {
  before = each("", "stand 1: reads 9", "stand 2: reads 9", "stand 3: reads 9")
  after = each("", "run 3", "stand 1: reads 9", "stand 1: vacant", "stand 3: reads 9\nrun 3")
  last = each("", "stand 2: vacant")
  expect mistaken_lines(["stand 1: shearer Ben", before, "run 2", after, last]) == [4]
}

test "each move that's open when a run starts has its own mistake" {
  expect mistaken_lines([
    "stand 4: shearer Ben, class ewes",
    "stand 5: shearer Ana, class ewes",
    "run 2",
    "stand 1: vacant",
    "stand 2: vacant",
  ]) == [4, 5]
}

test "a stand's missing class is a mistake apart from the move to it" {
  expect mistaken_lines(["stand 4: shearer Ben", each("", "run 2\nstand 2: vacant")]) == [4, 4]
}

test "a stand needs a class by the time that it's taken" {
  expect mistaken_lines(["stand 4: shearer Dee", "stand 4: class ewes"]) == [4]
  expect mistaken_lines(["stand 4: class ewes", "stand 4: shearer Dee"]).is_empty()
}
