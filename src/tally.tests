import ./board
import ./sheet

// Returns each total as "shearer class heads", in alphabetical order.
fn totals(lines: [Str]) -> List<Text> {
  heads = count_heads(board.replay(sheet.parse(lines.join("\n")).entries))
  heads.map((account, count) => "{account.shearer} {account.class} {count}").sorted()
}

test "the first reading is where counting starts, and counters carry over between runs" {
  expect totals([
    "run 1",
    "stand 1: reads 500, shearer Ana, class ewes",
    "stand 1: reads 540",
    "run 2",
    "stand 1: reads 540",
    "stand 1: reads 575",
  ]) == ["Ana ewes 75"]
}

test "a change of class splits the count" {
  expect totals([
    "stand 1: reads 0, shearer Ana, class ewes",
    "stand 1: reads 30, class rams",
    "stand 1: reads 34, class ewes",
    "stand 1: reads 44",
  ]) == ["Ana ewes 40", "Ana rams 4"]
}

test "in a swap, the counter and the class stay with the stand" {
  expect totals([
    "stand 1: reads 0, shearer Ana, class ewes",
    "stand 2: reads 100, shearer Ben, class lambs",
    "stand 1: reads 20, shearer Ben",
    "stand 2: reads 131, shearer Ana",
    "stand 1: reads 27",
    "stand 2: reads 140",
  ]) == ["Ana ewes 20", "Ana lambs 9", "Ben ewes 7", "Ben lambs 31"]
}

test "a reset neither loses sheep nor invents them" {
  expect totals([
    "stand 1: reset, shearer Ana, class ewes",
    "stand 1: reads 40, reset",
    "stand 1: reads 50, reset to 900",
    "stand 1: reads 903, reset to 10, shearer Ben",
    "stand 1: reads 12",
  ]) == ["Ana ewes 93", "Ben ewes 2"]
}

test "a total can be larger than the largest reading" {
  expect totals([
    "stand 1: reads 0, shearer Ana, class ewes",
    "stand 1: reads 9223372036854775807, reset",
    "stand 1: reads 9223372036854775807",
  ]) == ["Ana ewes 18446744073709551614"]
}
