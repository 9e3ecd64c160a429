// Returns each total as "shearer class heads", or with the lines that withhold it in place of the
// heads, in alphabetical order.
fn totals(lines: [Str]) -> List<Text> {
  tally = settle(sheet.parse(lines.join("\n")))
  tally.totals
    .map((account, total) => match total {
      :heads(heads) => "{account.shearer} {account.class} {heads}"
      :withheld(causes) => "{account.shearer} {account.class} withheld {causes}"
    })
    .sorted()
}

test "the first reading is where counting starts, and counters carry over between runs" {
  expect totals([
    "run 1",
    "stand 1: reads 500, shearer Ana, class ewes",
    "stand 1: reads 540",
    "run 2",
    "stand 1: reads 540",
    "stand 1: reads 575",
  ]) == ["Ana ewes 75"]
}

test "a change of class splits the count" {
  expect totals([
    "stand 1: reads 0, shearer Ana, class ewes",
    "stand 1: reads 30, class rams",
    "stand 1: reads 34, class ewes",
    "stand 1: reads 44",
  ]) == ["Ana ewes 40", "Ana rams 4"]
}

test "in a swap, the counter and the class stay with the stand" {
  expect totals([
    "stand 1: reads 0, shearer Ana, class ewes",
    "stand 2: reads 100, shearer Ben, class lambs",
    "stand 1: reads 20, shearer Ben",
    "stand 2: reads 131, shearer Ana",
    "stand 1: reads 27",
    "stand 2: reads 140",
  ]) == ["Ana ewes 20", "Ana lambs 9", "Ben ewes 7", "Ben lambs 31"]
}

test "a reset neither loses sheep nor invents them" {
  expect totals([
    "stand 1: reset, shearer Ana, class ewes",
    "stand 1: reads 40, reset",
    "stand 1: reads 50, reset to 900",
    "stand 1: reads 903, reset to 10, shearer Ben",
    "stand 1: reads 12",
  ]) == ["Ana ewes 93", "Ben ewes 2"]
}

test "a total can be larger than the largest reading" {
  expect totals([
    "stand 1: reads 0, shearer Ana, class ewes",
    "stand 1: reads 9223372036854775807, reset",
    "stand 1: reads 9223372036854775807",
  ]) == ["Ana ewes 18446744073709551614"]
}

test "a handover with no reading withholds both shearers' totals for that class alone" {
  expect totals([
    "stand 1: reads 0, shearer Ana, class rams",
    "stand 2: reads 0, shearer Cy, class ewes",
    "stand 1: reads 4, class ewes",
    "stand 1: shearer Ben",
    "stand 1: reads 50, shearer Dee",
    "stand 1: reads 58",
    "stand 2: reads 61",
  ]) == ["Ana ewes withheld [4]", "Ana rams 4", "Ben ewes withheld [4]", "Cy ewes 61", "Dee ewes 8"]
}

test "an earlier line's reading doesn't do for a handover" {
  expect totals([
    "stand 1: reads 0, shearer Ana, class ewes",
    "stand 1: reads 20",
    "stand 1: shearer Ben",
    "stand 1: reads 20",
  ]) == ["Ana ewes withheld [3]", "Ben ewes withheld [3]"]
}

test "taking or leaving a stand needs a reading too" {
  expect totals([
    "stand 1: shearer Ana, class ewes",
    "stand 1: reads 20, shearer Ben",
    "stand 1: vacant",
    "stand 1: reads 35, shearer Cy",
    "stand 1: reads 40",
  ]) == ["Ana ewes withheld [1]", "Ben ewes withheld [3]", "Cy ewes 5"]
}

test "a change of class with no reading withholds both classes" {
  expect totals([
    "stand 1: reads 0, shearer Ana, class ewes",
    "stand 1: class lambs",
    "stand 1: reads 70",
  ]) == ["Ana ewes withheld [2]", "Ana lambs withheld [2]"]
}

test "a reset with no reading withholds only the count that it wiped" {
  expect totals([
    "stand 1: reads 0, shearer Ana, class ewes",
    "stand 1: reset",
    "stand 1: reset, shearer Ben",
    "stand 1: reads 9",
  ]) == ["Ana ewes withheld [2, 3]", "Ben ewes 9"]
}

test "setting up a vacant stand, or saying what's already so, needs no reading" {
  expect totals([
    "stand 1: class ewes",
    "stand 1: reset, vacant",
    "stand 1: reads 0, shearer Ana",
    "stand 1: shearer ana, class Ewes",
    "stand 1: reads 9",
  ]) == ["Ana ewes 9"]
}

test "a drop withholds the total that was running, and not those clear of it" {
  expect totals([
    "stand 1: reads 0, shearer Ana, class rams",
    "stand 2: reads 0, shearer Cy, class ewes",
    "stand 1: reads 5, class ewes",
    "stand 1: reads 40",
    "stand 1: reads 12",
    "stand 1: reads 30, shearer Ben",
    "stand 1: reads 38",
    "stand 2: reads 61",
  ]) == ["Ana ewes withheld [5]", "Ana rams 5", "Ben ewes 8", "Cy ewes 61"]
}

test "the figure before a drop may be too high, so the shearer who finished on it waits" {
  expect totals([
    "stand 1: reads 0, shearer Ana, class ewes",
    "stand 1: reads 90, shearer Ben # really 60",
    "stand 1: reads 75",
  ]) == ["Ana ewes withheld [3]", "Ben ewes withheld [3]"]
}

test "the figure after a drop may be too low, so the shearer who started on it waits" {
  expect totals([
    "stand 1: reads 100, shearer Ana, class ewes",
    "stand 1: reads 20, shearer Ben # really 120",
    "stand 1: reads 150",
  ]) == ["Ana ewes withheld [2]", "Ben ewes withheld [2]"]
}

test "a figure that's written twice is doubted both times" {
  expect totals([
    "stand 1: reads 0, shearer Ana, class ewes",
    "stand 1: reads 90, vacant",
    "stand 1: reads 90, shearer Ben",
    "stand 1: reads 75, vacant",
    "stand 1: reads 75, shearer Cy",
    "stand 1: reads 99",
  ]) == ["Ana ewes withheld [4]", "Ben ewes withheld [4]", "Cy ewes withheld [4]"]
}

test "a drop's doubt stops at a reset" {
  expect totals([
    "stand 1: reads 0, shearer Ana, class ewes",
    "stand 1: reads 50, reset to 50, shearer Ben",
    "stand 1: reads 20, reset to 20, shearer Cy",
    "stand 1: reads 27",
  ]) == ["Ana ewes 50", "Ben ewes withheld [3]", "Cy ewes 7"]
}

test "a drop is noticed across a handover that has no reading" {
  expect totals([
    "stand 1: reads 0, shearer Ana, class ewes",
    "stand 1: reads 90, shearer Ben",
    "stand 1: shearer Cy",
    "stand 1: reads 75",
  ]) == ["Ana ewes withheld [4]", "Ben ewes withheld [3, 4]", "Cy ewes withheld [3, 4]"]
}

test "a total that's in doubt on one stand is withheld whole" {
  expect totals([
    "stand 1: reads 10, shearer Ana, class ewes",
    "stand 1: reads 9, vacant",
    "stand 2: reads 0, shearer Ana, class ewes",
    "stand 2: reads 30",
  ]) == ["Ana ewes withheld [2]"]
}

test "a rise at a vacant stand may belong to the shearer before or after" {
  expect totals([
    "stand 1: reads 0, shearer Ana, class ewes",
    "stand 1: reads 20, shearer Ben",
    "stand 1: reads 30, vacant",
    "stand 1: reads 35, shearer Cy",
    "stand 1: reads 50",
  ]) == ["Ana ewes 20", "Ben ewes withheld [4]", "Cy ewes withheld [4]"]
}

test "a rise at a stand that nobody ever took is still a problem" {
  tally = settle(sheet.parse("stand 1: reads 0\nstand 1: reads 8"))
  expect tally.totals.is_empty()
  expect tally.problems is [Problem { line: 2, fault: :rise_while_vacant(_, _), .. }]
}

test "a count that's never closed by a reading is withheld, and not shown as 0" {
  expect totals([
    "stand 1: reads 0, shearer Ana, class ewes",
    "stand 2: reads 0, shearer Cy, class ewes",
    "stand 1: reads 20, shearer Ben",
    "stand 2: reads 30, class rams",
  ]) == ["Ana ewes 20", "Ben ewes withheld [3]", "Cy ewes 30", "Cy rams withheld [4]"]
}

test "a held stand may go unread in any run but the last" {
  expect totals([
    "run 1",
    "stand 1: reads 0, shearer Ana, class ewes",
    "stand 2: reads 0, shearer Ben, class ewes",
    "stand 3: reads 0, shearer Cy, class ewes",
    "stand 2: reads 30",
    "stand 3: reads 25, vacant",
    "run 2",
    "stand 1: reads 70, reset",
  ]) == ["Ana ewes 70", "Ben ewes withheld [7]", "Cy ewes 25"]
}

test "a sheet with a missing class has no totals" {
  expect totals(["stand 1: reads 0, shearer Ana", "stand 1: reads 5"]) fails Refused { .. }
}
