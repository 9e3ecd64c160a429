import ./helpers { mistakes_in }
import ./rates_file

fn settle_text(bytes: [u8]) -> Day {
  agreed = rates_file.parse("class ewes: 245.50\nshearer Ana\nshearer Ben, class rams: 500")
  settle("mon.txt", sheet.parse(bytes), agreed)
}

test "each of a day's totals is credited on its terms" {
  day = settle_text("""
    stand 1: reads 0, shearer ANA, class Ewes
    stand 1: reads 30, shearer Ben, class rams
    """)
  ana = Terms { account: Account { shearer: "Ana", class: "ewes" }, rate: 24_550 }
  ben = Terms { account: Account { shearer: "Ben", class: "rams" }, rate: 50_000 }
  expect day.credits == [
    Credit { sheet: "mon.txt", terms: ana, total: :heads(30) },
    Credit { sheet: "mon.txt", terms: ben, total: :withheld([2]) },
  ]
  expect day.problems.map(problem => problem.line) == [2]
}

test "a shearer who isn't in the crew is reported once, even with totals of 0 or withheld" {
  lines = [
    "stand 1: reads 0, class ewes",
    "stand 1: reads 0, shearer Anna",
    "stand 1: reads 0, class lambs",
    "stand 1: reads 0, shearer Cy",
    "stand 2: reads 0, shearer ANNA, class ewes",
  ]
  expect mistakes_in(settle_text, lines)
    == ["2: Anna holds a stand but isn't in the crew", "4: Cy holds a stand but isn't in the crew"]
}

test "a missing rate is reported once for each shearer and class, at its first line" {
  lines = [
    "stand 1: reads 0, shearer Ben, class rams",
    "stand 1: reads 4, shearer Ana",
    "stand 1: reads 4, class lambs",
    "stand 1: reads 9, shearer Ben",
    "stand 1: reads 9, shearer Ana, class rams",
  ]
  expect mistakes_in(settle_text, lines) == [
    "2: Ana has no rate for rams",
    "3: Ana has no rate for lambs",
    "4: Ben has no rate for lambs",
  ]
}

test "a class needs no rate while its stand is vacant" {
  lines = [
    "stand 1: reads 0, class wethers",
    "stand 1: reads 0, shearer Ana, class ewes",
    "stand 1: reads 5, vacant, class rams",
  ]
  expect mistakes_in(settle_text, lines).is_empty()
}

test "a sheet's own mistakes are reported along with what the rates lack" {
  lines = ["stand 1: reads 0, shearer Anna, class ewes", "stand 2: reads 0, shearer Ben"]
  expect mistakes_in(settle_text, lines) == [
    "1: Anna holds a stand but isn't in the crew",
    "2: Ben takes stand 2, which has no class yet: add one, as in \", class ewes\"",
  ]
}
