import sim

fn Rates.rate(self, shearer: Str, class: Str) -> Rate? { @terms(Account { shearer, class })?.rate }

fn mistakes_in(lines: [Str]) -> List<Text> {
  _ = parse(lines.join("\n")) catch refused {
    return refused.mistakes.map(mistake => "{mistake.line}: {mistake.reason}")
  }

  []
}

test "a shearer's own rate wins over the class's, whatever the order of the lines" (own: Rate) {
  var lines: List<Text> = [
    "class ewes: 245.50",
    "class lambs: 210",
    "shearer Ana",
    "shearer Ben",
    "shearer Ben, class ewes: {own / 100}.{(own % 100).zero_pad(2)}",
    "shearer Cy, class rams: 500",
  ]
  for at in 1..lines.size { lines.swap(at, Sim.below(at + 1)) }

  rates = parse(lines.join("\n"))
  expect rates.rate(each("Ana", "Cy"), "ewes") == 24_550
  expect rates.rate("Ben", "ewes") == own
  expect rates.rate("Ben", "lambs") == 21_000
  expect rates.rate("Cy", "rams") == 50_000
  expect rates.rate("Ana", "rams") is none
  expect rates.rate("Anna", "ewes") is none
  expect rates.is_in_crew("Cy") and not rates.is_in_crew("ewes")
}

test "names match as on a sheet, and are given as the rates first spell them" {
  rates = parse(
    "\u{feff}shearer Al, class Ewes: 1\r\nshearer O'Neil\r\nshearer O’NEIL, class EWES: 2\r\n"
  )
  expect rates.terms(Account { shearer: "o`neil", class: "ewes" })
    == Terms { account: Account { shearer: "O'Neil", class: "Ewes" }, rate: 200 }
}

test "each second rate is reported, even an equal one, along with each unreadable line" {
  lines = [
    "class ewes: 245.50",
    "shearer Ben, class ewes: 260",
    "",
    "class EWES: 245.5",
    "class rams: 100000",
    "shearer ben, class Ewes: 270",
    "class ewes: 1",
  ]
  expect mistakes_in(lines) == [
    "4: class EWES already has a rate, on line 1",
    "5: the rate 100000 is above 99999.99",
    "6: ben (Ewes) already has a rate, on line 2",
    "7: class ewes already has a rate, on line 1",
  ]
}

test "empty rates are sound, and have no crew" { expect not parse("").is_in_crew("Ana") }
