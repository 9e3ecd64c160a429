import sim
import ./helpers { mistakes_in }
import ./rates_file { parse }

fn Rates.rate(self, shearer: Str, class: Str) -> Rate? { @terms(Account { shearer, class })?.rate }

test "a shearer's own rate wins over the class's, whatever the order of the lines" (own: Rate) {
  var lines: List<Text> = [
    "class ewes: 245.50",
    "class lambs: 210",
    "shearer Ana",
    "shearer Ben",
    "shearer Ben, class ewes: {own / 100}.{(own % 100).zero_pad(2)}",
    "shearer Cy, class rams: 500",
  ]
  for at in 1..lines.size { lines.swap(at, Sim.below(at + 1)) }

  rates = parse(lines.join("\n"))
  expect rates.rate(each("Ana", "Cy"), "ewes") == 24_550
  expect rates.rate("Ben", "ewes") == own
  expect rates.rate("Ben", "lambs") == 21_000
  expect rates.rate("Cy", "rams") == 50_000
  expect rates.rate("Ana", "rams") is none
  expect rates.rate("Anna", "ewes") is none
  expect rates.crew.has("Cy") and not rates.crew.has("ewes")
}

test "names match as on a sheet, and are given as the rates first spell them" {
  rates = parse(
    "\u{feff}shearer Al, class Ewes: 1\r\nshearer O'Neil\r\nshearer O’NEIL, class EWES: 2\r\n"
  )
  expect rates.terms(Account { shearer: "o`neil", class: "ewes" })
    == Terms { account: Account { shearer: "O'Neil", class: "Ewes" }, rate: 200 }
}

test "each second rate is reported, even an equal one, along with each unreadable line" {
  lines = [
    "class ewes: 245.50",
    "shearer Ben, class ewes: 260",
    "",
    "class EWES: 245.5",
    "class rams: 100000",
    "shearer ben, class Ewes: 270",
    "class ewes: 1",
  ]
  expect mistakes_in(parse, lines) == [
    "4: class EWES already has a rate, on line 1",
    "5: the rate 100000 is above 99999.99",
    "6: ben (Ewes) already has a rate, on line 2",
    "7: class ewes already has a rate, on line 1",
  ]
}

test "another name can't be in the crew, by any line" {
  also = "shearer Ana, also ANNIE"
  listing = each("shearer Annie", "shearer annie, class ewes: 250", "shearer Annie, also Nan")
  reason = "ANNIE is in the crew, so can't be another name for Ana"
  expect mistakes_in(parse, [also, listing]) == ["1: {reason}"]
  expect mistakes_in(parse, [listing, also, also]) == ["2: {reason}", "3: {reason}"]
  expect mistakes_in(parse, ["shearer O'B, also o’b"])
    == ["1: o’b is in the crew, so can't be another name for O'B"]
}

test "each line that gives a name after somebody else was given it is reported" {
  lines = [
    "shearer Ana, also Blue",
    "shearer ANA, also blue",
    "shearer Ben, also BLUE",
    "shearer Ben, also Blue",
    "shearer Ana, also Blue",
  ]
  expect mistakes_in(parse, lines) == [
    "3: BLUE is already another name for Ana, on line 1",
    "4: Blue is already another name for Ana, on line 1",
    "5: Blue is already another name for Ben, on line 3",
  ]
}

test "a name that's taken gets one message, in order with the other mistakes" {
  lines = [
    "shearer Ana, also Cy",
    "class ewes",
    "shearer Cy, class ewes: 1",
    "shearer Ben, also Cy",
    "shearer Cy, class ewes: 2",
  ]
  expect mistakes_in(parse, lines) == [
    "1: Cy is in the crew, so can't be another name for Ana",
    `2: expected a line like "class ewes: 245.50", "shearer Ana", "shearer Ana, also Annie" or `
      + `"shearer Ben, class ewes: 260"`,
    "4: Cy is in the crew, so can't be another name for Ben",
    "5: Cy (ewes) already has a rate, on line 3",
  ]
}

test "empty rates are sound, and have no crew" { expect not parse("").crew.has("Ana") }
