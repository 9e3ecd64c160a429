import ./helpers { verdict }

fn rate_of(text: Str) -> Rate? { parse("class ewes: {text}").price?.rate }

test "each kind of line in the rates" {
  price = Price { class: "ewes", rate: 24_550 }
  expect parse(each("", " \t", "# class ewes: 5")) == RateLine {}
  expect parse("class ewes: 245.50") == RateLine { price }
  expect parse("shearer Ana") == RateLine { shearer: "Ana" }
  expect parse("shearer Ben, class ewes: 245.50") == RateLine { shearer: "Ben", price }
  expect parse("shearer Ana, also Annie") == RateLine { shearer: "Ana", alias: "Annie" }
}

test "another name is written like any name, and any name may have the word also" {
  expect parse("SHEARER Ben ,  ALSO  Big\tB\u{200b}en  # also: Benny, once")
    == RateLine { shearer: "Ben", alias: "Big Ben" }
  expect parse("shearer Di Also, also Also Ran")
    == RateLine { shearer: "Di Also", alias: "Also Ran" }
  expect parse("shearer Ana also Annie") == RateLine { shearer: "Ana also Annie" }
  expect verdict(parse, "shearer Ana, also Annie class ewes").ends_with("is a comma missing?")
}

test "capitals, spaces, comments and invisible characters are as on a sheet" {
  expect parse(
    "\tSHEARER Te\u{a0}Whā\u{200b}iti ,Class  ram lambs :\u{a0}2\u{ad}60 # was: 250, once"
  ) == RateLine { shearer: "Te Whāiti", price: Price { class: "ram lambs", rate: 26_000 } }
}

test rate_of {
  "0"                            => 0
  "0.05"                         => 5
  "0.5"                          => 50
  "260"                          => 26_000
  "0000000000000000000000007.10" => 710
  "99999.99"                     => 9_999_999
}

test "any rate reads back" (rate: Rate) {
  expect rate_of("{rate / 100}.{(rate % 100).zero_pad(2)}") == rate
}

test "a rate is digits, with at most two after a point" {
  rate = each(
    "",
    ".",
    "5.",
    ".5",
    "1.234",
    "1.2.3",
    "-1",
    "+1",
    "1.-5",
    "1e3",
    "$5",
    "1,000",
    "2 60",
    "2. 5",
    "5: 6",
    "٥",
  )
  expect verdict(parse, "class ewes: {rate}").starts_with("expected a rate like")
}

test "a rate is at most 99999.99" {
  rate = each("100000", "100000.00", "92233720368547758.07", "99999999999999999999999")
  expect verdict(parse, "class ewes: {rate}") == "the rate {rate} is above 99999.99"
}

test "any other line in the rates is a mistake" {
  text = each(
    "class ewes",
    "class: 5",
    ": 5",
    "ewes: 5",
    "shearer",
    "shearer Ana: 5",
    "shearer Ana,",
    "shearer Ana, class ewes",
    "shearer Ana, shearer Ben",
    "class ewes, shearer Ana: 5",
    "shearer Ana, class ewes, class rams: 5",
    "also Annie",
    "shearer, also Annie",
    "shearer Ana, also",
    "shearer Ana, also Annie: 5",
    "shearer Ana, also Annie, also Nan",
    "shearer Ana, also Annie, class ewes: 5",
    "class ewes, also Merino",
    "run 1",
    "stand 1: reads 4",
  )
  expect verdict(parse, text).starts_with("expected a line like")
}

test "the rates allow the names and characters that a sheet does" {
  expect verdict(parse, each("shearer Ben class ewes", "class vacant: 5"))
    .ends_with("is a comma missing?")
  expect verdict(parse, "shearer Ana # \rshearer Ben") == "the line has a control character in it"
  expect verdict(parse, [0xff]) == "the line isn't UTF-8 text"
}
