const ducat = 0
const zloty = 1
const grosz = 2
const pound = 3

fn rate(start: Str, worth: [(Unit, Int)]) -> Rate {
  Rate { start: date.parse(start), worth: worth.map(((unit, count)) => (unit, ratio.of(count))) }
}

fn polish() -> Coinage {
  var coinage = Coinage.new()
  for name in ["dukat", "złoty", "grosz", "pound"] { coinage.declare([name]) }
  _ = coinage.add_rate(zloty, rate("", [(grosz, 30)]))
  _ = coinage.add_rate(ducat, rate("1766-02-10", [(zloty, 16), (grosz, 20)]))
  _ = coinage.add_rate(ducat, rate("1717-02-01", [(zloty, 18)]))
  coinage
}

fn shown_rate(day: Str, from: Unit, to: Unit) -> Text {
  found = polish().tariff(date.parse(day)).rate(from, to) else return "none"
  "{found}"
}

test shown_rate {
  "1717-01-31", ducat, zloty => "none"
  "1717-02-01", ducat, zloty => "18"
  "1766-02-09", ducat, grosz => "540"
  "1766-02-10", ducat, zloty => "16 2/3"
  "9999-12-31", grosz, ducat => "1/500"
  "1766-02-10", pound, grosz => "none"
  "", zloty, grosz           => "30"
  "", ducat, zloty           => "none"
}

test "a name is found whatever its case, and can't be declared twice" {
  var coinage = polish()
  expect coinage.find("ZŁOTY") == zloty
  expect coinage.declare(["florin", "Złoty"]) fails NameTaken { name: "Złoty" }
}

test "a coin has one rate at a time" {
  var coinage = polish()
  expect not coinage.add_rate(ducat, rate("1717-02-01", [(grosz, 540)]))
}

test "a rate in coins that aren't linked converts nothing" {
  var coinage = polish()
  expect coinage.add_rate(ducat, rate("1800-01-01", [(zloty, 1), (pound, 1)]))
  expect coinage.tariff(date.parse("1800-01-01")).rate(ducat, zloty) is none
}

test "rates that go round in a circle are refused" {
  var coinage = polish()
  expect coinage.add_rate(grosz, rate("1800-01-01", [(zloty, 1)]))
  expect coinage.tariff(date.parse("1800-01-01")) fails Circular { .. }
}

test "each rate is quoted as one number" {
  expect polish().quoted_rates().map(quoted => "{quoted}") == ["16 2/3", "18", "30"]
}

test "a rate with no start holds until the first one that has" {
  var coinage = polish()
  expect coinage.add_rate(ducat, rate("", [(grosz, 45)]))
  expect coinage.tariff(date.parse("1717-01-31")).rate(ducat, grosz) == ratio.of(45)
  expect coinage.tariff(date.parse("1717-02-01")).rate(ducat, grosz) == ratio.of(540)
  expect coinage.tariff(none).rate(ducat, grosz) is none
}

// The ducat gets one more rate, in złoty.
fn rates_allowed(date_text: Str, from: Unit, start: Str, worth: Int) -> Text {
  var coinage = polish()
  _ = coinage.add_rate(ducat, rate(start, [(zloty, worth)]))
  var exchange = Exchange(coinage)
  exchange.rates(from, grosz, date.parse_period(date_text))
    .map(found => found.map(one => "{one}") else "none")
    .join(", ")
}

test rates_allowed {
  "1750-04-??", ducat, "1750-03-31", 20 => "600"
  "1750-04-??", ducat, "1750-04-01", 20 => "600"
  "1750-04-??", ducat, "1750-04-02", 20 => "540, 600"
  "1750-04-??", ducat, "1750-04-30", 20 => "540, 600"
  "1750-04-??", ducat, "1750-05-01", 20 => "540"
  "1748-02-??", ducat, "1748-02-29", 20 => "540, 600"
  "1750-??-??", ducat, "1750-12-31", 20 => "540, 600"
  "1750-??-??", ducat, "1750-06-01", 18 => "540"
  "1750-??-??", zloty, "1750-06-01", 20 => "30"
  "1766-??-??", ducat, "1766-06-01", 18 => "540, 500"
  "1717-??-??", ducat, "1750-06-01", 20 => "none, 540"
  "1716-??-??", ducat, "1750-06-01", 20 => "none"
  "1750-04-02", ducat, "1750-04-02", 20 => "600"
}
