// Audits one sum of figures that have lost any of their digits, under any base, and compares the
// report with their readings. It counts in half grosze, and shares nothing with the
// program.
import ./report
import ./reports { said_of_figures }

type Digit = Int where 0 <= it <= 9
type Digits = List<Digit> where 2 <= it.size <= 5
type Nudge = Int where -1 <= it <= 1

// How many grosze make a ducat.
data Base { digits: Digits, has_half: Bool }

fn Base.whole(self) -> Int {
  var number = 0
  for at, digit in @digits {
    number = number * 10 + if at == 0 { 1 + digit % 9 } else { digit }
  }

  number
}

fn Base.halves(self) -> Int {
  2 * @whole() + if @has_half { 1 } else { 0 }
}

// A figure is drawn near its base, since that's where the base matters. It has the base's digits,
// with one of them nudged and up to three lost. The sum is made with the spelling that's `choice`
// down from a little above the base.
data Stain { nudged: u8, nudge: Nudge, lost: [u8; 3], has_half: Bool, choice: u8 }

fn Stain.digits(self, base: Base) -> Text {
  var text = ""
  digits = "{base.whole()}"
  for at, digit in digits.bytes {
    nudge = if at == @nudged % digits.size { @nudge } else { 0 }
    is_lost = @lost.any(place => place % digits.size == at)
    text.add(if is_lost { "?" } else { "{(Int(digit - '0') + nudge).floor_mod(10)}" })
  }

  text
}

fn Stain.text(self, base: Base) -> Text {
  @digits(base) + if @has_half { "½" } else { "" }
}

// Lists what the digits could be, from the lowest up, whatever the base.
fn Stain.spellings(self, base: Base) -> List<Int> {
  var values: List<Int> = [0]
  for at, digit in @digits(base).bytes {
    choices = List
      .filled_by(10, n => n)
      .filter(n => if digit == '?' { n > 0 or at > 0 } else { n == digit - '0' })
    values = values.flat_map(value => choices.map(n => value * 10 + n))
  }

  values.map(value => 2 * value + if @has_half { 1 } else { 0 })
}

fn Stain.planted(self, base: Base) -> Int {
  values = @spellings(base).reversed()
  first = values.find_where(value => value < base.halves() + 20) else 0
  values[(first + @choice) % values.size]
}

// A figure is below its base, unless none of its spellings is.
fn Stain.readings(self, base: Base) -> List<Int> {
  values = @spellings(base)
  below = values.filter(value => value < base.halves())
  if below.is_empty() { values } else { below }
}

fn spell(halves: Int) -> Text {
  if halves < 0 { return "-{spell(-halves)}" }
  if halves == 1 { return "1/2" }
  if halves % 2 == 0 { "{halves / 2}" } else { "{halves / 2} 1/2" }
}

// Where the figures A and B stand. N can be read, and `sign` is that of B beside A.
table Role | lines: Str                | sign: Int {
  entry    | "A\nB\ntotal N"           | 1
  payment  | "A\n-B\ntotal N"          | -1
  opening  | "brought A\nB\ntotal N"   | 1
  brought  | "A\nN\npage 2\nbrought B" | -1
  total    | "A\nN\ntotal B"           | -1
}

fn audited(base: Base, lines: Str) -> report.Report {
  text = "unit duk\nunit gr\nrate 1 duk = {spell(base.halves())} gr\npage 1 in duk gr\n{lines}"
  reports.on(text)
}

// Checks what the report says of a figure, given each value that it has in a fitting reading.
fn expect_said(said: Str, fitting: [Int]) {
  if fitting is [only] {
    expect said == "{spell(only)} gr."
    return
  }

  (one, another) = reports.rivals(said) else panic("two values are given")
  values = fitting.map(value => spell(value))
  expect one != another and values.has(one) and values.has(another)
}

test "a value fits just if the whole figure is below its base, whichever digits are lost" (
  base: Base,
  first: Stain,
  second: Stain,
  role: Role,
) {
  sum = first.planted(base) + role.sign * second.planted(base)
  seconds = Set.of(second.readings(base))
  fitting = first.readings(base).filter(value => seconds.has(role.sign * (sum - value)))

  lines = role.lines
    .replace("A", "0:{first.text(base)}")
    .replace("B", "0:{second.text(base)}")
    .replace("N", "{spell(if role is :brought | :total { -sum } else { sum })} gr")
  found = audited(base, lines)
  expect found.is_sound == not fitting.is_empty()
  if fitting.is_empty() { return }

  said = said_of_figures(found.text)
  expect_said(said[0], fitting)
  expect_said(said[1], fitting.map(value => role.sign * (sum - value)))
}

type Stains = List<Stain> where 1 <= it.size <= 24

// With many blotted figures in a sum, the search also reasons about each as a whole.
test "figures are filled if their total needs each at its highest, and can't make any more" (
  base: Base,
  stains: Stains,
  excess: Digit,
) {
  highest = stains.map(stain => stain.readings(base).max() else panic("it has a reading"))
  entries = stains.map(stain => "0:{stain.text(base)}\n").join("")
  found = audited(base, "{entries}total {spell(highest.sum())} gr")
  for at, value in highest { expect_said(said_of_figures(found.text)[at], [value]) }
  expect not audited(base, "{entries}total {spell(highest.sum() + 2 * (1 + excess))} gr").is_sound
}

test "a sum of many figures that have lost digits gets no discrepancy, whatever they hide" (
  base: Base,
  stains: [Stain; 14],
) {
  values = stains.map(stain => {
    choices = stain.readings(base).reversed()
    choices[stain.choice % choices.size]
  })

  entries = stains.map(stain => "0:{stain.text(base)}\n").join("")
  expect audited(base, "{entries}total {spell(values.sum())} gr").is_sound
}
