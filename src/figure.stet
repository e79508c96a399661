// One number in the ledger, such as 12, 7 1/2 or 7½. A lone ? stands for a number of any
// length, and otherwise each ? stands for one digit.
import big { Integer, Nat }
import system
import ./exact { Fraction, Whole }
import ./ratio { Ratio }

// A run of unreadable digits. It's a whole number from `low` to `high`, and each 1 of it adds
// `place` to the figure.
pub data Gap { place: Ratio, low: Integer, high: Integer? }

// `legible` is the figure's value with 0 in each gap. The gaps go from left to right.
pub data Figure { text: Text, legible: Ratio, gaps: List<Gap> }

const fraction_signs: List<(Text, Text)> = [
  ("½", "1/2"),
  ("⅓", "1/3"),
  ("⅔", "2/3"),
  ("¼", "1/4"),
  ("¾", "3/4"),
  ("⅙", "1/6"),
  ("⅚", "5/6"),
  ("⅛", "1/8"),
  ("⅜", "3/8"),
  ("⅝", "5/8"),
  ("⅞", "7/8"),
]

// Says whether a word is meant as a figure or a part of one, and so can't be a coin's name.
pub fn begins_figure(word: Str) -> Bool {
  word.get(0) is some('0'..='9' | '?') or fraction_signs.any(((sign, _)) => word.starts_with(sign))
}

pub fn parse(text: Str) -> Figure? {
  spelled = spell_fraction(text)
  (digits, fraction) = match spelled.words().list() {
    [only] if only.has('/') => ("0", try parse_fraction(only))
    [only] => (only, ratio.of(0))
    [first, second] => (first, try parse_fraction(second))
    else => return none
  }

  units = try parse_digits(digits.replace("?", "0"))
  Figure { text, legible: ratio.whole(units).add(fraction), gaps: find_gaps(digits) }
}

fn spell_fraction(text: Str) -> Text {
  for (sign, spelling) in fraction_signs {
    if text.strip_suffix(sign) is some(rest) { return "{rest} {spelling}" }
  }

  text
}

fn parse_digits(text: Str) -> Integer? {
  (try Nat.parse_decimal(text, system.no_limit)).to_integer()
}

// Only a fraction below 1 is accepted, since 71/2 is most likely a slip for 7 1/2.
fn parse_fraction(text: Str) -> Ratio? {
  (above, below) = text.cut('/')
  top = try parse_digits(above)
  bottom = try parse_digits(try below)
  if top.compare(bottom) >= 0 { return none }
  ratio.fraction(top, bottom)
}

fn power_of_ten(exponent: Size) -> Integer { Integer.from_int(10).pow(exponent) }

pub fn any_whole() -> Gap {
  Gap { place: ratio.of(1), low: Integer.from_int(0), high: none }
}

fn find_gaps(digits: Str) -> List<Gap> {
  zero = Integer.from_int(0)
  if digits == "?" { return [any_whole()] }

  var gaps = List<Gap>(), at = 0
  while at < digits.size {
    end = digits.skip(at, "?")
    if end > at {
      gaps.push(Gap {
        place: ratio.whole(power_of_ten(digits.size - end)),
        low: if at == 0 { power_of_ten(end - 1) } else { zero },  // A figure doesn't begin with 0.
        high: power_of_ten(end - at).sub_int(1),
      })
    }

    at = end + 1
  }

  gaps
}

pub fn Figure.is_lone_mark(self) -> Bool { @text == "?" }

// Lets a lone ? be any multiple of `grain`. Any other figure is left as it is.
pub fn Figure.in_steps_of(self, grain: Ratio) -> Figure {
  if not @is_lone_mark() { return self }
  Figure { ..self, gaps: [Gap { ..@gaps[0], place: grain }] }
}

pub spec fn Gap.holds(self, x: Int) -> Bool {
  @low.value() <= x and (@high is not some(high) or x <= high.value())
}

spec fn Gap.allows(self, steps: Int) -> Bool { @holds(@low.value() + steps) }

// The figure's value with its lowest digits in each of these gaps.
spec fn exact_lowest(legible: Ratio, gaps: [Gap]) -> Fraction {
  gap = gaps.last() else return legible.value()
  exact_lowest(legible, gaps[..gaps.size - 1])
    .plus(gap.place.value().times(exact.whole(gap.low.value())))
}

fn Figure.lowest(self) -> Ratio {
  claim result.value() == exact_lowest(@legible, @gaps)

  var value = copy @legible
  for at, gap in @gaps {
    invariant value.value() == exact_lowest(@legible, @gaps[..at])

    value = value.add(gap.place.mul(ratio.whole(gap.low)))
  }

  value
}

// Returns the figure with its first gap narrowed, to keep it below `base`. With later gaps it may
// still straddle that. If the digits that can be read already put it at `base` or above, the clerk
// plainly didn't carry, and it's left as it is.
pub fn Figure.kept_below(self, base: Ratio) -> Figure {
  spec least = exact_lowest(@legible, @gaps)
  spec is_held = not @gaps.is_empty() and least.is_below(base.value())
  claim if not is_held { result == self }
  claim result.legible == @legible and result.gaps.size == @gaps.size
  claim if is_held {
    result.gaps[0].place == @gaps[0].place
      and result.gaps[0].low == @gaps[0].low
      and result.gaps[1..] == @gaps[1..]
  }

  // The first gap keeps just those of its values with which the figure can be below the base.
  claim every steps: Whole {
    if is_held {
      reading = least.plus(@gaps[0].place.value().times(exact.whole(steps.value)))
      result.gaps[0].allows(steps.value)
        == (@gaps[0].allows(steps.value) and reading.is_below(base.value()))
    }
  } by {
    if is_held {
      exact.below_difference(
        least,
        @gaps[0].place.value().times(exact.whole(steps.value)),
        base.value(),
      )
    }
  }

  first = @gaps.first() else return self
  lowest = @lowest()
  if not lowest.is_below(base) { return self }
  highest = first.low.add(base.sub(lowest).steps_below(first.place))
  if first.high is some(high) and high.compare(highest) <= 0 { return self }
  Figure { ..self, gaps: [Gap { ..first, high: highest }] + @gaps[1..] }
}

// Says that the figure's gaps allow both values below `base` and values that aren't.
pub fn Figure.straddles(self, base: Ratio) -> Bool {
  var highest = copy @legible
  for gap in @gaps {
    high = gap.high else return @lowest().is_below(base)
    highest = highest.add(gap.place.mul(ratio.whole(high)))
  }

  not highest.is_below(base) and @lowest().is_below(base)
}
