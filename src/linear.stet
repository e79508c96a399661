// A sum that may depend on unreadable digits: a constant, plus a multiple of each unknown.
import big { Integer }
import ./ratio { Ratio }

// The position of a run of unreadable digits, among those of its account.
pub type Unknown = Size

pub type Values = Map<Unknown, Integer>

// No factor is 0.
pub type Linear { pub readonly constant: Ratio, pub readonly factors: Map<Unknown, Ratio> = Map() }

pub fn of(take constant: Ratio) -> Linear { Linear { constant } }
pub fn zero() -> Linear { of(ratio.of(0)) }

pub fn Linear.factor_of(self, unknown: Unknown) -> Ratio { @factors.get(unknown) else ratio.of(0) }

pub fn Linear.add_unknown(edit self, unknown: Unknown, factor: Ratio) {
  sum = @factor_of(unknown).add(factor)
  if sum.is_zero() { _ = @factors.swap_remove(unknown) } else { @factors[unknown] = sum }
}

pub fn Linear.add_multiple(edit self, other: Linear, multiple: Ratio) {
  @constant = @constant.add(other.constant.mul(multiple))
  for unknown, factor in other.factors { @add_unknown(unknown, factor.mul(multiple)) }
}

pub fn Linear.times(self, multiple: Ratio) -> Linear {
  var product = zero()
  product.add_multiple(self, multiple)
  product
}

pub fn Linear.minus(self, other: Linear) -> Linear {
  var difference = other.times(ratio.of(-1))
  difference.add_multiple(self, ratio.of(1))
  difference
}

// Puts in the value of each unknown that has one.
pub fn Linear.given(self, values: Values) -> Linear {
  var rest = of(@constant)
  for unknown, factor in @factors {
    if values.get(unknown) is some(value) {
      rest.constant = rest.constant.add(factor.mul(ratio.whole(value)))
    } else {
      rest.factors[unknown] = factor
    }
  }

  rest
}

// Returns none if the sum depends on an unknown.
pub fn Linear.value(self) -> Ratio? {
  if @factors.is_empty() { @constant } else { none }
}

test "unknowns add up, cancel and take values" {
  var sum = of(ratio.of(5))
  sum.add_unknown(0, ratio.of(30))
  sum.add_unknown(1, ratio.of(1))
  expect sum.value() is none
  expect sum.times(ratio.of(2)).minus(sum).minus(sum).value() == ratio.of(0)

  half_known = sum.given(Map.of_pairs([(0, Integer.from_int(2))]))
  expect half_known.constant == ratio.of(65) and half_known.factors.keys() == [1]
}
