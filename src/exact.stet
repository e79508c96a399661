// Fractions as mathematics has them, for claims to measure the code by. None of this is built.
part proofs/exact

// It's in its lowest terms, so two that are worth the same are ==.
pub spec type Fraction { pub readonly top: Int, pub readonly bottom: Int }
  claim @bottom > 0 and least_bottom(@top, @bottom, 1) == @bottom

// `every n: Int` stops at 64 bits, but `every n: Whole` has no limit.
pub spec data Whole { value: Int }

pub spec fn divides(divisor: Int, number: Int) -> Bool {
  opaque
  number == quotient(number, divisor) * divisor
}

pub spec fn quotient(number: Int, divisor: Int) -> Int {
  opaque
  if divisor == 0 { 0 } else { number / divisor }
}

// Returns the least number, from `tried` up, that makes top / bottom whole when multiplied by it.
spec fn least_bottom(top: Int, bottom: Int, tried: Int) -> Int {
  opaque

  decreases bottom - tried

  if tried >= bottom { return bottom }
  if divides(bottom, top * tried) { tried } else { least_bottom(top, bottom, tried + 1) }
}

// Returns top / bottom in its lowest terms.
pub spec fn over(top: Int, bottom: Int) -> Fraction {
  opaque

  require bottom > 0
  claim result.top * bottom == top * result.bottom

  least = least_bottom(top, bottom, 1)
  proof least_bottom_is_least(top, bottom, 1)
  proof same_least_bottom(top, bottom, quotient(top * least, bottom), least)
  Fraction { top: quotient(top * least, bottom), bottom: least }
}

pub spec fn whole(number: Int) -> Fraction {
  opaque

  claim result.top == number and result.bottom == 1

  Fraction { top: number, bottom: 1 }
}

pub spec fn Fraction.plus(self, other: Fraction) -> Fraction {
  opaque
  over(@top * other.bottom + other.top * @bottom, @bottom * other.bottom)
}

pub spec fn Fraction.times(self, other: Fraction) -> Fraction {
  opaque
  over(@top * other.top, @bottom * other.bottom)
}

pub spec fn Fraction.is_worth(self, top: Int, bottom: Int) -> Bool {
  @top * bottom == top * @bottom
}

pub spec fn Fraction.negated(self) -> Fraction { @times(whole(-1)) }
pub spec fn Fraction.minus(self, other: Fraction) -> Fraction { @plus(other.negated()) }

pub spec fn Fraction.is_below(self, other: Fraction) -> Bool {
  opaque
  @top * other.bottom < other.top * @bottom
}
