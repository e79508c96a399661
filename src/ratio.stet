// Exact fractions of any size. Every amount and rate is one, so nothing is ever rounded.
import big { Integer }
import ./divisors
import ./exact { Fraction, Whole }

// A fraction, which is kept in its lowest terms.
pub type Ratio { pub readonly top: Integer, pub readonly bottom: Integer }
  claim @bottom.value() > 0

// Says that the fraction is worth exactly top / bottom.
pub spec fn Ratio.is_worth(self, top: Int, bottom: Int) -> Bool {
  @top.value() * bottom == top * @bottom.value()
}

pub spec fn Ratio.n(self) -> Int { @top.value() }
pub spec fn Ratio.d(self) -> Int { @bottom.value() }

pub spec fn Ratio.value(self) -> Fraction {
  opaque

  claim result.is_worth(@n(), @d())

  exact.over(@n(), @d())
}

pub proof fn has_value(ratio: Ratio, value: Fraction, top: Int, bottom: Int) {
  require bottom != 0, ratio.is_worth(top, bottom), value.is_worth(top, bottom)
  claim ratio.value() == value

  exact.equal_by_worth(ratio.value(), value, top, bottom)
}

pub fn whole(take number: Integer) -> Ratio {
  claim result.n() == (old number).value() and result.d() == 1
  claim result.value() == exact.whole((old number).value()) by {
    has_value(result, exact.whole(result.n()), result.n(), 1)
  }

  Ratio { top: number, bottom: Integer.from_int(1) }
}

pub fn of(number: Int) -> Ratio {
  claim result.value() == exact.whole(number)

  whole(Integer.from_int(number))
}

// Divides by a number that is known to go in evenly.
pub fn exact_quotient(number: Integer, divisor: Integer) -> Integer {
  claim result.value() * divisor.value() == number.value()

  if divisor.to_int() == 1 { return number }
  division = number.div_rem_floor(divisor) else panic("the divisor isn't 0")
  if not division.remainder.is_zero() { panic("the divisor goes in evenly") }
  division.quotient
}

pub fn fraction(top: Integer, bottom: Integer) -> Ratio {
  require not bottom.is_zero()
  claim result.is_worth(top.value(), bottom.value())

  if bottom.to_int() == 1 { return whole(top) }
  common = top.magnitude.gcd(bottom.magnitude).to_integer()
  divisor = if bottom.sign() < 0 { common.neg() } else { common }
  Ratio { top: exact_quotient(top, divisor), bottom: exact_quotient(bottom, divisor) }
}

pub fn Ratio.add(self, other: Ratio) -> Ratio {
  claim result.is_worth(@n() * other.d() + other.n() * @d(), @d() * other.d())
  claim result.value() == @value().plus(other.value()) by {
    exact.worth_of_sum(@value(), @n(), @d(), other.value(), other.n(), other.d())
    has_value(
      result,
      @value().plus(other.value()),
      @n() * other.d() + other.n() * @d(),
      @d() * other.d(),
    )
  }

  if @is_whole() and other.is_whole() { return whole(@top.add(other.top)) }
  fraction(@top.mul(other.bottom).add(other.top.mul(@bottom)), @bottom.mul(other.bottom))
}

pub fn Ratio.neg(self) -> Ratio {
  claim result.n() == -@n() and result.d() == @d()
  claim result.value() == @value().negated() by {
    has_value(result, @value().negated(), -@n(), @d())
  }

  Ratio { top: @top.neg(), bottom: copy @bottom }
}

pub fn Ratio.sub(self, other: Ratio) -> Ratio {
  claim result.is_worth(@n() * other.d() - other.n() * @d(), @d() * other.d())
  claim result.value() == @value().minus(other.value())

  @add(other.neg())
}

pub fn Ratio.mul(self, other: Ratio) -> Ratio {
  claim result.is_worth(@n() * other.n(), @d() * other.d())
  claim result.value() == @value().times(other.value()) by {
    exact.worth_of_product(@value(), @n(), @d(), other.value(), other.n(), other.d())
    has_value(result, @value().times(other.value()), @n() * other.n(), @d() * other.d())
  }

  fraction(@top.mul(other.top), @bottom.mul(other.bottom))
}

pub fn Ratio.div(self, other: Ratio) -> Ratio {
  require not other.is_zero()
  claim result.is_worth(@n() * other.d(), @d() * other.n())
  claim result.value().times(other.value()) == @value() by {
    exact.worth_of_product(
      result.value(),
      result.n(),
      result.d(),
      other.value(),
      other.n(),
      other.d(),
    )
    has_value(
      self,
      result.value().times(other.value()),
      result.n() * other.n(),
      result.d() * other.d(),
    )
  }

  fraction(@top.mul(other.bottom), @bottom.mul(other.top))
}

// Says that the other is a whole multiple of this.
pub spec fn Ratio.measures(self, other: Ratio) -> Bool {
  exact.divides(@n() * other.d(), other.n() * @d())
}

// Says that this is m of the first amount plus n of the second.
pub spec fn Ratio.is_sum_of(self, m: Whole, a: Ratio, n: Whole, b: Ratio) -> Bool {
  opaque
  @is_worth(m.value * a.n() * b.d() + n.value * b.n() * a.d(), a.d() * b.d())
}

proof fn goes_evenly(measure: Ratio, common: Int, a: Ratio, b: Ratio) {
  require measure.is_worth(common, a.d() * b.d()), exact.divides(common, a.n() * b.d())
  claim measure.measures(a)

  exact.is_multiple(a.n() * measure.d(), exact.quotient(a.n() * b.d(), common), measure.n() * a.d())
}

// Returns the least positive amount that adding and subtracting these two can make, or 0 if both
// are 0.
pub fn Ratio.common_measure(self, other: Ratio) -> Ratio {
  claim result.n() >= 0 and result.measures(self) and result.measures(other)
  claim any m: Whole, n: Whole { result.is_sum_of(m, self, n, other) }

  common = divisors.by_euclid(@top.mul(other.bottom), other.top.mul(@bottom))
  measure = fraction(common, @bottom.mul(other.bottom))
  proof goes_evenly(measure, common.value(), self, other)
  proof goes_evenly(measure, common.value(), other, self)
  prove every m: Whole, n: Whole {
    if divisors.is_sum_of(common.value(), m, @n() * other.d(), n, other.n() * @d()) {
      measure.is_sum_of(m, self, n, other)
    }
  }

  measure
}

pub fn Ratio.is_below(self, other: Ratio) -> Bool {
  claim result == (@n() * other.d() < other.n() * @d())
  claim result == @value().is_below(other.value())

  @top.mul(other.bottom).compare(other.top.mul(@bottom)) < 0
}

// Multiplies by a number that the bottom is known to go into.
pub fn Ratio.cleared_by(self, scale: Integer) -> Integer {
  claim exact.whole(result.value()) == @value().times(exact.whole(scale.value())) by {
    exact.equal_by_worth(
      exact.whole(result.value()),
      @value().times(exact.whole(scale.value())),
      @n() * scale.value(),
      @d(),
    )
  }

  exact_quotient(@top.mul(scale), @bottom)
}

pub fn Ratio.floor(self) -> Integer {
  claim result.value() * @d() <= @n() < (result.value() + 1) * @d()

  (@top.div_rem_floor(@bottom) else panic("the bottom is positive")).quotient
}

// Returns the most steps of this size that stay strictly below the amount.
pub fn Ratio.steps_below(self, step: Ratio) -> Integer {
  require step.sign() > 0
  claim every n: Whole {
    step.value().times(exact.whole(n.value)).is_below(@value()) == (n.value <= result.value())
  } by {
    exact.order_by_worth(
      step.value().times(exact.whole(n.value)),
      step.n() * n.value,
      step.d(),
      @value(),
      @n(),
      @d(),
    )
    scaling_keeps_order(n.value, result.value() + 1, step.n() * @d())
  }

  room = @top.mul(step.bottom).sub_int(1)
  (room.div_rem_floor(step.top.mul(@bottom)) else panic("the step is positive")).quotient
}

pub fn Ratio.abs(self) -> Ratio {
  if @sign() < 0 { @neg() } else { self }
}

pub fn Ratio.sign(self) -> Int { @top.sign() }

pub fn Ratio.is_zero(self) -> Bool {
  claim result == (@n() == 0)
  claim result == (@value() == exact.whole(0))

  @top.is_zero()
}

pub fn Ratio.is_whole(self) -> Bool { @bottom.to_int() == 1 }

// Writes a mixed number, such as 16 3/4.
pub Ratio is Shown {
  fn text(self) -> Text {
    if @is_whole() { return "{@top}" }
    sign = if @sign() < 0 { "-" } else { "" }
    units = @abs().floor()
    part = "{@abs().sub(whole(units)).top}/{@bottom}"
    if units.is_zero() { "{sign}{part}" } else { "{sign}{units} {part}" }
  }
}
