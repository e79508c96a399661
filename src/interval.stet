// Ranges of whole numbers. Each operation claims that it loses no number that belongs in its
// result, since a lost one could make an unreadable figure look settled when it isn't.
import big { Integer }
import ./exact { Whole, divides }

// Both ends are included, and an end that's none is open.
pub data Interval { low: Integer?, high: Integer? }

pub spec fn Interval.holds(self, x: Int) -> Bool {
  (@low is not some(low) or low.value() <= x) and (@high is not some(high) or x <= high.value())
}

pub fn only(value: Integer) -> Interval { Interval { low: value, high: value } }

pub fn Interval.has(self, number: Integer) -> Bool {
  claim result == @holds(number.value())

  (@low is not some(low) or low.compare(number) <= 0)
    and (@high is not some(high) or number.compare(high) <= 0)
}

// Says that the other range has two ends, and lies within this one.
pub fn Interval.covers(self, other: Interval) -> Bool {
  other.low is some(low) and other.high is some(high) and @has(low) and @has(high)
}

pub fn Interval.is_empty(self) -> Bool {
  claim if result {
    every x: Whole { not @holds(x.value) }
  }

  @low is some(low) and @high is some(high) and high.compare(low) < 0
}

// Says whether there's just one number in the range.
pub fn Interval.is_single(self) -> Bool {
  claim if result {
    every x: Whole, y: Whole {
      if @holds(x.value) and @holds(y.value) { x.value == y.value }
    }
  }

  @low is some(low) and @high is some(high) and high.compare(low) == 0
}

pub fn Interval.overlap(self, other: Interval) -> Interval {
  claim every x: Whole {
    result.holds(x.value) == (@holds(x.value) and other.holds(x.value))
  }

  keeps_low = other.low is not some(low) or (@low is some(own) and own.compare(low) >= 0)
  keeps_high = other.high is not some(high) or (@high is some(own) and own.compare(high) <= 0)
  Interval {
    low: if keeps_low { @low } else { other.low },
    high: if keeps_high { @high } else { other.high },
  }
}

fn add_ends(a: Integer?, b: Integer?) -> Integer? { (try a).add(try b) }
fn subtract_ends(a: Integer?, b: Integer?) -> Integer? { (try a).sub(try b) }

pub fn Interval.plus(self, other: Interval) -> Interval {
  claim every x: Whole, y: Whole {
    if @holds(x.value) and other.holds(y.value) { result.holds(x.value + y.value) }
  }

  Interval { low: add_ends(@low, other.low), high: add_ends(@high, other.high) }
}

pub fn Interval.minus(self, other: Interval) -> Interval {
  claim every x: Whole, y: Whole {
    if @holds(x.value) and other.holds(y.value) { result.holds(x.value - y.value) }
  }

  Interval { low: subtract_ends(@low, other.high), high: subtract_ends(@high, other.low) }
}

pub fn Interval.times(self, factor: Integer) -> Interval {
  claim every x: Whole {
    if @holds(x.value) { result.holds(x.value * factor.value()) }
  }

  (from_low, from_high) = (@low.map(end => end.mul(factor)), @high.map(end => end.mul(factor)))
  if factor.sign() < 0 {
    Interval { low: from_high, high: from_low }
  } else {
    Interval { low: from_low, high: from_high }
  }
}

pub fn divide_down(number: Integer, divisor: Integer) -> Integer {
  (number.div_rem_floor(divisor) else panic("no factor is 0")).quotient
}

fn divide_up(number: Integer, divisor: Integer) -> Integer {
  divide_down(number.neg(), divisor).neg()
}

// Returns the numbers that land in this range when they're multiplied by `factor`.
pub fn Interval.divided_by(self, factor: Integer) -> Interval {
  claim every x: Whole {
    if @holds(x.value * factor.value()) { result.holds(x.value) }
  }

  (for_low, for_high) = if factor.sign() < 0 { (@high, @low) } else { (@low, @high) }
  Interval {
    low: for_low.map(end => divide_up(end, factor)),
    high: for_high.map(end => divide_down(end, factor)),
  }
}

// Draws each end in to the nearest number that differs from `anchor` by a multiple of `step`.
pub fn Interval.aligned(self, anchor: Integer, step: Integer) -> Interval {
  claim every x: Whole {
    if @holds(x.value) and divides(step.value(), x.value - anchor.value()) { result.holds(x.value) }
  }

  claim if result.low is some(low) { divides(step.value(), low.value() - anchor.value()) }

  if step.to_int() == 1 { return self }
  offsets = @minus(only(anchor))
  counts = offsets.divided_by(step)
  multiples = counts.times(step)
  prove every x: Whole {
    if @holds(x.value) and divides(step.value(), x.value - anchor.value()) {
      multiples.holds(x.value - anchor.value())
    }
  } by {
    n = Whole { value: exact.quotient(x.value - anchor.value(), step.value()) }
    prove counts.holds(n.value)
  }

  proof if counts.low is some(n) {
    exact.is_multiple(n.value() * step.value(), n.value(), step.value())
  }

  multiples.plus(only(anchor))
}
