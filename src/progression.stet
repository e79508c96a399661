// The values that an unknown may still have, which are evenly spaced.
import big { Integer }
import ./exact { Whole, divides, quotient }
import ./interval { Interval }

// Has `low + step * n`, for each n from 0 to `last`, or without end if that's none.
pub data Progression { low: Integer, step: Integer, last: Integer? }

pub spec fn Progression.nth(self, n: Int) -> Int { @low.value() + n * @step.value() }
pub spec fn Progression.position(self, x: Int) -> Int { quotient(x - @low.value(), @step.value()) }

pub spec fn Progression.reaches(self, n: Int) -> Bool {
  0 <= n and (@last is not some(last) or n <= last.value())
}

pub spec fn Progression.has(self, x: Int) -> Bool {
  opaque
  x == @nth(@position(x)) and @reaches(@position(x))
}

proof fn has_nth(values: Progression, n: Int, x: Int) {
  require values.reaches(n), x == values.nth(n)
  claim values.has(x)
}

pub fn of(range: Interval) -> Progression {
  claim every x: Whole {
    if range.holds(x.value) { result.has(x.value) }
  }

  low = range.low else panic("no figure is below 0")
  Progression { low, step: Integer.from_int(1), last: range.high.map(high => high.sub(low)) }
}

pub fn Progression.bounds(self) -> Interval {
  claim every x: Whole {
    if @has(x.value) { result.holds(x.value) }
  }

  positions = @positions()
  offsets = positions.times(@step)
  prove every x: Whole {
    if @has(x.value) { offsets.holds(x.value - @low.value()) }
  } by {
    prove positions.holds(@position(x.value))
  }

  offsets.plus(interval.only(@low))
}

// Returns the range of n.
pub fn Progression.positions(self) -> Interval {
  Interval { low: Integer.from_int(0), high: @last }
}

pub fn Progression.is_single(self) -> Bool { @last is some(last) and last.is_zero() }

// Keeps the values at these positions, which have to be some of its own.
pub fn Progression.within(self, positions: Interval) -> Progression {
  claim every x: Whole {
    if @has(x.value) and positions.holds(@position(x.value)) { result.has(x.value) }
  } by {
    if positions.low is some(first) { has_nth(result, @position(x.value) - first.value(), x.value) }
  }

  kept = of(positions)
  Progression { low: @low.add(@step.mul(kept.low)), step: @step, last: kept.last }
}

pub spec fn Progression.is_kept(self, x: Int, positions: Interval, spacing: Integer) -> Bool {
  @has(x)
    and positions.holds(@position(x))
    and (positions.low is not some(first) or divides(spacing.value(), @position(x) - first.value()))
}

// Keeps the value at the first of these positions, and one in every `spacing` after it.
pub fn Progression.spaced(self, positions: Interval, spacing: Integer) -> Progression {
  require spacing.sign() > 0
  claim every x: Whole {
    if @is_kept(x.value, positions, spacing) { result.has(x.value) }
  } by {
    if @is_kept(x.value, positions, spacing) and positions.low is some(first) {
      n = quotient(@position(x.value) - first.value(), spacing.value())
      prove @position(x.value) == first.value() + n * spacing.value()
      prove x.value == @nth(@position(x.value))
      has_nth(result, n, x.value)
    }
  }

  var kept = @within(positions)
  kept.last = kept.last.map(last => interval.divide_down(last, spacing))
  kept.step = kept.step.mul(spacing)
  kept
}

// Divides it into its lowest value, which often fits, and the two halves of the rest.
pub fn Progression.pieces(self) -> List<Progression> {
  claim every x: Whole {
    if @has(x.value) {
      any piece in result { piece.has(x.value) }
    }
  }

  one = Integer.from_int(1)
  var found = List<Progression>()
  @add_piece(interval.only(Integer.from_int(0)), edit found)
  if @last is some(last) {
    middle = last.shr(1)
    @add_piece(Interval { low: one, high: middle }, edit found)
    @add_piece(Interval { low: middle.add(one), high: last }, edit found)
  } else {
    @add_piece(Interval { low: one, high: none }, edit found)
  }

  found
}

fn Progression.add_piece(self, positions: Interval, edit pieces: List<Progression>) {
  claim every x: Whole {
    if (@has(x.value) and positions.holds(@position(x.value)))
        or any piece in old pieces { piece.has(x.value) } {
      any piece in pieces { piece.has(x.value) }
    }
  }

  if not positions.is_empty() { pieces.push(@within(positions)) }
}
