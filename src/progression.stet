// The values that an unknown may still have, which are evenly spaced.
import big { Integer }
import ./interval { Interval }

// Has `low + step * n`, for each n from 0 to `last`, or without end if that's none.
pub data Progression { low: Integer, step: Integer, last: Integer? }

pub fn of(range: Interval) -> Progression {
  low = range.low else panic("no figure is below 0")
  Progression { low, step: Integer.from_int(1), last: range.high.map(high => high.sub(low)) }
}

pub fn Progression.bounds(self) -> Interval { @positions().times(@step).plus(interval.only(@low)) }

// Returns the range of n.
pub fn Progression.positions(self) -> Interval {
  Interval { low: Integer.from_int(0), high: @last }
}

pub fn Progression.is_single(self) -> Bool { @last is some(last) and last.is_zero() }

// Keeps the values at these positions, which have to be some of its own.
pub fn Progression.within(self, positions: Interval) -> Progression {
  kept = of(positions)
  Progression { low: @low.add(@step.mul(kept.low)), step: @step, last: kept.last }
}

// Keeps the first value, and one in every `spacing` after it.
pub fn Progression.thin(edit self, spacing: Integer) {
  @last = @last.map(last => interval.divide_down(last, spacing))
  @step = @step.mul(spacing)
}

// Divides it into its lowest value, which often fits, and the two halves of the rest.
pub fn Progression.pieces(self) -> List<Progression> {
  one = Integer.from_int(1)
  var parts: List<Interval> = [interval.only(Integer.from_int(0))]
  if @last is some(last) {
    parts.push(Interval { low: one, high: last.shr(1) })
    parts.push(Interval { low: last.shr(1).add(one), high: last })
  } else {
    parts.push(Interval { low: one, high: none })
  }

  parts.filter(part => not part.is_empty()).map(part => @within(part))
}
