// An equation in whole numbers, and what it says about the range of each of its unknowns.
import big { Integer }
import ./interval { Interval }
import ./linear { Linear, Unknown }
import ./ratio

// The values that each unknown may still have.
pub type Ranges = Map<Unknown, Interval>

pub data Term { unknown: Unknown, factor: Integer }

// The terms add up to `total`. They go from the largest factor to the smallest, like columns.
pub data Equation { terms: List<Term>, total: Integer }

// Returns the equation which says that the sum is 0.
pub fn of(sum: Linear) -> Equation {
  var scale = copy sum.constant.bottom
  for _, factor in sum.factors {
    uncleared = ratio.exact_quotient(factor.bottom, ratio.gcd(factor.bottom, scale))
    scale = scale.mul(uncleared)
  }

  scaled = sum.times(ratio.whole(scale))
  var terms = scaled.factors.map((unknown, factor) => Term { unknown, factor: factor.top })
  terms.sort_with((a, b) => b.factor.magnitude.compare(a.factor.magnitude) < 0)
  Equation { terms, total: scaled.constant.top.neg() }
}

pub fn range_of(ranges: Ranges, unknown: Unknown) -> read Interval {
  ranges.get(unknown) else panic("every unknown has a range")
}

// Returns the ranges that the equation makes narrower, or none if it can't hold. No solution is
// lost.
//
// It works as one would by hand. The terms so far come to a multiple of their factors' common
// divisor, such as whole złoty, so the smaller terms have to make up the odd grosze of the total.
pub fn Equation.narrow(self, ranges: Ranges) -> List<(Unknown, Interval)>? {
  var total = copy @total, open = List<Term>()
  for term in @terms {
    range = range_of(ranges, term.unknown)
    if range.is_single() and range.low is some(value) {
      total = total.sub(value.mul(term.factor))
    } else {
      open.push(term)
    }
  }

  if open.is_empty() {
    return if total.is_zero() { some([]) } else { none }
  }

  // reach[at] has all that the terms from `at` on could come to.
  spans = open.map(term => range_of(ranges, term.unknown).times(term.factor))
  var reach = List.filled(open.size + 1, interval.only(Integer.from_int(0)))
  for at in reverse 0..open.size { reach[at] = reach[at + 1].plus(spans[at]) }

  var changes = List<(Unknown, Interval)>(), owed = interval.only(total), step = Integer.from_int(0)
  for at, term in open {
    step = ratio.gcd(step, term.factor)
    owed_after = owed.minus(spans[at]).overlap(reach[at + 1]).aligned(total, step)
    had = range_of(ranges, term.unknown)
    range = owed.minus(owed_after).divided_by(term.factor).overlap(had)
    if owed_after.is_empty() or range.is_empty() { return none }
    if range != had { changes.push((term.unknown, range)) }
    owed = owed_after
  }

  changes
}
