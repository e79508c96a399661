// An equation in whole numbers, and what it says about the values of each of its unknowns.
import big { Integer }
import ./divisors { gcd }
import ./interval
import ./linear { Linear, Unknown }
import ./progression { Progression }
import ./ratio

pub type Candidates = Map<Unknown, Progression>

pub data Term { unknown: Unknown, factor: Integer }

// The terms add up to `total`.
pub data Equation { terms: List<Term>, total: Integer }

// Returns the equation which says that the sum is 0.
pub fn of(sum: Linear) -> Equation {
  var scale = copy sum.constant.bottom
  for _, factor in sum.factors {
    uncleared = ratio.exact_quotient(factor.bottom, gcd(factor.bottom, scale))
    scale = scale.mul(uncleared)
  }

  scaled = sum.times(ratio.whole(scale))
  terms = scaled.factors.map((unknown, factor) => Term { unknown, factor: factor.top })
  Equation { terms, total: scaled.constant.top.neg() }
}

pub fn candidates_for(candidates: Candidates, unknown: Unknown) -> read Progression {
  candidates.get(unknown) else panic("every unknown has its candidates")
}

// Restates the equation for each unknown's position among its candidates. That leaves out the
// unknowns that have only one, and the rest go from the largest factor to the smallest, like
// columns.
fn Equation.in_positions(self, candidates: Candidates) -> Equation {
  var total = copy @total, terms = List<Term>()
  for term in @terms {
    values = candidates_for(candidates, term.unknown)
    total = total.sub(values.low.mul(term.factor))
    if not values.is_single() {
      terms.push(Term { ..term, factor: term.factor.mul(values.step) })
    }
  }

  terms.sort_with((a, b) => b.factor.magnitude.compare(a.factor.magnitude) < 0)
  Equation { terms, total }
}

// Returns the unknowns that the equation leaves fewer candidates for, or none if it can't hold. No
// solution is lost.
//
// It works as one would by hand. The terms so far come to a multiple of their factors' common
// divisor, such as whole złoty, so the smaller terms have to make up the odd grosze of the total.
pub fn Equation.narrow(self, candidates: Candidates) -> List<(Unknown, Progression)>? {
  Equation { terms, total } = @in_positions(candidates)
  if terms.is_empty() {
    return if total.is_zero() { some([]) } else { none }
  }

  // From each term on, `reach` has all that the terms could come to, and `divisor_from` what
  // divides it.
  zero = Integer.from_int(0)
  spans = terms.map(term => candidates_for(candidates, term.unknown).positions().times(term.factor))
  var reach = List.filled(terms.size + 1, interval.only(zero))
  var divisor_from = List.filled(terms.size + 1, zero)
  for at in reverse 0..terms.size {
    reach[at] = reach[at + 1].plus(spans[at])
    divisor_from[at] = gcd(divisor_from[at + 1], terms[at].factor)
  }

  var changes = List<(Unknown, Progression)>(), owed = interval.only(total), divisor = copy zero
  for at, term in terms {
    divisor_of_others = gcd(divisor, divisor_from[at + 1])
    divisor = gcd(divisor, term.factor)
    owed_after = owed.minus(spans[at]).overlap(reach[at + 1]).aligned(total, divisor)
    if owed_after.is_empty() { return none }

    had = candidates_for(candidates, term.unknown)
    (anchor, spacing) = try making_up(term.factor, total, divisor_of_others)
    positions = owed.minus(owed_after)
      .divided_by(term.factor)
      .overlap(had.positions())
      .aligned(anchor, spacing)
    if positions.is_empty() { return none }

    var left = had.within(positions)
    left.thin(spacing)
    if left != had { changes.push((term.unknown, left)) }
    owed = owed_after
  }

  changes
}

// If the other terms come to a multiple of `divisor`, one term has to make up the odd part of the
// total alone. Returns one n for which `factor * n` does, and how far apart such numbers are.
fn making_up(factor: Integer, total: Integer, divisor: Integer) -> (Integer, Integer)? {
  (zero, one) = (Integer.from_int(0), Integer.from_int(1))
  if divisor.is_zero() or gcd(factor, divisor) == divisor { return (zero, one) }

  // This is Euclid's algorithm. Each `left` differs from `factor * times` by a multiple of
  // `divisor`.
  var left = factor.abs()
  var times = Integer.from_int(factor.sign())
  var next_left = copy divisor
  var next_times = copy zero
  while left.div_rem_floor(next_left) is some(division) {
    left = replace(edit next_left, division.remainder)
    times = times.sub(division.quotient.mul(next_times))
    swap(edit times, edit next_times)
  }

  share = total.div_rem_floor(left) else panic("the factor isn't 0")
  if not share.remainder.is_zero() { return none }
  (times.mul(share.quotient), ratio.exact_quotient(divisor, left))
}
