// An equation in whole numbers, and what it says about the values of each of its unknowns.
import big { Integer }
import ./interval
import ./linear { Linear, Unknown }
import ./progression { Progression }
import ./ratio

pub type Candidates = Map<Unknown, Progression>

pub data Term { unknown: Unknown, factor: Integer }

// The terms add up to `total`.
pub data Equation { terms: List<Term>, total: Integer }

// Returns the equation which says that the sum is 0.
pub fn of(sum: Linear) -> Equation {
  var scale = copy sum.constant.bottom
  for _, factor in sum.factors {
    uncleared = ratio.exact_quotient(factor.bottom, ratio.gcd(factor.bottom, scale))
    scale = scale.mul(uncleared)
  }

  scaled = sum.times(ratio.whole(scale))
  terms = scaled.factors.map((unknown, factor) => Term { unknown, factor: factor.top })
  Equation { terms, total: scaled.constant.top.neg() }
}

pub fn candidates_for(candidates: Candidates, unknown: Unknown) -> read Progression {
  candidates.get(unknown) else panic("every unknown has its candidates")
}

// Restates the equation for each unknown's position among its candidates. That leaves out the
// unknowns that have only one, and the rest go from the largest factor to the smallest, like
// columns.
fn Equation.in_positions(self, candidates: Candidates) -> Equation {
  var total = copy @total, terms = List<Term>()
  for term in @terms {
    values = candidates_for(candidates, term.unknown)
    total = total.sub(values.low.mul(term.factor))
    if not values.is_single() {
      terms.push(Term { ..term, factor: term.factor.mul(values.step) })
    }
  }

  terms.sort_with((a, b) => b.factor.magnitude.compare(a.factor.magnitude) < 0)
  Equation { terms, total }
}

// Returns the unknowns that the equation leaves fewer candidates for, or none if it can't hold. No
// solution is lost.
//
// It works as one would by hand. The terms so far come to a multiple of their factors' common
// divisor, such as whole złoty, so the smaller terms have to make up the odd grosze of the total.
pub fn Equation.narrow(self, candidates: Candidates) -> List<(Unknown, Progression)>? {
  Equation { terms, total } = @in_positions(candidates)
  if terms.is_empty() {
    return if total.is_zero() { some([]) } else { none }
  }

  // reach[at] has all that the terms from `at` on could come to.
  spans = terms.map(term => candidates_for(candidates, term.unknown).positions().times(term.factor))
  var reach = List.filled(terms.size + 1, interval.only(Integer.from_int(0)))
  for at in reverse 0..terms.size { reach[at] = reach[at + 1].plus(spans[at]) }

  var changes = List<(Unknown, Progression)>()
  var owed = interval.only(total)
  var divisor = Integer.from_int(0)
  for at, term in terms {
    next_divisor = ratio.gcd(divisor, term.factor)
    owed_after = owed.minus(spans[at]).overlap(reach[at + 1]).aligned(total, next_divisor)
    had = candidates_for(candidates, term.unknown)
    positions = owed.minus(owed_after).divided_by(term.factor).overlap(had.positions())
    if owed_after.is_empty() or positions.is_empty() { return none }

    var left = had.within(positions)
    if 0 < at and at == terms.size - 1 and positions.low is some(first) {
      // The last term makes up the odd part alone, so once a position does, the rest are evenly
      // spaced.
      does_make_up = ratio.gcd(total.sub(first.mul(term.factor)), divisor) == divisor
      if does_make_up { left.thin(ratio.exact_quotient(divisor, next_divisor)) }
    }

    if left != had { changes.push((term.unknown, left)) }
    owed = owed_after
    divisor = next_divisor
  }

  changes
}
