// An equation in whole numbers, and what it says about the values of each of its unknowns.
part proofs/equation

import big { Integer }
import ./divisors { gcd }
import ./exact { Whole, divides, quotient }
import ./interval { Interval }
import ./linear { Linear, Unknown, Values, value_in }
import ./progression { Progression }
import ./ratio { Ratio }

pub type Candidates = Map<Unknown, Progression>

pub data Term { unknown: Unknown, factor: Integer }

// The terms add up to `total`.
pub data Equation { terms: List<Term>, total: Integer }

spec fn Term.at(self, values: Values) -> Int {
  opaque
  @factor.value() * value_in(values, @unknown)
}

pub spec fn Equation.holds(self, values: Values) -> Bool {
  opaque
  @terms.sum(term => term.at(values)) == @total.value()
}

// Says that each value is among its unknown's candidates.
pub spec fn admits(candidates: Candidates, values: Values) -> Bool {
  every unknown, left in candidates { left.has(value_in(values, unknown)) }
}

// Returns the equation which says that the sum is 0.
pub fn of(sum: Linear) -> Equation {
  claim every values: Values {
    if sum.at(values) == exact.whole(0) { result.holds(values) }
  }

  var scale = copy sum.constant.bottom
  for _, factor in sum.factors {
    uncleared = ratio.exact_quotient(factor.bottom, gcd(factor.bottom, scale))
    scale = scale.mul(uncleared)
  }

  terms = sum.factors.map((unknown, factor) => Term { unknown, factor: factor.cleared_by(scale) })
  scaled = Equation { terms, total: sum.constant.cleared_by(scale).neg() }
  prove every values: Values {
    if sum.at(values) == exact.whole(0) { scaled.holds(values) }
  } by {
    scaled_sum_holds(sum, scaled, scale.value(), values)
  }

  scaled
}

pub fn candidates_for(candidates: Candidates, unknown: Unknown) -> read Progression {
  candidates.get(unknown) else panic("every unknown has its candidates")
}

// Says that the terms other than `room`'s can't come to more than the total. Their factors
// have to be positive.
pub fn Equation.has_room(self, room: Unknown, candidates: Candidates) -> Bool {
  var most = Integer.from_int(0)
  for term in @terms {
    if term.unknown == room { continue }
    left = candidates_for(candidates, term.unknown)
    most = most.add(left.low.add(left.step.mul(left.last else return false)).mul(term.factor))
  }

  most.compare(@total) <= 0
}

// Returns what the term comes to at its unknown's first candidate, and what each later one adds.
fn Term.in_positions(self, candidates: Candidates) -> (Integer, Term?) {
  claim every values: Values {
    if admits(candidates, values) {
      @at(values)
        == result.0.value()
          + if result.1 is some(open) { open.share(candidates, values) } else { 0 }
    }
  }

  left = candidates_for(candidates, @unknown)
  least = left.low.mul(@factor)
  if left.is_single() { return (least, none) }
  (least, Term { ..self, factor: @factor.mul(left.step) })
}

// Restates the equation for each unknown's position among its candidates. That leaves out the
// unknowns that have only one, and the rest go from the largest factor to the smallest, like
// columns.
fn Equation.in_positions(self, candidates: Candidates) -> Equation {
  claim every values: Values {
    if admits(candidates, values) and @holds(values) {
      shares(result.terms, candidates, values) == result.total.value()
    }
  }

  var total = copy @total, terms = List<Term>()
  for at, term in @terms {
    invariant every values: Values {
      if admits(candidates, values) {
        shares(terms, candidates, values) - total.value()
          == @terms[..at].sum(done => done.at(values)) - @total.value()
      }
    }

    (least, restated) = term.in_positions(candidates)
    total = total.sub(least)
    if take restated is some(open) { terms.push(open) }
  }

  terms.sort_with((a, b) => b.factor.magnitude.compare(a.factor.magnitude) < 0)
  Equation { terms, total }
}

// What some terms could come to, and a number that divides it.
data Reach { range: Interval, divisor: Integer }

spec fn Reach.holds(self, x: Int) -> Bool { @range.holds(x) and divides(@divisor.value(), x) }

// Returns the range of a term that's stated in positions.
fn Term.span(self, candidates: Candidates) -> Interval {
  claim every values: Values {
    if admits(candidates, values) { result.holds(@share(candidates, values)) }
  }

  positions = candidates_for(candidates, @unknown).positions()
  prove every values: Values {
    if admits(candidates, values) { positions.holds(@position(candidates, values)) }
  }

  positions.times(@factor)
}

// Adds a term that has this span and this factor.
fn Reach.plus(self, span: Interval, factor: Integer) -> Reach {
  claim every x: Whole, y: Whole {
    if @holds(x.value) and span.holds(y.value) and divides(factor.value(), y.value) {
      result.holds(x.value + y.value)
    }
  } by {
    divides_both(result.divisor.value(), @divisor.value(), x.value, factor.value(), y.value)
  }

  Reach { range: @range.plus(span), divisor: gcd(@divisor, factor) }
}

// Returns the unknowns that the equation leaves fewer candidates for, or none if it can't hold. No
// solution is lost.
//
// It works as one would by hand. The terms so far come to a multiple of their factors' common
// divisor, such as whole złoty, so the smaller terms have to make up the odd grosze of the total.
pub fn Equation.narrow(self, candidates: Candidates) -> List<(Unknown, Progression)>? {
  claim every values: Values {
    if admits(candidates, values) and @holds(values) {
      result is some(changes) and keeps(changes, values)
    }
  }

  Equation { terms, total } = @in_positions(candidates)
  if terms.is_empty() {
    return if total.is_zero() { some([]) } else { none }
  }

  narrow_terms(terms, total, candidates)
}

pub spec fn keeps(changes: [(Unknown, Progression)], values: Values) -> Bool {
  every (unknown, left) in changes { left.has(value_in(values, unknown)) }
}

fn narrow_terms(
  terms: [Term],
  total: Integer,
  candidates: Candidates,
) -> List<(Unknown, Progression)>? {
  claim every values: Values {
    if make_total(terms, total, candidates, values) {
      result is some(changes) and keeps(changes, values)
    }
  }

  // `reach` has an item for the terms from each one on.
  zero = Integer.from_int(0)
  spans = terms.map(term => term.span(candidates))
  var reach = List.filled(terms.size + 1, Reach { range: interval.only(zero), divisor: zero })
  for at in reverse 0..terms.size {
    invariant every values: Values {
      every from in at..=terms.size {
        if admits(candidates, values) {
          reach[from].holds(shares_from(terms, from, candidates, values))
        }
      }
    }

    wider = reach[at + 1].plus(spans[at], terms[at].factor)
    prove every values: Values {
      if admits(candidates, values) { wider.holds(shares_from(terms, at, candidates, values)) }
    } by {
      first_share(terms, at, candidates, values)
    }

    reach[at] = wider
  }

  var changes = List<(Unknown, Progression)>()
  var owed = Owed { total, range: interval.only(total), divisor: zero }
  for at, term in terms {
    invariant every values: Values {
      if make_total(terms, total, candidates, values) {
        keeps(changes, values) and owed.holds(shares_from(terms, at, candidates, values))
      }
    }

    had = candidates_for(candidates, term.unknown)
    spec before = owed
    narrowed = owed.pay(term.factor, had, spans[at], reach[at + 1])
    prove every values: Values {
      if make_total(terms, total, candidates, values) {
        narrowed is some(kept)
          and kept.has(value_in(values, term.unknown))
          and owed.holds(shares_from(terms, at + 1, candidates, values))
      }
    } by {
      first_share(terms, at, candidates, values)
      prove before.is_paid_by(
        term.factor,
        had,
        spans[at],
        reach[at + 1],
        value_in(values, term.unknown),
        shares_from(terms, at + 1, candidates, values),
      )
    }

    left = try narrowed
    if left != had { changes.push((term.unknown, left)) }
  }

  changes
}

// What's left of `total` for the later terms to make up. The earlier ones come to a multiple of
// `divisor`.
data Owed { total: read Integer, range: Interval, divisor: Integer }

spec fn Owed.holds(self, x: Int) -> Bool {
  @range.holds(x) and divides(@divisor.value(), x - @total.value())
}

// Says that the next term's unknown can be x, with the terms after it coming to `rest`.
spec fn Owed.is_paid_by(
  self,
  factor: Integer,
  had: Progression,
  span: Interval,
  later: Reach,
  x: Int,
  rest: Int,
) -> Bool {
  opaque
  share = had.position(x) * factor.value()
  had.has(x) and span.holds(share) and later.holds(rest) and @holds(share + rest)
}

// Takes the next term off what's owed, and returns the candidates that are left for its unknown.
fn Owed.pay(
  edit self,
  factor: Integer,
  had: Progression,
  span: Interval,
  later: Reach,
) -> Progression? {
  spec before = old self
  claim @total == before.total
  claim every x: Whole, rest: Whole {
    if before.is_paid_by(factor, had, span, later, x.value, rest.value) {
      result is some(left) and left.has(x.value) and @holds(rest.value)
    }
  }

  divisor_of_others = gcd(@divisor, later.divisor)
  @divisor = gcd(@divisor, factor)
  after = @range.minus(span).overlap(later.range).aligned(@total, @divisor)
  share = @range.minus(after)
  @range = after
  prove every x: Whole, rest: Whole {
    if before.is_paid_by(factor, had, span, later, x.value, rest.value) {
      @holds(rest.value) and makes_up(had, factor, share, @total, divisor_of_others, x.value)
    }
  } by {
    paid = had.position(x.value) * factor.value()
    earlier = paid + rest.value - @total.value()
    divides_both(@divisor.value(), before.divisor.value(), earlier, factor.value(), paid)
    divides_both(
      divisor_of_others.value(),
      before.divisor.value(),
      earlier,
      later.divisor.value(),
      rest.value,
    )
  }

  if @range.is_empty() { return none }

  // Most often the other terms can make up the rest, whatever this one is.
  if divisor_of_others.to_int() == 1 and share.covers(span) { return had }
  narrow_term(had, factor, share, @total, divisor_of_others)
}

// Says that with its unknown at x, a term is within `share`, and makes up the odd part of the
// total.
spec fn makes_up(
  had: Progression,
  factor: Integer,
  share: Interval,
  total: Integer,
  divisor: Integer,
  x: Int,
) -> Bool {
  opaque
  paid = had.position(x) * factor.value()
  had.has(x) and share.holds(paid) and divides(divisor.value(), paid - total.value())
}

fn narrow_term(
  had: Progression,
  factor: Integer,
  share: Interval,
  total: Integer,
  divisor: Integer,
) -> Progression? {
  claim every x: Whole {
    if makes_up(had, factor, share, total, divisor, x.value) {
      result is some(left) and left.has(x.value)
    }
  }

  (anchor, spacing) = try making_up(factor, total, divisor)
  counts = share.divided_by(factor)
  positions = counts.overlap(had.positions()).aligned(anchor, spacing)
  prove every x: Whole {
    if makes_up(had, factor, share, total, divisor, x.value) {
      had.is_kept(x.value, positions, spacing)
    }
  } by {
    n = had.position(x.value)
    prove counts.holds(n)
    prove divides(spacing.value(), n - anchor.value())
    if positions.low is some(start) {
      exact.divides_sum(spacing.value(), start.value() - anchor.value(), -1, n - anchor.value())
    }
  }

  if positions.is_empty() { return none }
  had.spaced(positions, spacing)
}

// If the other terms come to a multiple of `divisor`, one term has to make up the odd part of the
// total alone. Returns one n for which `factor * n` does, and how far apart such numbers are.
fn making_up(factor: Integer, total: Integer, divisor: Integer) -> (Integer, Integer)? {
  claim every n: Whole {
    if divides(divisor.value(), n.value * factor.value() - total.value()) {
      result is some((anchor, spacing)) and divides(spacing.value(), n.value - anchor.value())
    }
  }

  (zero, one) = (Integer.from_int(0), Integer.from_int(1))
  if divisor.is_zero() or gcd(factor, divisor) == divisor { return (zero, one) }

  // This is Euclid's algorithm. Each `left` differs from `factor * times` by a multiple of
  // `divisor`.
  var left = factor.abs()
  var times = Integer.from_int(factor.sign())
  var next_left = copy divisor
  var next_times = copy zero
  spec var k = 0, next_k = 1, p = times.value(), q = 0
  while left.div_rem_floor(next_left) is some(division) {
    invariant left.value() == factor.value() * times.value() + k * divisor.value()
    invariant next_left.value() == factor.value() * next_times.value() + next_k * divisor.value()
    invariant factor.value() == p * left.value() + q * next_left.value()

    spec (last_k, last_q) = (k, q)
    spec k = next_k
    spec next_k = last_k - division.quotient.value() * next_k
    spec q = p
    spec p = p * division.quotient.value() + last_q
    left = replace(edit next_left, division.remainder)
    times = times.sub(division.quotient.mul(next_times))
    swap(edit times, edit next_times)
  }

  share = total.div_rem_floor(left) else panic("the factor isn't 0")
  spacing = ratio.exact_quotient(divisor, left)
  prove every n: Whole {
    if divides(divisor.value(), n.value * factor.value() - total.value()) {
      share.remainder.value() == 0
        and divides(spacing.value(), n.value - times.value() * share.quotient.value())
    }
  } by {
    m = quotient(n.value * factor.value() - total.value(), divisor.value())
    leaves_nothing(
      left.value(),
      n.value * p - m * spacing.value(),
      share.quotient.value(),
      share.remainder.value(),
    )
    prove p * times.value() + k * spacing.value() == 1
    exact.is_multiple(
      n.value - times.value() * share.quotient.value(),
      n.value * k + times.value() * m,
      spacing.value(),
    )
  }

  if not share.remainder.is_zero() { return none }
  (times.mul(share.quotient), spacing)
}
