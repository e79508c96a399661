// Works out which unknowns of some sums can have only one value.
import big { Integer }
import ./ceiling { Ceilings, are_figures_below }
import ./interval { Interval }
import ./linear { Linear, Unknown, Values, agrees, value_in }
import ./search { Budget, OutOfSteps, Ranges, fits, is_within, solves }

// An unknown that's in neither `settled` nor `rivals` wasn't decided within the budget.
pub data Deduction {
  // One set of values with which every sum holds.
  fitting: Values,
  // The unknowns for which no other value fits.
  settled: Values = Map(),
  // For an unknown that can have another value, what to change in `fitting` to show it.
  rivals: Map<Unknown, Frozen<Values>> = Map(),
}

fn ranges_for(sums: [Linear], limits: Ranges) -> Ranges {
  claim every unknown, range in result { limits.get(unknown) == range }
  claim every values: Values {
    if is_within(values, limits) { is_within(values, result) }
  }

  var ranges = Ranges()
  for sum in sums {
    for unknown, _ in sum.factors { ranges[unknown] = range_of(limits, unknown) }
  }

  ranges
}

pub fn can_hold(sums: [Linear], limits: Ranges, ceilings: Ceilings, edit budget: Budget) -> Bool {
  claim if succeeds and not result {
    every values: Values { not fits(values, sums, limits, ceilings) }
  }

  reading(sums, limits, ceilings, edit budget) is not none
}

// Returns one set of values with which the sums hold, if there is one.
pub fn reading(sums: [Linear], limits: Ranges, ceilings: Ceilings, edit budget: Budget) -> Values? {
  claim if succeeds and result is none {
    every values: Values { not fits(values, sums, limits, ceilings) }
  }

  search.find(sums, ranges_for(sums, limits), ceilings, edit budget)
}

// Returns none if the sums can't all hold, and fails if even that can't be told. It's quickest if
// sums that share an unknown are next to each other.
pub fn deduce(
  sums: [Linear],
  limits: Ranges,
  ceilings: Ceilings,
  edit budget: Budget,
) -> Deduction? {
  claim if succeeds and result is some(found) {
    solves(found.fitting, sums)
      and are_figures_below(ceilings, found.fitting)
      and agrees(found.fitting, found.settled)
      and every unknown, value in found.fitting {
        limits.get(unknown) is some(range) and range.holds(value.value())
      }
  }

  // Whatever values fit, they give each settled unknown the value that was found.
  claim every values: Values {
    if succeeds and fits(values, sums, limits, ceilings) {
      result is some(found) and agrees(values, found.settled)
    }
  }

  ranges = try search.narrow(sums, ranges_for(sums, limits), ceilings, edit budget)
  var found = Deduction { fitting: try search.find(sums, ranges, ceilings, edit budget) }
  if budget.strides_over(ranges) {
    found.rivals = many_rivals(sums, ranges, ceilings, found.fitting, edit budget)
  }

  spec (fitting, narrowed) = (found.fitting, ranges)
  var inquiry = Inquiry { sums, ranges, ceilings, spans: spans_of(sums) }
  for unknown in inquiry.spans.keys() {
    invariant every values: Values {
      if fits(values, sums, narrowed, ceilings) {
        is_within(values, inquiry.ranges) and agrees(values, found.settled)
      }
    }

    if found.rivals.has(unknown) { continue }
    value = value_of(found.fitting, unknown)

    // Half of the steps are held back, so that one hard unknown can't starve the rest.
    reserve = budget.steps / 2
    budget.steps -= reserve
    rival = inquiry.rival(unknown, found.fitting, edit budget) catch OutOfSteps(_) {
      budget.steps += reserve
      continue
    }

    budget.steps += reserve
    if rival is some(changes) {
      shared = Frozen.of(changes)
      for other, _ in changes { _ = found.rivals.get_or_insert(other, shared) }
    } else {
      found.settled[unknown] = value
      restrict(edit inquiry.ranges, unknown, interval.only(value))
    }
  }

  found
}

// Shows that many unknowns can have other values, by finding whole sets that differ from `fitting`
// as widely as they can. It stops when a set adds little.
fn many_rivals(
  sums: [Linear],
  ranges: Ranges,
  ceilings: Ceilings,
  fitting: Values,
  edit budget: Budget,
) -> Map<Unknown, Frozen<Values>> {
  var rivals = Map<Unknown, Frozen<Values>>(), lacking = copy fitting
  lacking.retain((unknown, _) => not range_of(ranges, unknown).is_single())
  while not lacking.is_empty() {
    other = search.stride(sums, ranges, ceilings, lacking, edit budget) catch OutOfSteps(_) { none }
    var changes = take other else break
    changes.retain((unknown, value) => value != value_of(fitting, unknown))
    (shared, lacked) = (Frozen.of(changes), lacking.size)
    for unknown, _ in shared {
      if lacking.swap_remove(unknown) is not none { rivals[unknown] = shared }
    }

    if lacked - lacking.size <= lacked / 100 { break }
  }

  rivals
}

fn range_of(ranges: Ranges, unknown: Unknown) -> read Interval {
  ranges.get(unknown) else panic("every unknown has a range")
}

fn value_of(values: Values, unknown: Unknown) -> read Integer {
  values.get(unknown) else panic("every unknown has a value")
}

// The first sum that an unknown is in, and the one after the last.
data Span { start: Size, end: Size }

fn spans_of(sums: [Linear]) -> Map<Unknown, Span> {
  var spans = Map<Unknown, Span>()
  for at, sum in sums {
    for unknown, _ in sum.factors {
      spans.get_or_insert(unknown, Span { start: at, end: at }).end = at + 1
    }
  }

  spans
}

type Inquiry { sums: [Linear], ranges: Ranges, ceilings: read Ceilings, spans: Map<Unknown, Span> }

fn Inquiry.span(self, unknown: Unknown) -> Span {
  @spans.get(unknown) else panic("every unknown is in a sum")
}

// Returns changes to `fitting` that give the unknown another value, or none if there are none.
//
// The answer usually lies in the nearest sums, so it looks at those first, and then at ever more.
fn Inquiry.rival(self, unknown: Unknown, fitting: Values, edit budget: Budget) -> Values? {
  claim if succeeds and result is none and is_within(fitting, @ranges) {
    every values: Values {
      if fits(values, @sums, @ranges, @ceilings) {
        value_in(values, unknown) == value_in(fitting, unknown)
      }
    }
  }

  if range_of(@ranges, unknown).is_single() { return none }
  var near = @span(unknown)
  loop {
    sums = @sums[near.start..near.end]
    if budget.may_stride {
      // Even setting out a summary's sums takes a while, and each of its unknowns may need that.
      budget.spend(sums.size)
      budget.spend(sums.sum(sum => sum.factors.size))
    }

    var ranges = ranges_for(sums, @ranges)

    // If these sums allow no other value even with the rest ignored, then nothing does.
    changes = try differing(sums, ranges, @ceilings, unknown, fitting, edit budget)
    if changes.all((other, _) => @is_within(other, near)) { return changes }

    // Those changes would upset a sum further off, so try again with its unknowns held still.
    for other in ranges.keys() {
      if not @is_within(other, near) { ranges[other] = interval.only(value_of(fitting, other)) }
    }

    if differing(sums, ranges, @ceilings, unknown, fitting, edit budget) is some(local) {
      return local
    }

    near = Span {
      start: max(near.start - sums.size, 0),
      end: min(near.end + sums.size, @sums.size),
    }
  }
}

fn Inquiry.is_within(self, unknown: Unknown, near: Span) -> Bool {
  span = @span(unknown)
  near.start <= span.start and span.end <= near.end
}

// Solves the sums with another value for the unknown, and returns all that differs from `fitting`.
fn differing(
  sums: [Linear],
  ranges: Ranges,
  ceilings: Ceilings,
  unknown: Unknown,
  fitting: Values,
  edit budget: Budget,
) -> Values? {
  claim if succeeds and result is none {
    every values: Values {
      if fits(values, sums, ranges, ceilings) {
        value_in(values, unknown) == value_in(fitting, unknown)
      }
    }
  }

  value = value_of(fitting, unknown)
  below = Interval { low: none, high: value.sub_int(1) }
  above = Interval { low: value.add_int(1), high: none }
  var values = try (find_within(below, sums, ranges, ceilings, unknown, edit budget)
    else find_within(above, sums, ranges, ceilings, unknown, edit budget))
  values.retain((other, found) => found != value_of(fitting, other))
  values
}

fn find_within(
  side: Interval,
  sums: [Linear],
  ranges: Ranges,
  ceilings: Ceilings,
  unknown: Unknown,
  edit budget: Budget,
) -> Values? {
  claim if succeeds and result is none {
    every values: Values {
      not (fits(values, sums, ranges, ceilings) and side.holds(value_in(values, unknown)))
    }
  }

  range = range_of(ranges, unknown).overlap(side)
  if range.is_empty() { return none }
  var narrowed = copy ranges
  restrict(edit narrowed, unknown, range)
  search.find(sums, narrowed, ceilings, edit budget)
}

fn restrict(edit ranges: Ranges, unknown: Unknown, take range: Interval) {
  claim every values: Values {
    if is_within(values, old ranges) and (old range).holds(value_in(values, unknown)) {
      is_within(values, ranges)
    }
  }

  ranges[unknown] = range
}
