// Works out which unknowns of some sums can have only one value.
import big { Integer }
import ./interval { Interval }
import ./linear { Linear, Unknown, Values }
import ./search { Budget, OutOfSteps, Ranges }

// An unknown that's in neither `settled` nor `rivals` wasn't decided within the budget.
pub data Deduction {
  // One set of values with which every sum holds.
  fitting: Values,
  // The unknowns for which no other value fits.
  settled: Values = Map(),
  // For an unknown that can have another value, what to change in `fitting` to show it.
  rivals: Map<Unknown, Frozen<Values>> = Map(),
}

fn ranges_for(sums: [Linear], limits: Ranges) -> Ranges {
  var ranges = Ranges()
  for sum in sums {
    for unknown, _ in sum.factors { ranges[unknown] = range_of(limits, unknown) }
  }

  ranges
}

pub fn can_hold(sums: [Linear], limits: Ranges, edit budget: Budget) -> Bool {
  search.find(sums, ranges_for(sums, limits), edit budget) is not none
}

// Returns none if the sums can't all hold, and fails if even that can't be told. It's quickest if
// sums that share an unknown are next to each other.
pub fn deduce(sums: [Linear], limits: Ranges, edit budget: Budget) -> Deduction? {
  ranges = try search.narrow(sums, ranges_for(sums, limits), edit budget)
  var found = Deduction { fitting: try search.find(sums, ranges, edit budget) }
  var inquiry = Inquiry { sums, ranges, spans: spans_of(sums) }
  for unknown in inquiry.spans.keys() {
    if found.rivals.has(unknown) { continue }
    value = value_of(found.fitting, unknown)

    // Half of the steps are held back, so that one hard unknown can't starve the rest.
    reserve = budget.steps / 2
    budget.steps -= reserve
    rival = inquiry.rival(unknown, found.fitting, edit budget) catch OutOfSteps(_) {
      budget.steps += reserve
      continue
    }

    budget.steps += reserve
    if rival is some(changes) {
      shared = Frozen.of(changes)
      for other, _ in changes { _ = found.rivals.get_or_insert(other, shared) }
    } else {
      found.settled[unknown] = value
      inquiry.ranges[unknown] = interval.only(value)
    }
  }

  found
}

fn range_of(ranges: Ranges, unknown: Unknown) -> read Interval {
  ranges.get(unknown) else panic("every unknown has a range")
}

fn value_of(values: Values, unknown: Unknown) -> read Integer {
  values.get(unknown) else panic("every unknown has a value")
}

// The first sum that an unknown is in, and the one after the last.
data Span { start: Size, end: Size }

fn spans_of(sums: [Linear]) -> Map<Unknown, Span> {
  var spans = Map<Unknown, Span>()
  for at, sum in sums {
    for unknown, _ in sum.factors {
      spans.get_or_insert(unknown, Span { start: at, end: at }).end = at + 1
    }
  }

  spans
}

type Inquiry { sums: [Linear], ranges: Ranges, spans: Map<Unknown, Span> }

fn Inquiry.span(self, unknown: Unknown) -> Span {
  @spans.get(unknown) else panic("every unknown is in a sum")
}

// Returns changes to `fitting` that give the unknown another value, or none if there are none.
//
// The answer usually lies in the nearest sums, so it looks at those first, and then at ever more.
fn Inquiry.rival(self, unknown: Unknown, fitting: Values, edit budget: Budget) -> Values? {
  if range_of(@ranges, unknown).is_single() { return none }
  var near = @span(unknown)
  loop {
    sums = @sums[near.start..near.end]
    var ranges = ranges_for(sums, @ranges)

    // If these sums allow no other value even with the rest ignored, then nothing does.
    changes = try differing(sums, ranges, unknown, fitting, edit budget)
    if changes.all((other, _) => @is_within(other, near)) { return changes }

    // Those changes would upset a sum further off, so try again with its unknowns held still.
    for other in ranges.keys() {
      if not @is_within(other, near) { ranges[other] = interval.only(value_of(fitting, other)) }
    }

    if differing(sums, ranges, unknown, fitting, edit budget) is some(local) { return local }
    near = Span {
      start: max(near.start - sums.size, 0),
      end: min(near.end + sums.size, @sums.size),
    }
  }
}

fn Inquiry.is_within(self, unknown: Unknown, near: Span) -> Bool {
  span = @span(unknown)
  near.start <= span.start and span.end <= near.end
}

// Solves the sums with another value for the unknown, and returns all that differs from `fitting`.
fn differing(
  sums: [Linear],
  ranges: Ranges,
  unknown: Unknown,
  fitting: Values,
  edit budget: Budget,
) -> Values? {
  value = value_of(fitting, unknown)
  for side in [
    Interval { low: none, high: value.sub_int(1) },
    Interval { low: value.add_int(1), high: none },
  ] {
    range = range_of(ranges, unknown).overlap(side)
    if range.is_empty() { continue }
    var trial = copy ranges
    trial[unknown] = range
    var values = search.find(sums, trial, edit budget) else continue
    values.retain((other, found) => found != value_of(fitting, other))
    return values
  }

  none
}
