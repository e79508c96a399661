// Looks for whole numbers that bring each of some sums to 0.
//
// In general that's as hard as the subset-sum problem, so a search has a budget, and says so if it
// runs out.
import ./equation { Equation, Ranges, range_of }
import ./interval { Interval }
import ./linear { Linear, Unknown, Values }
import ./ratio { Ratio }

// A step is one look at one term of an equation.
pub data Budget { steps: Int }

pub data OutOfSteps {}

pub fn Budget.spend(edit self, steps: Size) {
  if @steps < steps { fail OutOfSteps {} }
  @steps -= steps
}

// Returns a value for each unknown of the sums, or none if there are no such values.
pub fn find(sums: [Linear], take ranges: Ranges, edit budget: Budget) -> Values? {
  claim if succeeds and result is some(values) { all_hold(sums, values) }

  var search = start(sums, ranges)
  if not search.run(guessing_order(sums, search.ranges), edit budget) { return none }
  var values = Values()
  for unknown, range in search.ranges { values[unknown] = range.low else panic("it has one value") }
  if not all_hold(sums, values) { panic("the search ends with every sum at 0") }
  values
}

fn all_hold(sums: [Linear], values: Values) -> Bool {
  sums.all(sum => sum.given(values).value() is some(left) and left.is_zero())
}

// Narrows the ranges as far as can be done without a guess. Returns none if the sums can't hold.
pub fn narrow(sums: [Linear], take ranges: Ranges, edit budget: Budget) -> Ranges? {
  var search = start(sums, ranges)
  if search.propagate(edit budget) { take search.ranges } else { none }
}

type Search {
  equations: List<Equation>,
  // The equations that each unknown is in.
  uses_of: Map<Unknown, List<Size>>,
  ranges: Ranges,
  // The equations that may have more to say, since one of their ranges has changed.
  pending: Deque<Size> = Deque(),
  is_pending: List<Bool>,
  // Each range that was narrowed, as it was before.
  history: List<(Unknown, Interval)> = [],
}

fn start(sums: [Linear], take ranges: Ranges) -> Search {
  var equations = sums.map(sum => equation.of(sum))
  if sums.size > 1 { equations.push(equation.of(end_to_end(sums))) }
  var search = Search {
    equations,
    uses_of: Map(),
    ranges,
    is_pending: List.filled(equations.size, true),
  }

  for at, each_equation in equations {
    for term in each_equation.terms { search.uses_of.get_or_insert(term.unknown, []).push(at) }
    search.pending.push_back(at)
  }

  search
}

// Adds the sums so that the unreadable balances between them cancel. That follows from the sums,
// and lets a guess on the first page be judged at once by a total many pages on.
fn end_to_end(sums: [Linear]) -> Linear {
  var combined = linear.zero()
  for sum in sums {
    multiples = sum.factors.filter_map(
      (unknown, factor) => (try combined.factors.get(unknown)).div(factor).neg()
    )
    combined.add_multiple(sum, multiples.first() else ratio.of(1))
  }

  combined
}

// The smallest coins come first, as in adding by hand, and the unbounded figures come last.
fn guessing_order(sums: [Linear], ranges: Ranges) -> List<Unknown> {
  var weights = Map<Unknown, Ratio>()
  for sum in sums {
    for unknown, factor in sum.factors { _ = weights.get_or_insert(unknown, factor.abs()) }
  }

  var order = weights.entry_list()
  order.sort_with((a, b) => a.value.is_below(b.value))
  order.sort_by(entry => range_of(ranges, entry.key).high is none)
  order.map(entry => entry.key)
}

// A range that's still to be tried for the unknown at `position` in the order.
data Branch { position: Size, range: Interval, history_size: Size }

// Returns true when every range is down to one value, and false when nothing is left to try.
fn Search.run(edit self, order: [Unknown], edit budget: Budget) -> Bool {
  var branches = List<Branch>(), position = 0
  loop {
    if @propagate(edit budget) {
      while position < order.size and range_of(@ranges, order[position]).is_single() {
        position += 1
      }

      if position == order.size { return true }
      for range in reverse pieces(range_of(@ranges, order[position])) {
        branches.push(Branch { position, range, history_size: @history.size })
      }
    }

    branch = branches.pop() else return false
    @undo(branch.history_size)
    position = branch.position
    @set(order[position], branch.range)
  }
}

// Divides a range into its lowest value, which often fits, and the two halves of the rest.
fn pieces(range: Interval) -> List<Interval> {
  low = range.low else panic("no figure is below 0")
  next = low.add_int(1)
  high = range.high else return [interval.only(low), Interval { low: next, high: none }]
  middle = low.add(high).shr(1)
  [
    interval.only(low),
    Interval { low: next, high: middle },
    Interval { low: middle.add_int(1), high },
  ].filter(piece => not piece.is_empty())
}

// Narrows the ranges until no equation has more to say. Returns false if one can't hold.
fn Search.propagate(edit self, edit budget: Budget) -> Bool {
  while @pending.pop_front() is some(at) {
    @is_pending[at] = false
    budget.spend(@equations[at].terms.size + 1)
    changes = @equations[at].narrow(@ranges) else return false
    for (unknown, range) in take changes { @set(unknown, range) }
  }

  true
}

fn Search.set(edit self, unknown: Unknown, take range: Interval) {
  @history.push((unknown, range_of(@ranges, unknown)))
  @ranges[unknown] = range
  for at in @uses_of.get(unknown) else panic("every unknown is in an equation") {
    if not replace(edit @is_pending[at], true) { @pending.push_back(at) }
  }
}

fn Search.undo(edit self, history_size: Size) {
  while @history.size > history_size and @history.pop() is some((unknown, range)) {
    @ranges[unknown] = range
  }
}
