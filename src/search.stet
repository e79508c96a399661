// Looks for whole numbers that bring each of some sums to 0.
//
// In general that's as hard as the subset-sum problem, so a search has a budget, and says so if it
// runs out.
import ./equation { Candidates, Equation, candidates_for }
import ./interval { Interval }
import ./linear { Linear, Unknown, Values }
import ./progression { Progression }
import ./ratio { Ratio }

// The range of each unknown. None is empty, and each has a low end.
pub type Ranges = Map<Unknown, Interval>

// A step is one look at one term of an equation.
pub data Budget { steps: Int }

pub data OutOfSteps {}

pub fn Budget.spend(edit self, steps: Size) {
  if @steps < steps { fail OutOfSteps {} }
  @steps -= steps
}

// Returns a value for each unknown of the sums, or none if there are no such values.
pub fn find(sums: [Linear], ranges: Ranges, edit budget: Budget) -> Values? {
  claim if succeeds and result is some(values) { all_hold(sums, values) }

  var search = start(sums, ranges)
  if not search.run(guessing_order(sums, search.candidates), edit budget) { return none }
  var values = Values()
  for unknown, left in search.candidates { values[unknown] = left.low }
  if not all_hold(sums, values) { panic("the search ends with every sum at 0") }
  values
}

fn all_hold(sums: [Linear], values: Values) -> Bool {
  sums.all(sum => sum.given(values).value() is some(left) and left.is_zero())
}

// Narrows the ranges as far as can be done without a guess. Returns none if the sums can't hold.
pub fn narrow(sums: [Linear], ranges: Ranges, edit budget: Budget) -> Ranges? {
  var search = start(sums, ranges)
  if not search.propagate(edit budget) { return none }
  var narrowed = Ranges()
  for unknown, left in search.candidates { narrowed[unknown] = left.bounds() }
  narrowed
}

type Search {
  equations: List<Equation>,
  // The equations that each unknown is in.
  uses_of: Map<Unknown, List<Size>>,
  candidates: Candidates,
  // The equations that may have more to say, since one of their unknowns has lost candidates.
  pending: Deque<Size> = Deque(),
  is_pending: List<Bool>,
  // What each unknown's candidates were before they were narrowed.
  history: List<(Unknown, Progression)> = [],
}

fn start(sums: [Linear], ranges: Ranges) -> Search {
  var equations = sums.map(sum => equation.of(sum))
  if sums.size > 1 { equations.push(equation.of(end_to_end(sums))) }
  var search = Search {
    equations,
    uses_of: Map(),
    candidates: Map(),
    is_pending: List.filled(equations.size, true),
  }

  for unknown, range in ranges { search.candidates[unknown] = progression.of(range) }
  for at, each_equation in equations {
    for term in each_equation.terms { search.uses_of.get_or_insert(term.unknown, []).push(at) }
    search.pending.push_back(at)
  }

  search
}

// Adds the sums so that the unreadable balances between them cancel. That follows from the sums,
// and lets a guess on the first page be judged at once by a total many pages on.
fn end_to_end(sums: [Linear]) -> Linear {
  var combined = linear.zero()
  for sum in sums {
    multiples = sum.factors.filter_map(
      (unknown, factor) => (try combined.factors.get(unknown)).div(factor).neg()
    )
    combined.add_multiple(sum, multiples.first() else ratio.of(1))
  }

  combined
}

// The smallest coins come first, as in adding by hand, and the unbounded figures come last.
fn guessing_order(sums: [Linear], candidates: Candidates) -> List<Unknown> {
  var weights = Map<Unknown, Ratio>()
  for sum in sums {
    for unknown, factor in sum.factors { _ = weights.get_or_insert(unknown, factor.abs()) }
  }

  var order = weights.entry_list()
  order.sort_with((a, b) => a.value.is_below(b.value))
  order.sort_by(entry => candidates_for(candidates, entry.key).last is none)
  order.map(entry => entry.key)
}

// Values that are still to be tried for an unknown. Those before `position` in the order have their
// values by then.
data Branch { unknown: Unknown, values: Progression, position: Size, history_size: Size }

// Returns true when every unknown is down to one value, and false when nothing is left to try.
//
// An unknown whose guess has failed is guessed first from then on. Otherwise a bad guess on one
// page would be found out afresh for every combination of guesses on the others. But one whose
// candidates never end is guessed last, since there'd be no coming back from it.
fn Search.run(edit self, order: [Unknown], edit budget: Budget) -> Bool {
  var branches = List<Branch>()
  var position = 0
  var troublesome = List<Unknown>()
  var guessed: Unknown? = none
  loop {
    if @propagate(edit budget) {
      while position < order.size and not @is_open(order[position]) { position += 1 }
      if position == order.size { return true }
      unknown = troublesome.last_where(other => @has_a_few(other))
        else order[position..].first_where(other => @has_a_few(other))
        else order[position]
      for values in reverse candidates_for(@candidates, unknown).pieces() {
        branches.push(Branch { unknown, values, position, history_size: @history.size })
      }
    } else if guessed is some(unknown) {
      troublesome.retain(other => other != unknown)
      troublesome.push(unknown)
    }

    branch = branches.pop() else return false
    @undo(branch.history_size)
    @set(branch.unknown, branch.values)
    position = branch.position
    guessed = branch.unknown
  }
}

fn Search.is_open(self, unknown: Unknown) -> Bool {
  not candidates_for(@candidates, unknown).is_single()
}

fn Search.has_a_few(self, unknown: Unknown) -> Bool {
  candidates_for(@candidates, unknown).last is some(last) and not last.is_zero()
}

// Two equations could go on raising an unbounded unknown in turn for ever, so after this many rises
// it's left to the guesses.
const max_rises = 8

// Narrows the candidates until no equation has more to say. Returns false if one can't hold.
fn Search.propagate(edit self, edit budget: Budget) -> Bool {
  var rises = Map<Unknown, Int>()
  while @pending.pop_front() is some(at) {
    @is_pending[at] = false
    budget.spend(@equations[at].terms.size + 1)
    changes = @equations[at].narrow(@candidates) else return false
    for (unknown, values) in take changes {
      if values.last is none and values.step == candidates_for(@candidates, unknown).step {
        rises.increment(unknown)
        if rises.get(unknown) is some(count) and count > max_rises { continue }
      }

      @set(unknown, values)
    }
  }

  true
}

fn Search.set(edit self, unknown: Unknown, take values: Progression) {
  @history.push((unknown, candidates_for(@candidates, unknown)))
  @candidates[unknown] = values
  for at in @uses_of.get(unknown) else panic("every unknown is in an equation") {
    if not replace(edit @is_pending[at], true) { @pending.push_back(at) }
  }
}

fn Search.undo(edit self, history_size: Size) {
  while @history.size > history_size and @history.pop() is some((unknown, values)) {
    @candidates[unknown] = values
  }
}
