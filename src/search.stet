// Looks for whole numbers that bring each of some sums to 0.
//
// In general that's as hard as the subset-sum problem, so a search has a budget, and says so if it
// runs out.
part strides, proofs/search

import big { Integer }
import ./ceiling { Ceilings, all_figures_below, are_figures_below, leave_room }
import ./equation { Candidates, Equation, admits, candidates_for }
import ./exact
import ./interval { Interval }
import ./linear { Linear, Unknown, Values, value_in }
import ./progression { Progression }
import ./ratio { Ratio }
import ./trial { Trial }

// The range of each unknown. None is empty, and each has a low end.
pub type Ranges = Map<Unknown, Interval>

// A step is one look at one term of an equation. A search that `may_stride` tries that first.
pub data Budget { steps: Int, may_stride: Bool = false }

pub data OutOfSteps {}

pub fn Budget.spend(edit self, steps: Size) {
  if @steps < steps { fail OutOfSteps {} }
  @steps -= steps
}

pub spec fn solves(values: Values, sums: [Linear]) -> Bool {
  every sum in sums { sum.at(values) == exact.whole(0) }
}

pub spec fn is_within(values: Values, ranges: Ranges) -> Bool {
  every unknown, range in ranges { range.holds(value_in(values, unknown)) }
}

pub spec fn fits(values: Values, sums: [Linear], ranges: Ranges, ceilings: Ceilings) -> Bool {
  solves(values, sums) and is_within(values, ranges) and leave_room(ceilings, values)
}

pub spec fn is_answer(values: Values, sums: [Linear], ranges: Ranges, ceilings: Ceilings) -> Bool {
  solves(values, sums)
    and is_within(values, ranges)
    and are_figures_below(ceilings, values)
    and every unknown, _ in values { ranges.has(unknown) }
}

// Returns a value for each unknown of the sums, or none if there are no such values.
pub fn find(sums: [Linear], ranges: Ranges, ceilings: Ceilings, edit budget: Budget) -> Values? {
  claim if succeeds and result is some(values) {
    all_hold(sums, values) and is_answer(values, sums, ranges, ceilings)
  }

  // Both a discrepancy and a filling rest on this.
  claim if succeeds and result is none {
    every values: Values { not fits(values, sums, ranges, ceilings) }
  }

  if budget.strides_over(ranges)
      and stride(sums, ranges, ceilings, Values(), edit budget) is some(values) {
    return values
  }

  var search = start(sums, ranges, ceilings)
  if not search.run(guessing_order(sums, search.trial.candidates), edit budget) { return none }
  answer(search.trial.candidates, sums, ranges, ceilings)
}

// Returns the one value that's left for each unknown.
fn answer(candidates: Candidates, sums: [Linear], ranges: Ranges, ceilings: Ceilings) -> Values {
  claim all_hold(sums, result) and is_answer(result, sums, ranges, ceilings)

  values = lowest(candidates, ranges)
  if not all_hold(sums, values) { panic("the search ends with every sum at 0") }
  if not all_within(ranges, values) { panic("the search stays within the ranges") }
  if not all_figures_below(ceilings, values) {
    panic("the search keeps each figure below its base")
  }

  values
}

fn lowest(candidates: Candidates, ranges: Ranges) -> Values {
  claim every unknown, _ in result { ranges.has(unknown) }

  var values = Values()
  for unknown, _ in ranges { values[unknown] = candidates_for(candidates, unknown).low }
  values
}

fn all_hold(sums: [Linear], values: Values) -> Bool {
  claim if result { solves(values, sums) }

  sums.all(sum => sum.given(values).value() is some(left) and left.is_zero())
}

fn all_within(ranges: Ranges, values: Values) -> Bool {
  claim if result { is_within(values, ranges) }

  ranges.all((unknown, range) => values.get(unknown) is some(value) and range.has(value))
}

// Narrows the ranges as far as can be done without a guess. Returns none if the sums can't hold.
pub fn narrow(sums: [Linear], ranges: Ranges, ceilings: Ceilings, edit budget: Budget) -> Ranges? {
  claim if succeeds and result is some(narrowed) {
    every unknown, _ in narrowed { ranges.has(unknown) }
  }

  claim every values: Values {
    if succeeds {
      fits(values, sums, ranges, ceilings)
        == (result is some(narrowed) and fits(values, sums, narrowed, ceilings))
    }
  }

  var search = start(sums, ranges, ceilings)
  if not search.propagate(edit budget) { return none }
  drawn_in(ranges, search.trial.candidates)
}

fn drawn_in(ranges: Ranges, candidates: Candidates) -> Ranges {
  claim every unknown, _ in result { ranges.has(unknown) }
  claim every values: Values {
    if is_within(values, result) { is_within(values, ranges) }
  }

  claim every values: Values {
    if is_within(values, ranges) and admits(candidates, values) { is_within(values, result) }
  }

  var narrowed = Ranges()
  for unknown, range in ranges {
    invariant every other, had in ranges {
      _rest.has(other)
        or (narrowed.get(other) is some(left) and is_drawn_in(left, had, candidates, other))
    }

    invariant every other, _ in narrowed { ranges.has(other) }

    narrowed[unknown] = range.overlap(candidates_for(candidates, unknown).bounds())
  }

  narrowed
}

type Search {
  equations: List<Equation>,
  // The equations that each unknown is in.
  uses_of: Map<Unknown, List<Size>>,
  trial: Trial,
  // The equations that may have more to say, since one of their unknowns has lost candidates.
  pending: Deque<Size>,
  is_pending: List<Bool>,
  // During a stride, the long equations wait here instead.
  put_off: List<Size>? = none,
  // The equations of ceilings whose room is in no other, and those rooms.
  spare_rooms: Map<Size, Unknown>,
}

fn start(sums: [Linear], ranges: Ranges, ceilings: Ceilings) -> Search {
  claim every values: Values {
    if fits(values, sums, ranges, ceilings) { result.may_find(values) }
  }

  var equations = equations_for(sums), candidates = candidates_in(ranges)
  var spare_rooms = Map<Size, Unknown>()
  held = ranges.keys().filter(unknown => ceilings.has(unknown))
  for first in held {
    if held.size < many_ceilings { spare_rooms[equations.size] = ceilings[first].room }
    equations.push(equation.of(ceilings[first].sum))
    candidates[ceilings[first].room] =
      progression.of(Interval { low: Integer.from_int(0), high: none })
  }

  if held.size >= many_ceilings {
    equations.push(equation.of(in_rooms(end_to_end(sums), held, ceilings)))
  }

  var uses_of = Map<Unknown, List<Size>>(), pending = Deque<Size>()
  for at, each_equation in equations {
    for term in each_equation.terms { uses_of.get_or_insert(term.unknown, []).push(at) }
    pending.push_back(at)
  }

  is_pending = List.filled(equations.size, true)
  Search { equations, uses_of, trial: Trial(candidates), pending, is_pending, spare_rooms }
}

fn equations_for(sums: [Linear]) -> List<Equation> {
  claim every values: Values {
    if solves(values, sums) { satisfies(values, result) }
  }

  var equations = sums.map(sum => equation.of(sum))
  if sums.size > 1 { equations.push(equation.of(end_to_end(sums))) }
  equations
}

fn candidates_in(ranges: Ranges) -> Candidates {
  claim every values: Values {
    if is_within(values, ranges) { admits(result, values) }
  }

  var candidates = Candidates()
  for unknown, range in ranges { candidates[unknown] = progression.of(range) }

  candidates
}

// Adds the sums so that the unreadable balances between them cancel. That follows from the sums,
// and lets a guess on the first page be judged at once by a total many pages on.
fn end_to_end(sums: [Linear]) -> Linear {
  claim every values: Values {
    if solves(values, sums) { result.at(values) == exact.whole(0) }
  }

  var combined = linear.zero()
  for sum in sums {
    multiples = sum.factors.filter_map(
      (unknown, factor) => (try combined.factors.get(unknown)).div(factor).neg()
    )
    multiple = multiples.first() else ratio.of(1)
    combined.add_multiple(sum, multiple)
    proof exact.identities(multiple.value())
    proof exact.wholes(0, 0)
  }

  combined
}

// A total may need most of its figures to be near their bases. With fewer figures than this, that's
// quicker to find out digit by digit than from their rooms.
const many_ceilings = 12

// Restates a sum with each figure's room in place of its digits. `held` has their first unknowns.
fn in_rooms(sum: Linear, held: [Unknown], ceilings: Ceilings) -> Linear {
  claim every values: Values {
    if sum.at(values) == exact.whole(0) and leave_room(ceilings, values) {
      result.at(values) == exact.whole(0)
    }
  }

  var restated = copy sum
  for first in held {
    multiple = sum.factor_of(first).div(ceilings[first].sum.factor_of(first)).neg()
    restated.add_multiple(ceilings[first].sum, multiple)
    proof exact.identities(multiple.value())
    proof exact.wholes(0, 0)
  }

  restated
}

// The smallest coins come first, as in adding by hand, and the unbounded figures come last.
fn guessing_order(sums: [Linear], candidates: Candidates) -> List<Unknown> {
  var weights = Map<Unknown, Ratio>()
  for sum in sums {
    for unknown, factor in sum.factors { _ = weights.get_or_insert(unknown, factor.abs()) }
  }

  var order = weights.entry_list()
  order.sort_with((a, b) => a.value.is_below(b.value))
  order.sort_by(entry => candidates_for(candidates, entry.key).last is none)
  order.map(entry => entry.key)
}

// Values that are still to be tried for an unknown. Those before `position` in the order have their
// values by then.
data Branch { unknown: Unknown, values: Progression, position: Size, history_size: Size }

// Returns true when every unknown is down to one value, and false when nothing is left to try.
//
// An unknown whose guess has failed is guessed first from then on. Otherwise a bad guess on one
// page would be found out afresh for every combination of guesses on the others. But one whose
// candidates never end is guessed last, since there'd be no coming back from it.
fn Search.run(edit self, order: [Unknown], edit budget: Budget) -> Bool {
  claim every values: Values {
    if succeeds and (old self).may_find(values) { result }
  }

  var branches = List<Branch>()
  var position = 0
  var troublesome = List<Unknown>()
  var guessed: Unknown? = none
  loop {
    invariant @equations == old @equations and are_in_order(branches, @trial)

    // A solution is always among the candidates, or in a branch that's still to be tried.
    invariant every values: Values {
      if (old self).may_find(values) { @trial.admits(values) or is_saved(values, branches, @trial) }
    }

    if @propagate(edit budget) {
      position = @first_open(order, position)
      if position == order.size { return true }
      add_branches(edit branches, @trial, @next_guess(troublesome, order[position..]), position)
    } else if guessed is some(unknown) {
      troublesome.retain(other => other != unknown)
      troublesome.push(unknown)
    }

    branch = @take_branch(edit branches) else return false
    position = branch.position
    guessed = branch.unknown
  }
}

fn Search.first_open(self, order: [Unknown], from: Size) -> Size {
  from + (order[from..].find_where(unknown => @is_open(unknown)) else return order.size)
}

fn Search.next_guess(self, troublesome: [Unknown], rest: [Unknown]) -> Unknown {
  troublesome.last_where(other => @has_a_few(other))
    else rest.first_where(other => @has_a_few(other))
    else rest[0]
}

fn add_branches(edit branches: List<Branch>, now: Trial, unknown: Unknown, position: Size) {
  claim if are_in_order(old branches, now) { are_in_order(branches, now) }
  claim every values: Values {
    if now.admits(values) or is_saved(values, old branches, now) { is_saved(values, branches, now) }
  }

  pieces = candidates_for(now.candidates, unknown).pieces()
  for at, piece in reverse pieces {
    invariant every values: Values {
      every done in at..pieces.size {
        if now.admits(values) and pieces[done].has(value_in(values, unknown)) {
          is_saved(values, branches, now)
        }
      }
    }

    branch = Branch { unknown, values: piece, position, history_size: now.history.size }
    branches.push(branch)
  }
}

// Drops the present candidates, and goes on to those of the latest branch.
fn Search.take_branch(edit self, edit branches: List<Branch>) -> Branch? {
  proved require are_in_order(branches, @trial)
  claim @equations == old @equations and are_in_order(branches, @trial)
  claim every values: Values {
    if is_saved(values, old branches, old @trial) {
      result is not none and (@trial.admits(values) or is_saved(values, branches, @trial))
    }
  }

  branch = try branches.pop()
  @trial.undo(branch.history_size)
  @set(branch.unknown, branch.values)
  branch
}

fn Search.is_open(self, unknown: Unknown) -> Bool {
  not candidates_for(@trial.candidates, unknown).is_single()
}

fn Search.has_a_few(self, unknown: Unknown) -> Bool {
  candidates_for(@trial.candidates, unknown).last is some(last) and not last.is_zero()
}

// Two equations could go on raising an unbounded unknown in turn for ever, so after this many rises
// it's left to the guesses.
const max_rises = 8

// Narrows the candidates until no equation has more to say. Returns false if one can't hold.
fn Search.propagate(edit self, edit budget: Budget) -> Bool {
  claim @equations == old @equations and @trial.follows(old @trial)
  claim every values: Values {
    if succeeds and (old self).may_find(values) { result and @trial.admits(values) }
  }

  var rises = Map<Unknown, Int>()
  while @pending.pop_front() is some(at) {
    invariant every values: Values {
      if (old self).may_find(values) { @trial.admits(values) }
    }

    @is_pending[at] = false

    // Nothing is gained by narrowing a spare room, or by a ceiling that's out of reach.
    spare_room = @spare_rooms.get(at)
    if spare_room is some(room) and @equations[at].has_room(room, @trial.candidates) { continue }
    budget.spend(@equations[at].terms.size + 1)
    changes = @equations[at].narrow(@trial.candidates) else return false
    for (unknown, left) in take changes {
      if unknown == spare_room { continue }
      if left.last is none and left.step == candidates_for(@trial.candidates, unknown).step {
        rises.increment(unknown)
        if rises.get(unknown) is some(count) and count > max_rises { continue }
      }

      @set(unknown, left)
    }
  }

  true
}

fn Search.set(edit self, unknown: Unknown, take left: Progression) {
  claim @equations == old @equations and @trial.follows(old @trial)
  claim every values: Values {
    if (old @trial).admits(values) and (old left).has(value_in(values, unknown)) {
      @trial.admits(values)
    }
  }

  @trial.set(unknown, left)
  for at in @uses_of.get(unknown) else panic("every unknown is in an equation") {
    if replace(edit @is_pending[at], true) { continue }
    if edit @put_off is some(later) and @equations[at].terms.size > many_terms {
      later.push(at)
    } else {
      @pending.push_back(at)
    }
  }
}
