// A summary can put thousands of unknowns in one sum, which is too long to go through after each
// guess. So this makes many guesses at a time, and only then consults the long sums.
//
// It doesn't try everything, so it can show that values fit, but never that none do.
part of search

// With fewer unknowns than this, the full search is quick enough.
const many_unknowns = 64

// An equation is long if it has more terms than this.
const many_terms = 32

pub fn Budget.strides_over(self, ranges: Ranges) -> Bool {
  @may_stride and ranges.size >= many_unknowns
}

// Looks for values that bring the sums to 0. Where it can, it gives an unknown another value than
// the one in `avoided`.
pub fn stride(
  sums: [Linear],
  ranges: Ranges,
  ceilings: Ceilings,
  avoided: Values,
  edit budget: Budget,
) -> Values? {
  claim if succeeds and result is some(values) {
    all_hold(sums, values) and is_answer(values, sums, ranges, ceilings)
  }

  var search = start(sums, ranges, ceilings)
  var order = guessing_order(sums, search.trial.candidates)

  // A balance is in two sums, and is best left to follow from the entries, which are in one.
  var appearances = Map<Unknown, Int>()
  for sum in sums {
    for unknown, _ in sum.factors { appearances.increment(unknown) }
  }

  order.sort_by(unknown => (not avoided.has(unknown), appearances[unknown]))
  if not (search.propagate(edit budget) and search.fix(order, avoided, edit budget)) { return none }
  answer(search.trial.candidates, sums, ranges, ceilings)
}

// Gives each of the unknowns a value: all in one stride if that works, and otherwise by halves.
fn Search.fix(edit self, unknowns: [Unknown], avoided: Values, edit budget: Budget) -> Bool {
  history_size = @trial.history.size
  @put_off = List<Size>()
  is_guessed = unknowns.all(unknown => @guess(unknown, avoided, edit budget))
  for at in @put_off.take() else panic("it was just set") { @pending.push_back(at) }
  if is_guessed and @propagate(edit budget) { return true }

  @trial.undo(history_size)
  if unknowns.size <= 1 { return @run(unknowns, edit budget) }
  half = unknowns.size / 2
  @fix(unknowns[..half], avoided, edit budget) and @fix(unknowns[half..], avoided, edit budget)
}

fn Search.guess(edit self, unknown: Unknown, avoided: Values, edit budget: Budget) -> Bool {
  if not @is_open(unknown) { return true }
  (left, history_size) = (copy candidates_for(@trial.candidates, unknown), @trial.history.size)
  if avoided.get(unknown) == left.low {
    @set(unknown, left.within(Interval { low: Integer.from_int(1), high: left.last }))
    if @run([unknown], edit budget) { return true }
    @trial.undo(history_size)
  }

  @run([unknown], edit budget)
}
