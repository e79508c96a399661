part of linear

type Entry = MapEntry<Unknown, Ratio>

// What the constant and the first `count` terms come to.
pub spec fn Linear.up_to(self, count: Int, values: Values) -> Fraction {
  @constant.value()
    .plus(terms_at(@factors.entry_list()[..max(0, min(count, @factors.size))], values))
}

pub proof fn next_term(sum: Linear, at: Int, values: Values) {
  require 0 <= at < sum.factors.size

  spec term = sum.factors.entry_list()[at]
  claim sum.up_to(at + 1, values)
    == sum.up_to(at, values).plus(term_at(term.key, term.value, values))

  exact.plus_associates(
    sum.constant.value(),
    terms_at(sum.factors.entry_list()[..at], values),
    term_at(term.key, term.value, values),
  )
}

proof fn multiple_grows(
  start: Fraction,
  done: Fraction,
  factor: Fraction,
  value: Fraction,
  multiple: Fraction,
) {
  claim start.plus(done.times(multiple)).plus(factor.times(multiple).times(value))
    == start.plus(done.plus(factor.times(value)).times(multiple))

  exact.distributes(done, factor.times(value), multiple)
  exact.times_swaps(factor, multiple, value)
  exact.plus_associates(start, done.times(multiple), factor.times(multiple).times(value))
}

spec fn entry_at(entry: Entry, values: Values) -> Fraction {
  term_at(entry.key, entry.value, values)
}

proof fn term_is_replaced(terms: [Entry], at: Int, entry: Entry, values: Values) {
  require 0 <= at < terms.size
  claim terms_at(terms.with_item_at(at, entry), values).plus(entry_at(terms[at], values))
    == terms_at(terms, values).plus(entry_at(entry, values))
  decreases terms.size

  front = terms[..terms.size - 1]
  last = entry_at(terms[terms.size - 1], values)
  exact.plus_swaps(terms_at(front, values), last, entry_at(entry, values))
  if at < front.size {
    term_is_replaced(front, at, entry, values)
    exact.plus_swaps(
      terms_at(front.with_item_at(at, entry), values),
      last,
      entry_at(terms[at], values),
    )
  }
}

// `sum` is the unknown's new factor, and a factor of 0 is left out.
proof fn term_is_added(
  before: [Entry],
  after: [Entry],
  unknown: Unknown,
  factor: Ratio,
  sum: Ratio,
  values: Values,
) {
  spec at = map_index(before, unknown)
  spec entry = MapEntry { key: unknown, value: sum }

  require sum.value()
    == (if at < 0 { exact.whole(0) } else { before[at].value.value() }).plus(factor.value())
  require after
    == if sum.value() == exact.whole(0) {
      map_without_key(before, unknown)
    } else {
      map_with_entry(before, unknown, sum)
    }

  claim terms_at(after, values) == terms_at(before, values).plus(term_at(unknown, factor, values))

  value = exact.whole(value_in(values, unknown))
  added = term_at(unknown, factor, values)
  exact.identities(value)
  exact.identities(factor.value())
  exact.identities(terms_at(before, values))
  if at >= 0 {
    had = entry_at(before[at], values)
    prove terms_at(after, values).plus(had)
        == terms_at(before, values).plus(entry_at(entry, values)) by {
      if sum.value() != exact.whole(0) {
        term_is_replaced(before, at, entry, values)
      } else if at < before.size - 1 {
        prove after == before[..before.size - 1].with_item_at(at, before[before.size - 1])
        term_is_replaced(before[..before.size - 1], at, before[before.size - 1], values)
      } else {
        prove after == before[..before.size - 1]
      }
    }

    exact.distributes(before[at].value.value(), factor.value(), value)
    exact.plus_associates(terms_at(before, values), had, added)
    exact.plus_swaps(terms_at(before, values), had, added)
    exact.minus_undoes_plus(terms_at(after, values), had)
    exact.minus_undoes_plus(terms_at(before, values).plus(added), had)
  }
}
