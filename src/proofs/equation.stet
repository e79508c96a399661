part of equation

spec fn are_scaled(entries: [MapEntry<Unknown, Ratio>], terms: [Term], scale: Int) -> Bool {
  terms.size == entries.size and every at, entry in entries {
    terms[at].unknown == entry.key
      and exact.whole(terms[at].factor.value()) == entry.value.value().times(exact.whole(scale))
  }
}

proof fn scaled_terms_add_up(
  entries: [MapEntry<Unknown, Ratio>],
  terms: [Term],
  scale: Int,
  values: Values,
) {
  require are_scaled(entries, terms, scale)
  claim linear.terms_at(entries, values).times(exact.whole(scale))
    == exact.whole(terms.sum(term => term.at(values)))

  last = terms.size - 1
  if last >= 0 {
    (factor, value) = (entries[last].value.value(), value_in(values, entries[last].key))
    scaled_terms_add_up(entries[..last], terms[..last], scale, values)
    exact.distributes(
      linear.terms_at(entries[..last], values),
      factor.times(exact.whole(value)),
      exact.whole(scale),
    )
    exact.times_swaps(factor, exact.whole(value), exact.whole(scale))
    exact.wholes(terms[last].factor.value(), value)
    exact.wholes(terms[..last].sum(term => term.at(values)), terms[last].at(values))
  }
}

proof fn scaled_sum_holds(sum: Linear, scaled: Equation, scale: Int, values: Values) {
  require are_scaled(sum.factors.entry_list(), scaled.terms, scale),
    sum.at(values) == exact.whole(0)
  require exact.whole(-scaled.total.value()) == sum.constant.value().times(exact.whole(scale))
  claim scaled.holds(values)

  scaled_terms_add_up(sum.factors.entry_list(), scaled.terms, scale, values)
  exact.distributes(
    sum.constant.value(),
    linear.terms_at(sum.factors.entry_list(), values),
    exact.whole(scale),
  )
  exact.wholes(0, scale)
}

spec fn Term.position(self, candidates: Candidates, values: Values) -> Int {
  if candidates.get(@unknown) is some(left) { left.position(value_in(values, @unknown)) } else { 0 }
}

// What a term that's stated in positions comes to.
spec fn Term.share(self, candidates: Candidates, values: Values) -> Int {
  opaque
  @position(candidates, values) * @factor.value()
}

spec fn shares(terms: [Term], candidates: Candidates, values: Values) -> Int {
  terms.sum(term => term.share(candidates, values))
}

spec fn shares_from(terms: [Term], from: Int, candidates: Candidates, values: Values) -> Int {
  opaque
  if 0 <= from <= terms.size { shares(terms[from..], candidates, values) } else { 0 }
}

spec fn make_total(terms: [Term], total: Integer, candidates: Candidates, values: Values) -> Bool {
  admits(candidates, values) and shares_from(terms, 0, candidates, values) == total.value()
}

proof fn first_share(terms: [Term], at: Int, candidates: Candidates, values: Values) {
  require 0 <= at < terms.size

  spec share = terms[at].share(candidates, values)
  claim shares_from(terms, at, candidates, values)
    == shares_from(terms, at + 1, candidates, values) + share
  claim divides(terms[at].factor.value(), share)
}

// `common` divides two numbers, of which x and y are multiples.
proof fn divides_both(common: Int, a: Int, x: Int, b: Int, y: Int) {
  require divides(common, a), divides(common, b), divides(a, x), divides(b, y)
  claim divides(common, x + y) and divides(common, x - y)

  exact.divides_sum(common, y, 1, x)
  exact.divides_sum(common, y, -1, x)
}

proof fn leaves_nothing(divisor: Int, times: Int, found: Int, remainder: Int) {
  require times * divisor == found * divisor + remainder,
    0 <= remainder < divisor or divisor < remainder <= 0
  claim remainder == 0 and found == times
}
