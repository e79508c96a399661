// A sum that may depend on unreadable digits: a constant, plus a multiple of each unknown.
part proofs/linear

import big { Integer }
import ./exact { Fraction }
import ./ratio { Ratio }

// The position of a run of unreadable digits, among those of its account.
pub type Unknown = Size

pub type Values = Map<Unknown, Integer>

// No factor is 0.
pub type Linear { pub readonly constant: Ratio, pub readonly factors: Map<Unknown, Ratio> = Map() }

pub spec fn value_in(values: Values, unknown: Unknown) -> Int {
  if values.get(unknown) is some(value) { value.value() } else { 0 }
}

pub spec fn term_at(unknown: Unknown, factor: Ratio, values: Values) -> Fraction {
  factor.value().times(exact.whole(value_in(values, unknown)))
}

pub spec fn terms_at(terms: [MapEntry<Unknown, Ratio>], values: Values) -> Fraction {
  last = terms.last() else return exact.whole(0)
  terms_at(terms[..terms.size - 1], values).plus(term_at(last.key, last.value, values))
}

// What the sum comes to with these values. An unknown that has none counts as 0.
pub spec fn Linear.at(self, values: Values) -> Fraction {
  opaque
  @constant.value().plus(terms_at(@factors.entry_list(), values))
}

pub fn of(take constant: Ratio) -> Linear {
  claim every values: Values { result.at(values) == (old constant).value() } by {
    exact.identities(result.constant.value())
  }

  Linear { constant }
}

pub fn zero() -> Linear {
  claim every values: Values { result.at(values) == exact.whole(0) }

  of(ratio.of(0))
}

pub fn Linear.factor_of(self, unknown: Unknown) -> Ratio { @factors.get(unknown) else ratio.of(0) }

pub fn Linear.add_unknown(edit self, unknown: Unknown, factor: Ratio) {
  claim every values: Values {
    @at(values) == (old self).at(values).plus(term_at(unknown, factor, values))
  } by {
    exact.plus_associates(
      @constant.value(),
      terms_at((old self).factors.entry_list(), values),
      term_at(unknown, factor, values),
    )
  }

  spec before = @factors.entry_list()
  sum = @factor_of(unknown).add(factor)
  spec total = sum
  if sum.is_zero() { _ = @factors.swap_remove(unknown) } else { @factors[unknown] = sum }
  prove every values: Values {
    terms_at(@factors.entry_list(), values)
      == terms_at(before, values).plus(term_at(unknown, factor, values))
  } by {
    term_is_added(before, @factors.entry_list(), unknown, factor, total, values)
  }
}

pub fn Linear.add_multiple(edit self, other: Linear, multiple: Ratio) {
  claim every values: Values {
    @at(values) == (old self).at(values).plus(other.at(values).times(multiple.value()))
  }

  spec terms = other.factors.entry_list()
  spec var done = 0
  @add_constant(other.constant.mul(multiple))
  proof exact.identities(other.constant.value())
  for unknown, factor in other.factors {
    invariant done + _rest.size() == terms.size
    invariant every values: Values {
      @at(values) == (old self).at(values).plus(other.up_to(done, values).times(multiple.value()))
    }

    @add_unknown(unknown, factor.mul(multiple))
    prove every values: Values {
      @at(values)
        == (old self).at(values).plus(other.up_to(done + 1, values).times(multiple.value()))
    } by {
      next_term(other, done, values)
      multiple_grows(
        (old self).at(values),
        other.up_to(done, values),
        factor.value(),
        exact.whole(value_in(values, unknown)),
        multiple.value(),
      )
    }

    spec done += 1
  }
}

fn Linear.add_constant(edit self, amount: Ratio) {
  claim every values: Values { @at(values) == (old self).at(values).plus(amount.value()) } by {
    exact.plus_swaps(
      (old self).constant.value(),
      amount.value(),
      terms_at(@factors.entry_list(), values),
    )
  }

  @constant = @constant.add(amount)
}

pub fn Linear.times(self, multiple: Ratio) -> Linear {
  claim every values: Values { result.at(values) == @at(values).times(multiple.value()) } by {
    exact.identities(@at(values).times(multiple.value()))
  }

  var product = zero()
  product.add_multiple(self, multiple)
  product
}

pub fn Linear.minus(self, other: Linear) -> Linear {
  claim every values: Values { result.at(values) == @at(values).minus(other.at(values)) } by {
    exact.identities(@at(values))
    exact.plus_commutes(@at(values), other.at(values).negated())
  }

  var difference = other.times(ratio.of(-1))
  difference.add_multiple(self, ratio.of(1))
  difference
}

// Says that `values` gives each unknown in `known` the same value as that does.
pub spec fn agrees(values: Values, known: Values) -> Bool {
  every unknown, value in known { value_in(values, unknown) == value.value() }
}

// Puts in the value of each unknown that has one.
pub fn Linear.given(self, known: Values) -> Linear {
  claim every values: Values {
    if agrees(values, known) { result.at(values) == @at(values) }
  }

  var rest = of(@constant)
  spec var done = 0
  for unknown, factor in @factors {
    // What has been built so far is worth the terms that are done.
    invariant done + _rest.size() == @factors.size and every values: Values {
      if agrees(values, known) { rest.at(values) == @up_to(done, values) }
    }

    if known.get(unknown) is some(value) {
      rest.add_constant(factor.mul(ratio.whole(value)))
    } else {
      rest.add_unknown(unknown, factor)
    }

    prove every values: Values {
      if agrees(values, known) { rest.at(values) == @up_to(done + 1, values) }
    } by {
      next_term(self, done, values)
    }

    spec done += 1
  }

  rest
}

// Returns none if the sum depends on an unknown.
pub fn Linear.value(self) -> Ratio? {
  claim if result is some(known) {
    every values: Values { @at(values) == known.value() }
  }

  proof exact.identities(@constant.value())
  if @factors.is_empty() { @constant } else { none }
}

test "unknowns add up, cancel and take values" {
  var sum = of(ratio.of(5))
  sum.add_unknown(0, ratio.of(30))
  sum.add_unknown(1, ratio.of(1))
  expect sum.value() is none
  expect sum.times(ratio.of(2)).minus(sum).minus(sum).value() == ratio.of(0)

  half_known = sum.given(Map.of_pairs([(0, Integer.from_int(2))]))
  expect half_known.constant == ratio.of(65) and half_known.factors.keys() == [1]
}
