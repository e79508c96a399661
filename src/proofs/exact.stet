part of exact

pub proof fn is_multiple(number: Int, times: Int, divisor: Int) {
  require number == times * divisor
  claim divides(divisor, number)
}

pub proof fn divides_sum(divisor: Int, a: Int, times: Int, b: Int) {
  require divides(divisor, a), divides(divisor, b)
  claim divides(divisor, a * times + b)

  is_multiple(a * times + b, quotient(a, divisor) * times + quotient(b, divisor), divisor)
}

proof fn least_bottom_is_least(top: Int, bottom: Int, tried: Int) {
  require 0 < tried <= bottom

  spec least = least_bottom(top, bottom, tried)
  claim tried <= least <= bottom and divides(bottom, top * least)
  claim every less in tried..least { not divides(bottom, top * less) }

  decreases bottom - tried

  if tried < bottom { least_bottom_is_least(top, bottom, tried + 1) }
}

proof fn clears_both(a: Int, b: Int, c: Int, d: Int, k: Int) {
  require b > 0, d > 0, a * d == c * b, divides(b, a * k)
  claim divides(d, c * k)
}

proof fn same_least_bottom(a: Int, b: Int, c: Int, d: Int) {
  require b > 0, d > 0, a * d == c * b
  claim least_bottom(a, b, 1) == least_bottom(c, d, 1)

  least_bottom_is_least(a, b, 1)
  least_bottom_is_least(c, d, 1)
  clears_both(a, b, c, d, least_bottom(a, b, 1))
  clears_both(c, d, a, b, least_bottom(c, d, 1))
}

pub proof fn equal_by_worth(a: Fraction, b: Fraction, top: Int, bottom: Int) {
  require bottom != 0, a.is_worth(top, bottom), b.is_worth(top, bottom)
  claim a == b

  same_least_bottom(a.top, a.bottom, b.top, b.bottom)
}

pub proof fn worth_of_sum(a: Fraction, p: Int, q: Int, b: Fraction, r: Int, s: Int) {
  require a.is_worth(p, q), b.is_worth(r, s)
  claim a.plus(b).is_worth(p * s + r * q, q * s)
}

pub proof fn worth_of_product(a: Fraction, p: Int, q: Int, b: Fraction, r: Int, s: Int) {
  require a.is_worth(p, q), b.is_worth(r, s)
  claim a.times(b).is_worth(p * r, q * s)
}

// The laws of arithmetic follow.

pub proof fn plus_commutes(a: Fraction, b: Fraction) { claim a.plus(b) == b.plus(a) }

pub proof fn plus_associates(a: Fraction, b: Fraction, c: Fraction) {
  claim a.plus(b).plus(c) == a.plus(b.plus(c))

  ab = a.top * b.bottom + b.top * a.bottom
  bc = b.top * c.bottom + c.top * b.bottom
  worth_of_sum(a.plus(b), ab, a.bottom * b.bottom, c, c.top, c.bottom)
  worth_of_sum(a, a.top, a.bottom, b.plus(c), bc, b.bottom * c.bottom)
  equal_by_worth(
    a.plus(b).plus(c),
    a.plus(b.plus(c)),
    ab * c.bottom + c.top * a.bottom * b.bottom,
    a.bottom * b.bottom * c.bottom,
  )
}

pub proof fn times_associates(a: Fraction, b: Fraction, c: Fraction) {
  claim a.times(b).times(c) == a.times(b.times(c))

  worth_of_product(a.times(b), a.top * b.top, a.bottom * b.bottom, c, c.top, c.bottom)
  worth_of_product(a, a.top, a.bottom, b.times(c), b.top * c.top, b.bottom * c.bottom)
  equal_by_worth(
    a.times(b).times(c),
    a.times(b.times(c)),
    a.top * b.top * c.top,
    a.bottom * b.bottom * c.bottom,
  )
}

pub proof fn distributes(a: Fraction, b: Fraction, c: Fraction) {
  claim a.plus(b).times(c) == a.times(c).plus(b.times(c))

  ab = a.top * b.bottom + b.top * a.bottom
  worth_of_product(a.plus(b), ab, a.bottom * b.bottom, c, c.top * c.bottom, c.bottom * c.bottom)
  worth_of_sum(
    a.times(c),
    a.top * c.top,
    a.bottom * c.bottom,
    b.times(c),
    b.top * c.top,
    b.bottom * c.bottom,
  )
  equal_by_worth(
    a.plus(b).times(c),
    a.times(c).plus(b.times(c)),
    ab * c.top * c.bottom,
    a.bottom * b.bottom * c.bottom * c.bottom,
  )
}

pub proof fn plus_swaps(a: Fraction, b: Fraction, c: Fraction) {
  claim a.plus(b).plus(c) == a.plus(c).plus(b)

  plus_associates(a, b, c)
  plus_associates(a, c, b)
}

pub proof fn identities(a: Fraction) {
  claim a.plus(whole(0)) == a and whole(0).plus(a) == a
  claim a.times(whole(1)) == a and whole(1).times(a) == a
  claim a.times(whole(0)) == whole(0) and whole(0).times(a) == whole(0)

  equal_by_worth(a.plus(whole(0)), a, a.top, a.bottom)
  equal_by_worth(a.times(whole(0)), whole(0), 0, 1)
}

pub proof fn wholes(a: Int, b: Int) {
  claim whole(a).plus(whole(b)) == whole(a + b) and whole(a).times(whole(b)) == whole(a * b)
}

pub proof fn minus_undoes_plus(a: Fraction, b: Fraction) {
  claim a.plus(b).minus(b) == a and a.minus(b).plus(b) == a

  distributes(whole(1), whole(-1), b)
  identities(a)
  identities(b)
  plus_associates(a, b, b.negated())
  plus_swaps(a, b, b.negated())
}

pub proof fn times_swaps(a: Fraction, b: Fraction, c: Fraction) {
  claim a.times(b).times(c) == a.times(c).times(b)

  times_associates(a, b, c)
  times_associates(a, c, b)
}

pub proof fn negated_twice(a: Fraction) {
  claim a.negated().negated() == a

  times_associates(a, whole(-1), whole(-1))
  identities(a)
}

pub proof fn order_by_worth(a: Fraction, p: Int, q: Int, b: Fraction, r: Int, s: Int) {
  require q > 0, s > 0, a.is_worth(p, q), b.is_worth(r, s)
  claim a.is_below(b) == (p * s < r * q)
}

pub proof fn plus_keeps_order(a: Fraction, b: Fraction, c: Fraction) {
  claim a.plus(c).is_below(b.plus(c)) == a.is_below(b)

  (ac, bc) = (a.top * c.bottom + c.top * a.bottom, b.top * c.bottom + c.top * b.bottom)
  order_by_worth(a.plus(c), ac, a.bottom * c.bottom, b.plus(c), bc, b.bottom * c.bottom)
}

pub proof fn below_difference(a: Fraction, b: Fraction, limit: Fraction) {
  claim a.plus(b).is_below(limit) == b.is_below(limit.minus(a))

  plus_keeps_order(b, limit.minus(a), a)
  minus_undoes_plus(limit, a)
}
