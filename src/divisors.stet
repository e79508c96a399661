// Greatest common divisors. The one in `big` is only tested, and the search's proofs need more.
import big { Integer }
import ./exact { Whole, divides }

// Says that some multiple of `a` and some multiple of `b` add up to `number`.
pub spec fn is_made_from(number: Int, a: Int, b: Int) -> Bool {
  opaque
  any m: Whole, n: Whole { is_sum_of(number, m, a, n, b) }
}

pub spec fn is_sum_of(number: Int, m: Whole, a: Int, n: Whole, b: Int) -> Bool {
  opaque
  number == m.value * a + n.value * b
}

proof fn made_by(number: Int, m: Int, a: Int, n: Int, b: Int) {
  require number == m * a + n * b
  claim is_made_from(number, a, b)

  prove is_sum_of(number, Whole { value: m }, a, Whole { value: n }, b)
}

// Returns the greatest common divisor, which is 0 only if both numbers are.
pub fn by_euclid(a: Integer, b: Integer) -> Integer {
  claim result.value() >= 0
    and divides(result.value(), a.value())
    and divides(result.value(), b.value())
  claim is_made_from(result.value(), a.value(), b.value())

  var left = copy a, next = copy b

  // a is p * left + q * next, and b is r * left + s * next. That can be undone, as p * s - q * r is
  // 1 or -1.
  spec var p = 1, q = 0, r = 0, s = 1
  while left.div_rem_floor(next) is some(division) {
    invariant a.value() == p * left.value() + q * next.value()
    invariant b.value() == r * left.value() + s * next.value()
    invariant p * s - q * r == 1 or p * s - q * r == -1

    spec (last_q, last_s) = (q, s)
    spec q = p
    spec s = r
    spec p = p * division.quotient.value() + last_q
    spec r = r * division.quotient.value() + last_s
    left = replace(edit next, division.remainder)
  }

  spec sign = if left.value() < 0 { -1 } else { 1 }
  spec undoing = if p * s - q * r == 1 { sign } else { -sign }
  proof exact.is_multiple(a.value(), p * sign, left.value() * sign)
  proof exact.is_multiple(b.value(), r * sign, left.value() * sign)
  proof made_by(left.value() * sign, s * undoing, a.value(), -q * undoing, b.value())
  left.abs()
}

// Returns the same, more quickly for small numbers.
pub fn gcd(a: Integer, b: Integer) -> Integer {
  claim result.value() >= 0
    and divides(result.value(), a.value())
    and divides(result.value(), b.value())

  if a.to_int() is some(m)
      and b.to_int() is some(n)
      and m > Int.min_value()
      and n > Int.min_value() {
    return Integer.from_int(m.gcd(n))
  }

  by_euclid(a, b)
}

test "`gcd` and `by_euclid` agree with the library's gcd" (
  a: Integer,
  b: Integer,
  common: Integer,
) {
  (first, second) = (a.mul(common), b.mul(common))
  expected = first.magnitude.gcd(second.magnitude).to_integer()
  expect gcd(first, second) == expected and by_euclid(first, second) == expected
}
