import ./interval { Interval }

fn between(low: Int, high: Int?) -> Interval {
  Interval { low: Integer.from_int(low), high: high.map(end => Integer.from_int(end)) }
}

fn adding_to(total: Int, factors: [Int]) -> Equation {
  // The sum is divided by 6, so that its equation has fractions to clear.
  var sum = linear.of(ratio.of(-total))
  for unknown, factor in factors { sum.add_unknown(unknown, ratio.of(factor)) }
  of(sum.times(ratio.of(1).div(ratio.of(6))))
}

fn narrowed(equation: Equation, limits: [Interval]) -> List<Interval>? {
  (try narrowed_twice(equation, limits)).map(values => values.bounds())
}

// The second time starts from any spacing that the first one found.
fn narrowed_twice(equation: Equation, limits: [Interval]) -> List<Progression>? {
  var candidates = Candidates()
  for at, limit in limits { candidates[at] = progression.of(limit) }
  for _ in 0..2 {
    for (unknown, left) in try equation.narrow(candidates) { candidates[unknown] = left }
  }

  candidates.values()
}

test "denars that have to make whole złoty are spaced a złoty apart" {
  expect narrowed_twice(adding_to(7, [1, -540]), [between(0, none), between(0, none)])?.first()
    == Progression { low: Integer.from_int(7), step: Integer.from_int(540), last: none }
}

test "a whole amount is settled, column by column" {
  expect narrowed(adding_to(2 * 540 + 7 * 18 + 5, [1, 540, 18]), [
    between(0, 17),
    between(0, none),
    between(0, 29),
  ]) == [between(5, 5), between(2, 2), between(7, 7)]
}

test "odd grosze that no term can make up are noticed, though the złoty are unbounded" {
  expect narrowed(adding_to(25, [30, -30, 1, 1]), [
    between(0, none),
    between(0, none),
    between(0, 9),
    between(0, 9),
  ]) is none
}

type Factor = Int where -40 <= it <= 40
type Small = Int where 0 <= it <= 12
data Sample { factor: Factor, value: Small, below: Small, above: Small? }

test "narrowing never loses a solution" (samples: List<Sample>) {
  equation =
    adding_to(samples.sum(one => one.factor * one.value), samples.map(one => Int(one.factor)))
  limits =
    samples.map(one => between(one.value - one.below, one.above.map(above => one.value + above)))
  left = narrowed_twice(equation, limits) else panic("there is a solution")
  for at, one in samples {
    offset = interval.only(Integer.from_int(one.value).sub(left[at].low))
    expect not offset.divided_by(left[at].step).overlap(left[at].positions()).is_empty()
  }
}
