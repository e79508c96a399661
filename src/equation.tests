fn between(low: Int, high: Int?) -> Interval {
  Interval { low: Integer.from_int(low), high: high.map(end => Integer.from_int(end)) }
}

fn adding_to(total: Int, factors: [Int]) -> Equation {
  // The sum is divided by 6, so that its equation has fractions to clear.
  var sum = linear.of(ratio.of(-total))
  for unknown, factor in factors { sum.add_unknown(unknown, ratio.of(factor)) }
  of(sum.times(ratio.of(1).div(ratio.of(6))))
}

fn narrowed(equation: Equation, limits: [Interval]) -> List<Interval>? {
  var ranges = Ranges()
  for at, limit in limits { ranges[at] = limit }
  for (unknown, range) in try equation.narrow(ranges) { ranges[unknown] = range }
  ranges.values()
}

test "a whole amount is settled, column by column" {
  expect narrowed(adding_to(2 * 540 + 7 * 18 + 5, [1, 540, 18]), [
    between(0, 17),
    between(0, none),
    between(0, 29),
  ]) == [between(5, 5), between(2, 2), between(7, 7)]
}

test "odd grosze that no term can make up are noticed, though the złoty are unbounded" {
  expect narrowed(adding_to(25, [30, -30, 1, 1]), [
    between(0, none),
    between(0, none),
    between(0, 9),
    between(0, 9),
  ]) is none
}

type Factor = Int where -40 <= it <= 40
type Small = Int where 0 <= it <= 12
data Sample { factor: Factor, value: Small, below: Small, above: Small? }

test "narrowing never loses a solution" (samples: List<Sample>) {
  equation =
    adding_to(samples.sum(one => one.factor * one.value), samples.map(one => Int(one.factor)))
  limits =
    samples.map(one => between(one.value - one.below, one.above.map(above => one.value + above)))
  ranges = narrowed(equation, limits) else panic("there is a solution")
  for at, one in samples {
    expect not ranges[at].overlap(between(one.value, one.value)).is_empty()
  }
}
