type Bottom = i8 where it != 0

fn over(top: Int, bottom: Int) -> Ratio { of(top).div(of(bottom)) }

test "fractions are written as mixed numbers" {
  expect "{over(67, 4)}" == "16 3/4"
  expect "{over(2, -6)}" == "-1/3"
  expect "{over(-7, 2)}" == "-3 1/2"
  expect "{over(60, 30)}" == "2"
  expect "{over(0, -5)}" == "0"
}

test "numbers outgrow a machine word" {
  large = of(Int.max_value())
  expect "{large.mul(large).add(over(1, 3))}" == "85070591730234615847396907784232501249 1/3"
}

test "equal fractions are ==, however they were reached" (a: i8, b: Bottom, c: Bottom, d: Bottom) {
  (first, second) = (over(a, b), over(c, d))
  expect first.add(second).sub(second) == first
  expect first.mul(second).div(second) == first
  expect first.is_whole() == (Int(a) % Int(b) == 0)
}

test "the common measure is the largest amount that goes evenly into both" (
  a: i8,
  b: Bottom,
  c: Bottom,
  d: Bottom,
) {
  measure = over(a, b).common_measure(over(c, d))
  (first, second) = (over(a, b).div(measure), over(c, d).div(measure))
  expect measure.sign() > 0 and first.is_whole() and second.is_whole()
  expect first.top.magnitude.gcd(second.top.magnitude).to_u64() == 1
}
