import ./systems { System, sum_of, up_to }

fn find_within(sums: [Linear], high: Int?) -> Values? {
  var budget = Budget { steps: 50_000 }, ranges = Ranges()
  for sum in sums {
    for unknown, _ in sum.factors { ranges[unknown] = up_to(high) }
  }

  find(sums, ranges, Ceilings(), edit budget)
}

test "the search finds values just when trying them all does" (system: System) {
  solutions = system.solutions()
  found = find_within(system.sums(), 3)
  expect (found is none) == solutions.is_empty()
  if found is some(values) {
    expect solutions.any(one => values.all((unknown, value) => value.to_int() == one[unknown]))
  }
}

test "unbounded unknowns are searched too" {
  expect find_within([sum_of(-15, [1005, -60])], none) is not none
  expect find_within([sum_of(-16, [1005, -60])], none) is none
  expect find_within([sum_of(-1_000_000_000_000, [30, 1])], none) is not none
}

test "a contradiction between sums is found, though their unknowns are unbounded" {
  // The first unknown has to be both even and odd.
  expect find_within([sum_of(0, [1, -2, 0]), sum_of(-1, [1, 0, -2])], none) is none
}

test "a search that can't finish says so" {
  factors = List.filled_by(40, at => (at + 1000).pow(5) + at.pow(9) % 999_999_937)
  expect find_within([sum_of(-factors.sum() / 2, factors)], 1) fails OutOfSteps {}
}

test "a term that has to make up the odd part alone is settled before any guess" {
  expect find_within([sum_of(-1635, [1005] + List.filled(40, 60))], 2) is none
}

test "sums that would raise an unbounded unknown in turn for ever are seen not to hold" {
  // The first unknown has to end in 0 or 1, and also in 5 or 6.
  sums = [sum_of(0, [1, -10, -1]), sum_of(-5, [1, 0, 0, -10, -1]), sum_of(0, [1, 0, 0, 0, 0, -1])]
  var budget = Budget { steps: 50_000 }, ranges = Ranges()
  for unknown in 0..6 {
    ranges[unknown] = up_to(if unknown is 2 | 4 { 1 } else { none })
  }

  expect find(sums, ranges, Ceilings(), edit budget) is none
}
