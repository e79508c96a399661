import ./systems { Factor, System, Value, sum_of, up_to }

fn limits_to(count: Size, high: Int?) -> Ranges {
  var limits = Ranges()
  for unknown in 0..count { limits[unknown] = up_to(high) }
  limits
}

// Compares a deduction with all the solutions. With too few steps, it may leave an unknown
// undecided, but it still mustn't be wrong.
fn compare(system: System, steps: Int, is_enough: Bool) {
  solutions = system.solutions()
  var budget = Budget { steps }
  deduction = deduce(system.sums(), limits_to(4, 3), Ceilings(), edit budget) catch _ {
    expect not is_enough
    return
  }

  expect (deduction is none) == solutions.is_empty()
  found = deduction else return
  for unknown, value in found.fitting {
    is_unique = solutions.all(one => value.to_int() == one[unknown])
    if found.settled.has(unknown) { expect is_unique and found.settled.get(unknown) == value }
    if found.rivals.get(unknown) is some(changes) {
      expect changes.has(unknown) and value_of(changes, unknown) != value
      expect solutions.any(
        one => found.fitting.all(
          (other, usual) => (changes.get(other) else usual).to_int() == one[other]
        )
      )
    }

    if is_enough {
      expect found.settled.has(unknown) != found.rivals.has(unknown)
    }
  }
}

test "an unknown is settled just when every solution agrees on it" (system: System) {
  compare(system, 100_000, is_enough: true)
}

test "in a chain of sums, an unknown is settled just when every solution agrees on it" (
  factors: [Factor; 6],
  planted: [Value; 4],
) {
  rows = List.filled_by(3, at => {
    var row = systems.Row { factors: [0; 4], slip: 0, is_true: true }
    row.factors[at] = factors[2 * at]
    row.factors[at + 1] = factors[2 * at + 1]
    row
  })

  compare(System { rows, planted }, 100_000, is_enough: true)
}

test "running out of steps never settles an unknown wrongly" (system: System, steps: u8) {
  compare(system, steps, is_enough: false)
}

test "unknowns that can rise together without end aren't settled" {
  var budget = Budget { steps: 1000 }
  found = deduce([sum_of(-3, [1, -1])], limits_to(2, none), Ceilings(), edit budget)
    else panic("it holds")
  expect found.settled.is_empty() and found.rivals.size == 2
}

// A page whose entry and balance are both unknown, and how it counts in a summary.
data Branch { entry: Value, weight: Weight, is_less: Bool }
type Weight = Int where 1 <= it <= 3

// Unknown 2n is page n's entry, and the next is its balance. The summary's sum comes first.
fn summary_of(branches: [Branch]) -> List<Linear> {
  var factors = List<Int>(), pages = List<Linear>(), total = 0
  for at, branch in branches {
    factor = branch.weight * if branch.is_less { -1 } else { 1 }
    factors.extend([0, factor])
    total += factor * branch.entry
    pages.push(sum_of(0, List.filled(2 * at, 0) + [-1, 1]))
  }

  [sum_of(-total, factors)] + pages
}

test "strides settle a long summary just as the full search does, and each rival fits" (
  kinds: [Branch; 3],
  odd_one: Branch,
) {
  set_time_limit(120s)
  branches = List.filled_by(33, at => if at == 20 { odd_one } else { kinds[at % 3] })
  (sums, limits) = (summary_of(branches), limits_to(66, 3))
  var plain = Budget { steps: 5_000_000 }, striding = Budget { steps: 5_000_000, may_stride: true }
  expected = deduce(sums, limits, Ceilings(), edit plain) else panic("it holds")
  found = deduce(sums, limits, Ceilings(), edit striding) else panic("it holds")
  expect found.settled == expected.settled and found.settled.size + found.rivals.size == 66
  for unknown, changes in found.rivals {
    expect value_of(changes, unknown) != value_of(found.fitting, unknown)
    expect changes.all((other, value) => limits[other].has(value))
    expect sums.all(sum => sum.given(changes).given(found.fitting) == linear.zero())
  }
}
