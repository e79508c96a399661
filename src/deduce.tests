import ./systems { Factor, System, Value, sum_of, up_to }

fn limits_to(count: Size, high: Int?) -> Ranges {
  var limits = Ranges()
  for unknown in 0..count { limits[unknown] = up_to(high) }
  limits
}

// Compares a deduction with all the solutions. With too few steps, it may leave an unknown
// undecided, but it still mustn't be wrong.
fn compare(system: System, steps: Int, is_enough: Bool) {
  solutions = system.solutions()
  var budget = Budget { steps }
  deduction = deduce(system.sums(), limits_to(4, 3), Ceilings(), edit budget) catch _ {
    expect not is_enough
    return
  }

  expect (deduction is none) == solutions.is_empty()
  found = deduction else return
  for unknown, value in found.fitting {
    is_unique = solutions.all(one => value.to_int() == one[unknown])
    if found.settled.has(unknown) { expect is_unique and found.settled.get(unknown) == value }
    if found.rivals.get(unknown) is some(changes) {
      expect changes.has(unknown) and value_of(changes, unknown) != value
      expect solutions.any(
        one => found.fitting.all(
          (other, usual) => (changes.get(other) else usual).to_int() == one[other]
        )
      )
    }

    if is_enough {
      expect found.settled.has(unknown) != found.rivals.has(unknown)
    }
  }
}

test "an unknown is settled just when every solution agrees on it" (system: System) {
  compare(system, 100_000, is_enough: true)
}

test "so it is when each sum shares an unknown only with the next" (
  factors: [Factor; 6],
  planted: [Value; 4],
) {
  rows = List.filled_by(3, at => {
    var row = systems.Row { factors: [0; 4], slip: 0, is_true: true }
    row.factors[at] = factors[2 * at]
    row.factors[at + 1] = factors[2 * at + 1]
    row
  })

  compare(System { rows, planted }, 100_000, is_enough: true)
}

test "running out of steps never settles an unknown wrongly" (system: System, steps: u8) {
  compare(system, steps, is_enough: false)
}

test "unknowns that can rise together without end aren't settled" {
  var budget = Budget { steps: 1000 }
  found = deduce([sum_of(-3, [1, -1])], limits_to(2, none), Ceilings(), edit budget)
    else panic("it holds")
  expect found.settled.is_empty() and found.rivals.size == 2
}
