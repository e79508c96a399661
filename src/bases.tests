// Złoty, grosze and denars.
fn polish() -> List<Column> {
  [540, 18, 1].map(weight => Column { unit: 0, name: "", weight: ratio.of(weight) })
}

fn ratios(numbers: [Int]) -> List<Ratio> { numbers.map(number => ratio.of(number)) }

fn explained(sums: [Int], written: [Int]) -> Text {
  explain(polish(), ratios(sums), ratios(written), ratios([48]))
    .map(found => match found {
      :carried(slips) => slips.map(slip => "{slip.used} for {slip.right}").join(" and ")
      :by_chance(slip) => "perhaps {slip.used} for {slip.right}"
      :rate_change_ignored => "no slip"
    })
    .join(", or ")
}

test explained {
  [10, 67, 0], [13, 7, 0]     => "20 for 30"
  [10, 67, 0], [16, 7, 0]     => "10 for 30"
  [10, 67, 0], [11, 19, 0]    => "48 for 30"
  [10, 67, 0], [12, 3, 0]     => "perhaps 32 for 30"
  [10, 28, 29], [11, 0, 5]    => "12 for 18"
  [10, 42, 25], [14, 4, 5]    => "10 for 30 and 10 for 18"
  [10, 40, 65], [12, 6, 5]    => "18 for 30 and 30 for 18"
  [10, -5, 0], [9, 15, 0]     => "20 for 30"
  [-10, -25, 0], [-11, -5, 0] => "20 for 30"
  [10, 5, 0], [11, 5, 0]      => ""
  [10, 25, 0], [11, 15, 0]    => ""
  [10, 67, 0], [12, 7, 0]     => "no slip"
}

type Sum = Int where 0 <= it <= 200
type Base = Int where 2 <= it <= 70

// Adds three columns from the right, on paper.
fn on_paper(sums: [Int], grosze_base: Int, denar_base: Int) -> List<Int> {
  grosze = sums[1] + sums[2] / denar_base
  [sums[0] + grosze / grosze_base, grosze % grosze_base, sums[2] % denar_base]
}

fn worth(counts: [Int]) -> Int { counts[0] * 540 + counts[1] * 18 + counts[2] }

fn base_used(slips: [Slip], column: Int, right: Int) -> Int {
  slip = slips.first_where(slip => slip.column == column) else return right
  slip.used.top.to_int() else panic("the bases here are small")
}

test "a slip in one column is always explained, and each explanation works on paper" (
  sums: [Sum; 3],
  base: Base,
  is_in_grosze: Bool,
) {
  added = [Int(sums[0]), sums[1], sums[2]]
  written = if is_in_grosze { on_paper(added, base, 18) } else { on_paper(added, 30, base) }
  if worth(written) == worth(added) { return }

  found = explain(polish(), ratios(added), ratios(written), ratios([base]))
  expect found.any(one => one is :carried([slip]) and slip.used == ratio.of(base))
  for one in found {
    :carried(slips) = one else panic("the base is a known one")
    expect on_paper(added, base_used(slips, 1, 30), base_used(slips, 2, 18)) == written
  }
}
