// A running sum on a page.
import ./coinage { Unit }
import ./exact
import ./ledger { Page }
import ./linear { Linear, Values }
import ./ratio

// How many of each coin an amount has.
pub type Counts = List<(Unit, Linear)>

// Some amounts, added up on a page. `value` is their worth in the page's smallest coin.
//
// The same amounts are also kept as a clerk would add them: `by_column` has the sum of each column
// before any carrying, and `converted` has the worth of each amount that's in other coins.
pub data Tally {
  value: Linear,
  by_column: List<Linear>,
  converted: List<Linear> = [],
  // The checks whose written balances are among the amounts.
  sources: List<Size> = [],
}

pub fn empty(page: Page) -> Tally {
  Tally { value: linear.zero(), by_column: page.columns.map(_ => linear.zero()) }
}

pub fn Tally.add(edit self, take value: Linear, counts: Counts, page: Page) {
  claim every values: Values {
    @value.at(values) == (old self).value.at(values).plus((old value).at(values))
  } by {
    exact.identities((old value).at(values))
  }

  one = ratio.of(1)
  @value.add_multiple(value, one)

  positions = counts.filter_map(((unit, _)) => page.columns.find(unit))
  if positions.size < counts.size {
    @converted.push(value)
  } else {
    for at, position in positions { @by_column[position].add_multiple(counts[at].1, one) }
  }
}

pub fn Tally.negate(edit self) {
  claim every values: Values { @value.at(values) == (old self).value.at(values).negated() }

  minus_one = ratio.of(-1)
  @value = @value.times(minus_one)
  for edit sum in @by_column { sum = sum.times(minus_one) }
  for edit sum in @converted { sum = sum.times(minus_one) }
}

// Adds a tally that's in the same columns.
pub fn Tally.absorb(edit self, take other: Tally) {
  claim every values: Values {
    @value.at(values) == (old self).value.at(values).plus((old other).value.at(values))
  } by {
    exact.identities((old self).value.at(values))
    exact.identities((old other).value.at(values))
  }

  // The smaller goes into the larger, or each line of a long summary would copy all those above it.
  if @size() < other.size() { swap(edit self, edit other) }
  one = ratio.of(1)
  @value.add_multiple(other.value, one)
  for at, sum in other.by_column { @by_column[at].add_multiple(sum, one) }
  @converted.append(take other.converted)
  @sources.append(take other.sources)
}

fn Tally.size(self) -> Int { @value.factors.size + @converted.size + @sources.size }
