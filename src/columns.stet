// A page's money columns on one day, and how a sum is set out in them.
import ./coinage { Unit }
import ./exact { Fraction }
import ./ratio { Ratio }

// `weight` is what one of the coin is worth in the page's smallest coin.
pub data Column { unit: Unit, name: Text, weight: Ratio }

// What these counts are worth, from the first column on.
pub spec fn exact_worth(counts: [Ratio], columns: [Column]) -> Fraction {
  count = counts.last() else return exact.whole(0)
  column = columns.get(counts.size - 1) else return exact.whole(0)
  exact_worth(counts[..counts.size - 1], columns).plus(count.value().times(column.weight.value()))
}

// Takes as many whole coins as there are in `value`, and returns their number and what's left.
fn take_coins(value: Ratio, weight: Ratio) -> (Ratio, Ratio) {
  claim result.0.d() == 1
  claim result.0.value().times(weight.value()).plus(result.1.value()) == value.value() by {
    exact.minus_undoes_plus(value.value(), result.0.value().times(weight.value()))
  }

  count = ratio.whole(value.div(weight).floor())
  (count, value.sub(count.mul(weight)))
}

// Returns the count for each column. Any fraction stays in the last one, and each count has the
// value's sign.
pub fn split(value: Ratio, columns: [Column]) -> List<Ratio> {
  require not columns.is_empty()

  // Setting a sum out in columns drops nothing.
  claim result.size == columns.size and exact_worth(result, columns) == value.value()
  claim every at in 0..columns.size - 1 { result[at].d() == 1 }

  var counts = List<Ratio>(), left = value.abs()
  spec size = left.value()
  proof exact.identities(size)
  for at in 0..columns.size - 1 {
    invariant counts.size == at and exact_worth(counts, columns).plus(left.value()) == size

    (count, rest) = take_coins(left, columns[at].weight)
    proof exact.plus_associates(
      exact_worth(counts, columns),
      count.value().times(columns[at].weight.value()),
      rest.value(),
    )
    counts.push(count)
    left = rest
  }

  counts.push(left.div(columns[columns.size - 1].weight))
  prove exact_worth(counts, columns) == size
  if value.sign() >= 0 { return counts }
  negated = counts.map(count => count.neg())
  proof worth_is_negated(counts, negated, columns)
  proof exact.negated_twice(value.value())
  negated
}

proof fn worth_is_negated(counts: [Ratio], negated: [Ratio], columns: [Column]) {
  require negated.size == counts.size <= columns.size
  require every at in 0..counts.size { negated[at].value() == counts[at].value().negated() }
  claim exact_worth(negated, columns) == exact_worth(counts, columns).negated()

  last = counts.size - 1
  if last >= 0 {
    (count, weight) = (counts[last].value(), columns[last].weight.value())
    worth_is_negated(counts[..last], negated[..last], columns)
    exact.distributes(exact_worth(counts[..last], columns), count.times(weight), exact.whole(-1))
    exact.times_swaps(count, weight, exact.whole(-1))
  }
}

// Returns what these counts, one for each column, are worth in the smallest coin.
pub fn worth(counts: [Ratio], columns: [Column]) -> Ratio {
  require counts.size == columns.size
  claim result.value() == exact_worth(counts, columns)

  var total = ratio.of(0)
  for at, column in columns {
    invariant total.value() == exact_worth(counts[..at], columns)

    total = total.add(counts[at].mul(column.weight))
  }

  total
}

// Says that one of these counts makes a coin of the column before it.
pub fn need_carrying(counts: [Ratio], columns: [Column]) -> Bool {
  any at in 1..columns.size {
    not counts[at].abs().mul(columns[at].weight).is_below(columns[at - 1].weight)
  }
}

// Writes a sum with every column, as a total is written: 12 zł 0 gr 9 den.
pub fn in_full(value: Ratio, columns: [Column]) -> Text { write(value, columns, has_zeros: true) }

// Writes a sum without its empty columns: 12 zł 9 den.
pub fn in_brief(value: Ratio, columns: [Column]) -> Text {
  write(value, columns, has_zeros: value.is_zero())
}

fn write(value: Ratio, columns: [Column], has_zeros: Bool = true) -> Text {
  var parts = List<Text>()
  for at, count in split(value.abs(), columns) {
    if has_zeros or not count.is_zero() { parts.push("{count} {columns[at].name}") }
  }

  (if value.sign() < 0 { "-" } else { "" }) + parts.join(" ")
}
