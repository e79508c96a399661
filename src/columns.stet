// A page's money columns on one day, and how a sum is set out in them.
import ./coinage { Unit }
import ./ratio { Ratio }

// `weight` is what one of the coin is worth in the page's smallest coin.
pub data Column { unit: Unit, name: Text, weight: Ratio }

// Takes as many whole coins as there are in `value`, and returns their number and what's left.
fn take_coins(value: Ratio, weight: Ratio) -> (Ratio, Ratio) {
  count = ratio.whole(value.div(weight).floor())
  (count, value.sub(count.mul(weight)))
}

// Returns the count for each column. Any fraction stays in the last one, and each count has the
// value's sign.
pub fn split(value: Ratio, columns: [Column]) -> List<Ratio> {
  require not columns.is_empty()

  var counts = List<Ratio>(), left = value.abs()
  for column in columns[..columns.size - 1] {
    (count, rest) = take_coins(left, column.weight)
    counts.push(count)
    left = rest
  }

  counts.push(left.div(columns[columns.size - 1].weight))
  if value.sign() < 0 { counts.map(count => count.neg()) } else { counts }
}

// Returns what these counts, one for each column, are worth in the smallest coin.
pub fn worth(counts: [Ratio], columns: [Column]) -> Ratio {
  var total = ratio.of(0)
  for at, column in columns { total = total.add(counts[at].mul(column.weight)) }
  total
}

// Writes a sum with every column, as a total is written: 12 zł 0 gr 9 den.
pub fn in_full(value: Ratio, columns: [Column]) -> Text { write(value, columns, has_zeros: true) }

// Writes a sum without its empty columns: 12 zł 9 den.
pub fn in_brief(value: Ratio, columns: [Column]) -> Text {
  write(value, columns, has_zeros: value.is_zero())
}

fn write(value: Ratio, columns: [Column], has_zeros: Bool = true) -> Text {
  var parts = List<Text>()
  for at, count in split(value.abs(), columns) {
    if has_zeros or not count.is_zero() { parts.push("{count} {columns[at].name}") }
  }

  (if value.sign() < 0 { "-" } else { "" }) + parts.join(" ")
}
