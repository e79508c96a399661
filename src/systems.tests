// Small systems of sums, and their solutions by trying every value.
import big { Integer }
import ./interval { Interval }
import ./linear { Linear }
import ./ratio

pub type Factor = Int where -7 <= it <= 7
pub type Value = Int where 0 <= it <= 3

// `slip` is added to the total that the planted values give, unless `is_true`.
pub data Row { factors: [Factor; 4], slip: Factor, is_true: Bool }
pub type Rows = List<Row> where 1 <= it.size <= 4

// Four unknowns, each from 0 to 3.
pub data System { rows: Rows, planted: [Value; 4] }

fn Row.at(self, values: [Int]) -> Int {
  var sum = 0
  for unknown in 0..4 { sum += @factors[unknown] * values[unknown] }
  sum
}

fn System.total(self, row: Row) -> Int {
  row.at(@planted.map(value => Int(value))) + if row.is_true { 0 } else { row.slip }
}

pub fn System.sums(self) -> List<Linear> {
  @rows.map(row => sum_of(-@total(row), row.factors.map(factor => Int(factor))))
}

pub fn System.solutions(self) -> List<List<Int>> {
  List
    .filled_by(256, n => List.filled_by(4, unknown => (n >> (2 * unknown)) & 3))
    .filter(values => @rows.all(row => row.at(values) == @total(row)))
}

pub fn sum_of(constant: Int, factors: [Int]) -> Linear {
  var sum = linear.of(ratio.of(constant))
  for unknown, factor in factors { sum.add_unknown(unknown, ratio.of(factor)) }
  sum
}

pub fn up_to(high: Int?) -> Interval {
  Interval { low: Integer.from_int(0), high: high.map(end => Integer.from_int(end)) }
}
