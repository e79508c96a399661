// A total is brought forward coin by coin. If its coins have changed in worth against each other by
// then, what an error in it comes to depends on which coins the right total would have had.
import big { Integer }
import ./columns { Column }
import ./interval { Interval }
import ./linear { Linear, Unknown, Values }
import ./ratio { Ratio }

// A coin as it's valued at a total, and where that's brought. It has a `count` if it's written in
// the total, and otherwise it's just one of the page's columns.
pub data Coin { before: Column, after: Column, count: Linear? = none }

// A total, with its coins from the largest down.
pub type Revaluation { coins: List<Coin> }

// Returns none if the coins have kept their proportions, so that any sum is carried at one rate.
pub fn of(take coins: List<Coin>) -> Revaluation? {
  changes = coins.map(coin => coin.after.weight.div(coin.before.weight))
  if changes.all(change => change == changes[0]) { return none }
  coins.sort_with((a, b) => b.before.weight.is_below(a.before.weight))
  Revaluation { coins }
}

fn worth(coins: [Coin], weight: fn(Coin) -> Ratio) -> Linear {
  var sum = linear.zero()
  for coin in coins {
    if coin.count is some(count) { sum.add_multiple(count, weight(coin)) }
  }

  sum
}

fn Revaluation.total(self) -> Linear { worth(@coins, coin => coin.before.weight) }
fn Revaluation.brought(self) -> Linear { worth(@coins, coin => coin.after.weight) }

// Puts in the value of each unknown that has one.
pub fn Revaluation.given(self, known: Values) -> Revaluation {
  Revaluation {
    coins: @coins.map(coin => Coin { ..coin, count: coin.count.map(count => count.given(known)) }),
  }
}

// Says that the total has none of this coin, though its smaller ones would have made one.
fn Revaluation.does_without(self, at: Size) -> Bool {
  coin = @coins[at]
  if coin.count is some(count) and count != linear.zero() { return false }
  smaller = worth(@coins[at + 1..], other => other.before.weight)
  not smaller.constant.abs().is_below(coin.before.weight)
}

// Returns the positions of the coins that the clerk was counting in. If he's `sparing`, he used no
// column that the total leaves out, even where it was too small to show that.
fn Revaluation.counted(self, is_sparing: Bool) -> List<Size> {
  last_written =
    @coins.find_last_where(coin => coin.count is not none) else panic("a total has a coin")
  List.filled_by(@coins.size, at => Size(at)).filter(at => {
    is_spared = is_sparing and at < last_written and @coins[at].count is none
    not (is_spared or @does_without(at))
  })
}

// Returns the total as the clerk would have written it for another sum.
pub fn Revaluation.rewritten(self, sum: Ratio, is_sparing: Bool = false) -> Revaluation {
  counted = @counted(is_sparing)
  var coins = @coins.map(coin => Coin { ..coin, count: none })
  for at, count in columns.split(sum, counted.map(position => @coins[position].before)) {
    coins[counted[at]].count = linear.of(count)
  }

  Revaluation { coins }
}

// Returns by how much the sum brought is over, if the total is over by `error`. Returns none if a
// figure of the total isn't known.
pub fn Revaluation.carry_error(self, error: Ratio) -> Ratio? {
  right = (try @total().value()).sub(error)
  @brought().minus(@rewritten(right).brought()).value()
}

// Some more unknowns, which are numbered from `first`, and sums that they have to bring to 0.
pub data Conditions { first: Unknown, ranges: List<Interval> = [], sums: List<Linear> = [] }

fn Conditions.add_unknown(edit self, take high: Integer?) -> Unknown {
  @ranges.push(Interval { low: Integer.from_int(0), high })
  @first + @ranges.size - 1
}

// What blots may hide about the right total: its sign, and whether it was large enough to fill the
// columns that the written one leaves out.
pub table Guess | sign: Int | is_large: Bool {
  credit        | 1         | false
  debt          | -1        | false
  large_credit  | 1         | true
  large_debt    | -1        | true
}

// Does the same where figures are unreadable. The right total then has an unknown count of each
// coin.
pub fn Revaluation.carry_open_error(
  self,
  error: Linear,
  guess: Guess,
  edit conditions: Conditions,
) -> Linear {
  if error.value() is some(excess) and @carry_error(excess) is some(known) {
    return linear.of(known)
  }

  (sign, total) = (ratio.of(guess.sign), @total())
  coins = @counted(guess.is_large and total.value() is none).map(at => copy @coins[at])
  var left = total.minus(error).times(sign), right = linear.zero()
  for coin in coins[..coins.size - 1] {
    count = conditions.add_unknown(high: none)
    left.add_unknown(count, coin.before.weight.neg())
    right.add_unknown(count, coin.after.weight)
    left = conditions.keep_below(left, coin.before.weight)
  }

  smallest = coins[coins.size - 1]
  right.add_multiple(left, smallest.after.weight.div(smallest.before.weight))
  @brought().minus(right.times(sign))
}

// Requires a sum that has an unknown to be at least 0, and less than `limit`. Returns it as a
// multiple of one new unknown, since the search can stall on two sums that share several unbounded
// ones.
fn Conditions.keep_below(edit self, sum: Linear, limit: Ratio) -> Linear {
  var grain = copy sum.constant, bounded = linear.zero()
  for _, factor in sum.factors { grain = grain.common_measure(factor) }
  bounded.add_unknown(@add_unknown(limit.steps_below(grain)), grain)
  @sums.push(sum.minus(bounded))
  bounded
}
