// A total is brought forward coin by coin. If its coins have changed in worth against each other by
// then, what an error in it comes to depends on which coins the right total would have had.
import big { Integer }
import ./columns { Column }
import ./interval { Interval }
import ./linear { Linear, Unknown }
import ./ratio { Ratio }

// A coin as it's valued at a total, and where that's brought. It's either written in the total, or
// just one of the page's columns.
pub data Coin { before: Column, after: Column, is_written: Bool }

// The coins go from the largest down. `brought` is what the total as it's written comes to.
pub type Revaluation { coins: List<Coin>, brought: Linear }

// Returns none if the coins have kept their proportions, so that any sum is carried at one rate.
pub fn of(take coins: List<Coin>, brought: Linear) -> Revaluation? {
  changes = coins.map(coin => coin.after.weight.div(coin.before.weight))
  if changes.all(change => change == changes[0]) { return none }
  coins.sort_with((a, b) => b.before.weight.is_below(a.before.weight))
  Revaluation { coins, brought }
}

fn Revaluation.first_written(self) -> Size {
  @coins.find_where(coin => coin.is_written) else panic("a total has a coin")
}

// Returns the coins that the clerk was counting in. They leave out any larger column that the total
// could have filled, and didn't.
fn Revaluation.coins_for(self, total: Ratio) -> List<Coin> {
  first = @first_written()
  @coins[..first].filter(coin => total.abs().is_below(coin.before.weight)) + @coins[first..]
}

// Returns by how much the sum brought is over, if its total is over by `error`.
pub fn Revaluation.carry_error(self, total: Ratio, error: Ratio) -> Ratio {
  coins = @coins_for(total)
  (before, after) = (coins.map(coin => coin.before), coins.map(coin => coin.after))
  wrong = columns.worth(columns.split(total, before), after)
  right = columns.worth(columns.split(total.sub(error), before), after)
  wrong.sub(right)
}

// Some more unknowns, which are numbered from `first`, and sums that they have to bring to 0.
pub data Conditions { first: Unknown, ranges: List<Interval> = [], sums: List<Linear> = [] }

fn Conditions.add_unknown(edit self, take high: Integer?) -> Unknown {
  @ranges.push(Interval { low: Integer.from_int(0), high })
  @first + @ranges.size - 1
}

// What blots may hide about the right total: its sign, and whether it was large enough to fill the
// columns that the written one leaves out.
pub table Guess | sign: Int | is_large: Bool {
  credit        | 1         | false
  debt          | -1        | false
  large_credit  | 1         | true
  large_debt    | -1        | true
}

// Does the same where figures are unreadable. The right total then has an unknown count of each
// coin.
pub fn Revaluation.carry_open_error(
  self,
  total: Linear,
  error: Linear,
  guess: Guess,
  edit conditions: Conditions,
) -> Linear {
  if total.value() is some(known) and error.value() is some(excess) {
    return linear.of(@carry_error(known, excess))
  }

  sign = ratio.of(guess.sign)
  coins: List<Coin> = if guess.is_large and total.value() is none {
    copy @coins[@first_written()..]
  } else {
    @coins_for(total.constant)
  }

  var left = total.minus(error).times(sign), right = linear.zero()
  for coin in coins[..coins.size - 1] {
    count = conditions.add_unknown(high: none)
    left.add_unknown(count, coin.before.weight.neg())
    right.add_unknown(count, coin.after.weight)
    left = conditions.keep_below(left, coin.before.weight)
  }

  smallest = coins[coins.size - 1]
  right.add_multiple(left, smallest.after.weight.div(smallest.before.weight))
  @brought.minus(right.times(sign))
}

// Requires a sum that has an unknown to be at least 0, and less than `limit`. Returns it as a
// multiple of one new unknown, since the search can stall on two sums that share several unbounded
// ones.
fn Conditions.keep_below(edit self, sum: Linear, limit: Ratio) -> Linear {
  var grain = copy sum.constant, bounded = linear.zero()
  for _, factor in sum.factors { grain = grain.common_measure(factor) }
  bounded.add_unknown(@add_unknown(limit.steps_below(grain)), grain)
  @sums.push(sum.minus(bounded))
  bounded
}
