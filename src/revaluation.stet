// A total is brought forward coin by coin. If its coins have changed in worth against each other by
// then, what an error in it comes to depends on which coins the right total would have had.
import big { Integer }
import ./columns { Column }
import ./interval { Interval }
import ./linear { Linear, Unknown, Values }
import ./ratio { Ratio }

// A coin as it's valued at a total, and where that's brought. It has a `count` if it's written in
// the total, and otherwise it's just one of the page's columns.
pub data Coin { before: Column, after: Column, count: Linear? = none }

// A total, with its coins from the largest down.
pub type Revaluation { coins: List<Coin>, is_negative: Bool }

// Returns none if the coins have kept their proportions, so that any sum is carried at one rate.
pub fn of(take coins: List<Coin>, is_negative: Bool) -> Revaluation? {
  changes = coins.map(coin => coin.after.weight.div(coin.before.weight))
  if changes.all(change => change == changes[0]) { return none }
  coins.sort_with((a, b) => b.before.weight.is_below(a.before.weight))
  Revaluation { coins, is_negative }
}

fn worth(coins: [Coin], weight: fn(Coin) -> Ratio) -> Linear {
  var sum = linear.zero()
  for coin in coins {
    if coin.count is some(count) { sum.add_multiple(count, weight(coin)) }
  }

  sum
}

fn Revaluation.total(self) -> Linear { worth(@coins, coin => coin.before.weight) }
fn Revaluation.brought(self) -> Linear { worth(@coins, coin => coin.after.weight) }

// Puts in the value of each unknown that has one.
pub fn Revaluation.given(self, known: Values) -> Revaluation {
  Revaluation {
    is_negative: @is_negative,
    coins: @coins.map(coin => Coin { ..coin, count: coin.count.map(count => count.given(known)) }),
  }
}

// Says that the total has none of this coin, though its smaller ones would have made one.
fn Revaluation.does_without(self, at: Size) -> Bool {
  coin = @coins[at]
  if coin.count is some(count) and count != linear.zero() { return false }
  smaller = worth(@coins[at + 1..], other => other.before.weight)
  not smaller.constant.abs().is_below(coin.before.weight)
}

// Returns the positions of the coins that the clerk was counting in. If he's `sparing`, he used no
// column that the total leaves out, even where it was too small to show that.
fn Revaluation.counted(self, is_sparing: Bool) -> List<Size> {
  last_written =
    @coins.find_last_where(coin => coin.count is not none) else panic("a total has a coin")
  List.filled_by(@coins.size, at => Size(at)).filter(at => {
    is_spared = is_sparing and at < last_written and @coins[at].count is none
    not (is_spared or @does_without(at))
  })
}

// Returns the total as the clerk would have written it for another sum.
fn Revaluation.rewritten(self, sum: Ratio, is_sparing: Bool) -> Revaluation {
  counted = @counted(is_sparing)
  var coins = @coins.map(coin => Coin { ..coin, count: none })
  for at, count in columns.split(sum, counted.map(position => @coins[position].before)) {
    coins[counted[at]].count = linear.of(count)
  }

  Revaluation { coins, is_negative: sum.sign() < 0 }
}

// Returns by how much the sum brought is over, if the total is over by `error`. Returns none if a
// figure of the total isn't known.
pub fn Revaluation.carry_error(self, error: Ratio) -> Ratio? {
  right = (try @total().value()).sub(error)
  @brought().minus(@rewritten(right, is_sparing: false).brought()).value()
}

// Some more unknowns, which are numbered from `first`, and sums that they have to bring to 0.
pub data Conditions { first: Unknown, ranges: List<Interval> = [], sums: List<Linear> = [] }

fn Conditions.add_unknown(edit self, take high: Integer?) -> Unknown {
  @ranges.push(Interval { low: Integer.from_int(0), high })
  @first + @ranges.size - 1
}

// How a total that's wrong alone might have been written rightly.
pub type Guess =
  // It was fully carried. Blots may hide its sign.
  | carried(sign: Int, is_sparing: Bool)
  // It was just as it stands, but for the figure of the coin at this position.
  | misread(Size)

pub fn Revaluation.guesses(self) -> List<Guess> {
  var found = List<Guess>()
  for is_sparing in [false, true] {
    for sign in [1, -1] { found.push(:carried(sign, is_sparing)) }
  }

  for at, coin in @coins {
    if coin.count is not none { found.push(:misread(at)) }
  }

  found
}

// Returns the total as it would have been on this guess, if the right sum is this.
pub fn Revaluation.put_right(self, guess: Guess, sum: Ratio) -> Revaluation {
  match guess {
    :carried(_, is_sparing) => @rewritten(sum, is_sparing)
    :misread(at) => {
      var coins = copy @coins
      coins[at].count = none
      lacking = linear.of(sum).minus(worth(coins, coin => coin.before.weight))
      coins[at].count = lacking.times(ratio.of(1).div(coins[at].before.weight))
      Revaluation { ..self, coins }
    }
  }
}

// Returns by how much the sum brought is over on this guess, if the total is over by `error`. Any
// of the figures may be unreadable.
pub fn Revaluation.carry_open_error(
  self,
  error: Linear,
  guess: Guess,
  edit conditions: Conditions,
) -> Linear {
  match guess {
    :carried(sign, is_sparing) => {
      coins = @counted(is_sparing).map(at => copy @coins[at])
      size = @total().minus(error).times(ratio.of(sign))
      @brought().minus(conditions.bring_carried(size, coins).times(ratio.of(sign)))
    }
    :misread(at) => {
      coin = @coins[at]
      count = coin.count else panic("only a written figure is misread")
      right = count.times(coin.before.weight).minus(error)
      _ = conditions.keep_within(right.times(ratio.of(if @is_negative { -1 } else { 1 })), none)
      error.times(coin.after.weight.div(coin.before.weight))
    }
  }
}

// Returns what a sum brings once it's fully carried into these coins, with an unknown count of
// each.
fn Conditions.bring_carried(edit self, sum: Linear, coins: [Coin]) -> Linear {
  var left = copy sum, brought = linear.zero()
  for coin in coins[..coins.size - 1] {
    count = @add_unknown(high: none)
    left.add_unknown(count, coin.before.weight.neg())
    brought.add_unknown(count, coin.after.weight)
    left = @keep_within(left, coin.before.weight)
  }

  smallest = coins[coins.size - 1]
  brought.add_multiple(left, smallest.after.weight.div(smallest.before.weight))
  brought
}

// Requires a sum to be at least 0, and less than `limit` if there is one, in which case it has to
// have an unknown. Returns it as a multiple of one new unknown, since the search can stall on two
// sums that share several unbounded ones.
fn Conditions.keep_within(edit self, sum: Linear, limit: Ratio?) -> Linear {
  var grain = sum.constant.abs(), bounded = linear.zero()
  for _, factor in sum.factors { grain = grain.common_measure(factor) }
  bounded.add_unknown(@add_unknown(limit.map(end => end.steps_below(grain))), grain)
  @sums.push(sum.minus(bounded))
  bounded
}
