part of coinage

spec fn all_obey(coins: [Coin], in_effect: [Int?], worths: [Worth?]) -> Bool {
  worths.size == coins.size == in_effect.size and every unit, coin in coins {
    if worths[unit] is some(worth) { obeys(unit, worth, chosen(coin, in_effect[unit]), worths) }
  }
}

spec fn extends(after: [Worth?], before: [Worth?]) -> Bool {
  after.size == before.size
    and every unit, worth in before { worth is none or after[unit] == worth }
}

proof fn worth_stays(coins: [(Unit, Ratio)], base: Unit, before: [Worth?], after: [Worth?]) {
  require extends(after, before), exact_worth(coins, base, before) is not none
  claim exact_worth(coins, base, after) == exact_worth(coins, base, before)

  if coins.size > 0 { worth_stays(coins[..coins.size - 1], base, before, after) }
}

proof fn still_obeys(unit: Unit, worth: Worth, rate: Rate?, before: [Worth?], after: [Worth?]) {
  require extends(after, before), obeys(unit, worth, rate, before)
  claim obeys(unit, worth, rate, after)

  if rate is some(used) and exact_worth(used.worth, worth.base, before) is not none {
    worth_stays(used.worth, worth.base, before, after)
  }
}

proof fn one_more_obeys(
  coins: [Coin],
  in_effect: [Int?],
  before: [Worth?],
  after: [Worth?],
  unit: Unit,
) {
  require all_obey(coins, in_effect, before), unit < before.size == after.size, before[unit] is none
  require after == before.with_item_at(unit, after[unit])
  require if after[unit] is some(worth) {
    obeys(unit, worth, chosen(coins[unit], in_effect[unit]), before)
  }

  claim all_obey(coins, in_effect, after)

  prove every other in 0..coins.size {
    if after[other] is some(worth) {
      obeys(other, worth, chosen(coins[other], in_effect[other]), after)
    }
  } by {
    if after[other] is some(found) {
      still_obeys(other, found, chosen(coins[other], in_effect[other]), before, after)
    }
  }
}

// Returns the latest of these days that isn't after `day`, or else `first`.
spec fn last_turn(days: [Date], first: Date, day: Date) -> Date {
  require first.number <= day.number
  claim first.number <= result.number <= day.number and (result == first or days.has(result))
  claim every other in days { other.number <= result.number or day.number < other.number }

  last = days.last() else return first
  before = last_turn(days[..days.size - 1], first, day)
  if before.number < last.number <= day.number { last } else { before }
}

// The same rates are in force on two days if none begins between them.
proof fn same_rates(coinage: Coinage, one: Date, other: Date) {
  require every coin in coinage.coins {
    every rate in coin.rates { has_begun(rate, one) == has_begun(rate, other) }
  }

  claim coinage.rates_on(one) == coinage.rates_on(other)
}
