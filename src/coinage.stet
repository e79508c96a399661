// The coins, and what each is worth on a given date.
part proofs/coinage

import unicode
import ./date { Date, Period, may_be }
import ./exact { Fraction }
import ./ratio { Ratio }

// A coin's position in the order in which the coins were declared.
pub type Unit = Size

// Says that from `start` on, one coin is worth the sum of `worth`, whose counts are positive. With
// no start, it holds from the beginning.
pub data Rate { start: Date?, worth: List<(Unit, Ratio)> }

type Coin { name: Text, rates: List<Rate> = [] }

pub type Coinage { coins: List<Coin> = [], units_by_name: Map<Text, Unit> = Map() }

pub fn Coinage.new() -> Coinage { Coinage {} }

// Adds a coin, which is shown under its first name. If a name is taken, fails with that name.
pub fn Coinage.declare(edit self, names: [Str]) {
  require not names.is_empty()

  for name in names {
    if @find(name) is some(unit) and unit != @coins.size { fail NameTaken { name } }
    @units_by_name[unicode.name_key(name)] = @coins.size
  }

  @coins.push(Coin { name: names[0] })
}

pub data NameTaken { name: Text }

pub fn Coinage.find(self, name: Str) -> Unit? {
  @units_by_name.get(name) else @units_by_name.get(unicode.name_key(name))
}

pub fn Coinage.name(self, unit: Unit) -> Str { @coins[unit].name }
pub fn Coinage.rates(self, unit: Unit) -> [Rate] { @coins[unit].rates }

// Returns false if the coin already has a rate with the same start.
pub fn Coinage.add_rate(edit self, unit: Unit, take rate: Rate) -> Bool {
  if @rates(unit).any(other => other.start == rate.start) { return false }
  @coins[unit].rates.push(rate)
  true
}

spec fn has_begun(rate: Rate, day: Date) -> Bool {
  rate.start is not some(start) or start.number <= day.number
}

spec fn begins_after(rate: Rate, other: Rate) -> Bool {
  rate.start is some(start) and (other.start is not some(earlier) or earlier.number < start.number)
}

// Returns the position of the rate that's in force on a day. The rates may be in any order.
fn in_force(rates: [Rate], day: Date) -> Int? {
  claim (result is none) == every rate in rates { not has_begun(rate, day) }
  claim if result is some(at) {
    0 <= at < rates.size
      and has_begun(rates[at], day)
      and every rate in rates { not (has_begun(rate, day) and begins_after(rate, rates[at])) }
      and every rate in rates[..at] { not has_begun(rate, day) or begins_after(rates[at], rate) }
  }

  var latest: Int? = none
  for at, rate in rates {
    if rate.start is some(start) and day.number < start.number { continue }
    if latest is some(best) and not is_newer(rate, rates[best]) { continue }
    latest = at
  }

  latest
}

fn is_newer(rate: Rate, other: Rate) -> Bool {
  start = rate.start else return false
  earlier = other.start else return true
  earlier.number < start.number
}

// With no date to go by, a rate is only certain if it never changes.
fn rate_on(rates: [Rate], day: Date?) -> Int? {
  claim if day is some(known) { result == in_force(rates, known) }
  claim if day is none and result is not none {
    every rate in rates { rate.start is none }
  }

  if day is some(known) { return in_force(rates, known) }
  if rates.size == 1 and rates[0].start is none { 0 } else { none }
}

// What a coin is worth in `base`, a coin that has no rate of its own.
data Worth { base: Unit, count: Ratio }

// What every coin is worth on one day.
pub type Tariff { worths: List<Worth> }

// What one of a coin is worth, in its base.
pub spec fn Tariff.worth(self, unit: Unit) -> Fraction {
  if @worths.get(unit) is some(worth) { worth.count.value() } else { exact.whole(0) }
}

// The rates that lead from this coin go round in a circle.
pub data Circular { unit: Unit }

// What these coins come to in `base`, or none if one of them has no known worth in that.
spec fn exact_worth(coins: [(Unit, Ratio)], base: Unit, worths: [Worth?]) -> Fraction? {
  (unit, count) = coins.last() else return exact.whole(0)
  worth = try known(worths, unit)
  if worth.base != base { return none }
  (try exact_worth(coins[..coins.size - 1], base, worths)).plus(
    count.value().times(worth.count.value())
  )
}

spec fn known(worths: [Worth?], unit: Unit) -> Worth? {
  if unit < worths.size { worths[unit] } else { none }
}

spec fn are_unlinked(a: Unit, b: Unit, worths: [Worth?]) -> Bool {
  known(worths, a) is some(one) and known(worths, b) is some(other) and one.base != other.base
}

// Says that a coin is worth just what its rate says. It's its own base only if it has no rate, or
// if the coins of its rate aren't linked.
spec fn obeys(unit: Unit, worth: Worth, rate: Rate?, worths: [Worth?]) -> Bool {
  opaque
  is_base = worth.base == unit and worth.count.value() == exact.whole(1)
  used = rate else return is_base
  coins = used.worth
  exact_worth(coins, worth.base, worths) == some(worth.count.value())
    or (is_base and any at in 0..coins.size { are_unlinked(coins[0].0, coins[at].0, worths) })
}

spec fn chosen(coin: Coin, position: Int?) -> Rate? {
  at = try position
  if 0 <= at < coin.rates.size { coin.rates[at] } else { none }
}

spec fn Tariff.all_known(self) -> [Worth?] { @worths.map(worth => some(worth)) }

pub fn Coinage.tariff(self, day: Date?) -> Tariff {
  // However long the chain of rates, each coin is worth exactly what its rate in force says.
  claim if succeeds {
    result.worths.size == @coins.size and every unit, coin in @coins {
      obeys(unit, result.worths[unit], chosen(coin, rate_on(coin.rates, day)), result.all_known())
    }
  }

  @tariff_by(@rates_on(day))
}

// Returns the position of each coin's rate in force.
fn Coinage.rates_on(self, day: Date?) -> List<Int?> { @coins.map(coin => rate_on(coin.rates, day)) }

fn Coinage.tariff_by(self, in_effect: [Int?]) -> Tariff {
  proved require in_effect.size == @coins.size
  claim if succeeds {
    result.worths.size == @coins.size and every unit, coin in @coins {
      obeys(unit, result.worths[unit], chosen(coin, in_effect[unit]), result.all_known())
    }
  }

  var worths = List<Worth?>.filled(@coins.size, none)
  loop {
    invariant all_obey(@coins, in_effect, worths)

    var has_grown = false
    for unit in reverse 0..@coins.size {
      if worths[unit] is not none { continue }
      spec before = worths
      worths[unit] = if in_effect[unit] is some(at) {
        worth_by_rate(unit, @rates(unit)[at], worths)
      } else {
        unlinked(unit)
      }

      proof one_more_obeys(@coins, in_effect, before, worths, unit)
      if worths[unit] is not none { has_grown = true }
    }

    stuck = worths.find_where(worth => worth is none) else break
    if not has_grown { fail Circular { unit: stuck } }
  }

  found = Tariff { worths: worths.map(worth => worth else panic("no coin is stuck")) }
  prove found.all_known() == worths
  found
}

fn unlinked(unit: Unit) -> Worth { Worth { base: unit, count: ratio.of(1) } }

// Returns none until the worth of each coin in the rate is known. A rate whose own coins aren't
// linked to each other gives no worth in any of them.
fn worth_by_rate(unit: Unit, rate: Rate, worths: [Worth?]) -> Worth? {
  claim if result is some(worth) { obeys(unit, worth, rate, worths) }

  base = (try worths[rate.worth[0].0]).base
  var total = ratio.of(0)
  for at, (other, count) in rate.worth {
    invariant exact_worth(rate.worth[..at], base, worths) == some(total.value())

    worth = try worths[other]
    if worth.base != base { return unlinked(unit) }
    total = total.add(count.mul(worth.count))
  }

  Worth { base, count: total }
}

// Returns how many of `to` make one `from`, or none if no rates link them.
pub fn Tariff.rate(self, from: Unit, to: Unit) -> Ratio? {
  claim (result is none) == (@worths[from].base != @worths[to].base)
  claim if result is some(rate) { rate.value().times(@worth(to)) == @worth(from) }

  if @worths[from].base != @worths[to].base { return none }
  @worths[from].count.div(@worths[to].count)
}

// Says that this many of `to` make one `from`, or if it's none, that no rates link them.
pub spec fn Tariff.gives(self, rate: Ratio?, from: Unit, to: Unit) -> Bool {
  if from >= @worths.size or to >= @worths.size { return false }
  is_linked = @worths[from].base == @worths[to].base
  count = rate else return not is_linked
  is_linked and count.value().times(@worth(to)) == @worth(from)
}

// Says that the list has the day's rate between two coins.
spec fn Coinage.is_among(self, rates: [Ratio?], from: Unit, to: Unit, day: Date) -> Bool {
  if @tariff(day) returns tariff {
    any rate in rates { tariff.gives(rate, from, to) }
  }
}

spec fn Coinage.are_all_of(self, rates: [Ratio?], from: Unit, to: Unit, period: Period) -> Bool {
  every day: Date {
    if period.has(day) { @is_among(rates, from, to, day) }
  }
}

// Returns each answer that `Tariff.rate` gives on some day of the period, once.
fn Coinage.rates_during(self, from: Unit, to: Unit, period: Period) -> List<Ratio?> {
  claim if succeeds { @are_all_of(result, from, to, period) }

  days = @turning_days(period)
  var found = List<Ratio?>()
  for at, day in days {
    invariant every done in days[..at] { @is_among(found, from, to, done) }

    found.push_unique(@tariff(day).rate(from, to))
  }

  prove every day: Date {
    if period.has(day) { @is_among(found, from, to, day) }
  } by {
    turn = last_turn(days, period.first, day)
    same_rates(self, turn, day)
  }

  found
}

// Returns the period's first day, and each later one of its days on which a rate begins.
fn Coinage.turning_days(self, period: Period) -> List<Date> {
  claim result.has(period.first)
  claim every coin in @coins {
    every rate in coin.rates {
      if rate.start is some(start) and period.has(start) { result.has(start) }
    }
  }

  var days: List<Date> = [period.first]
  for coin in @coins {
    for rate in coin.rates {
      if rate.start is some(start) and period.first.number < start.number <= period.last.number {
        days.push(start)
      }
    }
  }

  days
}

// Gives rates by date. It keeps the last day's tariff, since the next line usually has the same,
// and all the rates that it has found for a month or a year.
pub type Exchange {
  pub readonly coins: read Coinage,
  latest: (Date?, Tariff)? = none,
  during: Map<(Unit, Unit, Period), List<Ratio?>> = Map(),
}
  claim if @latest is some((day, tariff)) { @coins.tariff(day) == tariff }
  claim every (from, to, period), rates in @during { @coins.are_all_of(rates, from, to, period) }

pub fn Exchange.new(coins: Coinage) -> Exchange { Exchange { coins } }

// Returns none unless the same rate links the coins on every day that the date may be.
pub fn Exchange.rate(edit self, from: Unit, to: Unit, date: Period?) -> Ratio? {
  claim identical(@coins, (old self).coins)

  // A rate is never guessed: it's the one in force, whichever day is meant.
  claim every day: Date? {
    if succeeds and result is not none and may_be(date, day) and @coins.tariff(day) returns tariff {
      tariff.gives(result, from, to)
    }
  }

  // A full date, or none, gets just that day's answer.
  claim if succeeds and date?.is_one_day() != false {
    result == @coins.tariff(date?.first).rate(from, to)
  }

  if date is some(period) and not period.is_one_day() {
    [only] = @rates(from, to, date) else return none
    return only
  }

  @rate_on(from, to, date?.first)
}

// Returns each rate that the date allows, once, and none for any days on which no rate links the
// coins.
pub fn Exchange.rates(edit self, from: Unit, to: Unit, date: Period?) -> List<Ratio?> {
  claim identical(@coins, (old self).coins)
  claim if succeeds and date is some(period) { @coins.are_all_of(result, from, to, period) }

  if date is some(period) and not period.is_one_day() {
    if @during.get((from, to, period)) is some(kept) { return kept }
    found = @coins.rates_during(from, to, period)
    @during[(from, to, period)] = found
    return found
  }

  [@rate_on(from, to, date?.first)]
}

fn Exchange.rate_on(edit self, from: Unit, to: Unit, day: Date?) -> Ratio? {
  claim identical(@coins, (old self).coins)

  // Another day's rate is never used.
  claim if succeeds { result == @coins.tariff(day).rate(from, to) }

  if @latest is not some((kept, _)) or kept != day { @latest = (day, @coins.tariff(day)) }
  (_, tariff) = @latest else panic("it was just set")
  tariff.rate(from, to)
}

// Returns every rate as one number, which is how many of the smaller coin make the larger. A rate
// in several coins is taken in the first of them.
pub fn Coinage.quoted_rates(self) -> List<Ratio> {
  one = ratio.of(1)
  @coins
    .flat_map(coin => coin.rates.filter_map(rate => @in_first_coin(rate)))
    .map(count => if count.is_below(one) { one.div(count) } else { copy count })
}

// Returns how many of the second coin in each pair make the first, at every time that they're
// linked.
pub fn Coinage.rates_ever(self, pairs: Set<(Unit, Unit)>) -> List<Ratio> {
  var found = List<Ratio>()
  starts = @coins.flat_map(coin => coin.rates.map(rate => rate.start else date.earliest))
  for day in starts {
    tariff = @tariff(day) catch Circular(_) { continue }
    found.append(pairs.filter_map(((from, to)) => tariff.rate(from, to)))
  }

  found
}

// Returns none if the rate's coins can't be converted on the day that it starts.
fn Coinage.in_first_coin(self, rate: Rate) -> Ratio? {
  var total = copy rate.worth[0].1
  for (unit, count) in rate.worth[1..] {
    tariff = @tariff(rate.start) catch Circular(_) { return none }
    total = total.add(count.mul(try tariff.rate(unit, rate.worth[0].0)))
  }

  total
}
