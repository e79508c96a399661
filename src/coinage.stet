// The coins, and what each is worth on a given date.
import unicode
import ./date { Date }
import ./ratio { Ratio }

// A coin's position in the order in which the coins were declared.
pub type Unit = Size

// Says that from `start` on, one coin is worth the sum of `worth`, whose counts are positive. With
// no start, it holds from the beginning.
pub data Rate { start: Date?, worth: List<(Unit, Ratio)> }

type Coin { name: Text, rates: List<Rate> = [] }

pub type Coinage { coins: List<Coin> = [], units_by_name: Map<Text, Unit> = Map() }

pub fn Coinage.new() -> Coinage { Coinage {} }

// Adds a coin, which is shown under its first name. If a name is taken, fails with that name.
pub fn Coinage.declare(edit self, names: [Str]) {
  require not names.is_empty()

  for name in names {
    if @find(name) is some(unit) and unit != @coins.size { fail NameTaken { name } }
    @units_by_name[unicode.name_key(name)] = @coins.size
  }

  @coins.push(Coin { name: names[0] })
}

pub data NameTaken { name: Text }

pub fn Coinage.find(self, name: Str) -> Unit? {
  @units_by_name.get(name) else @units_by_name.get(unicode.name_key(name))
}

pub fn Coinage.name(self, unit: Unit) -> Str { @coins[unit].name }
pub fn Coinage.rates(self, unit: Unit) -> [Rate] { @coins[unit].rates }

// Returns false if the coin already has a rate with the same start.
pub fn Coinage.add_rate(edit self, unit: Unit, take rate: Rate) -> Bool {
  if @rates(unit).any(other => other.start == rate.start) { return false }
  @coins[unit].rates.push(rate)
  true
}

spec fn has_begun(rate: Rate, day: Date) -> Bool {
  rate.start is not some(start) or start.number <= day.number
}

spec fn begins_after(rate: Rate, other: Rate) -> Bool {
  rate.start is some(start) and (other.start is not some(earlier) or earlier.number < start.number)
}

// Returns the position of the rate that's in force on a day. The rates may be in any order.
fn in_force(rates: [Rate], day: Date) -> Int? {
  claim (result is none) == every rate in rates { not has_begun(rate, day) }
  claim if result is some(at) {
    0 <= at < rates.size
      and has_begun(rates[at], day)
      and every rate in rates { not (has_begun(rate, day) and begins_after(rate, rates[at])) }
  }

  var latest: Int? = none
  for at, rate in rates {
    if rate.start is some(start) and day.number < start.number { continue }
    if latest is some(best) and not is_newer(rate, rates[best]) { continue }
    latest = at
  }

  latest
}

fn is_newer(rate: Rate, other: Rate) -> Bool {
  start = rate.start else return false
  earlier = other.start else return true
  earlier.number < start.number
}

// With no date to go by, a rate is only certain if it never changes.
fn rate_on(rates: [Rate], day: Date?) -> Int? {
  claim if day is some(known) { result == in_force(rates, known) }
  claim if day is none and result is not none {
    every rate in rates { rate.start is none }
  }

  if day is some(known) { return in_force(rates, known) }
  if rates.size == 1 and rates[0].start is none { 0 } else { none }
}

// What a coin is worth in `base`, a coin that has no rate of its own.
data Worth { base: Unit, count: Ratio }

// What every coin is worth on one day.
pub type Tariff { worths: List<Worth> }

// The rates that lead from this coin go round in a circle.
pub data Circular { unit: Unit }

pub fn Coinage.tariff(self, day: Date?) -> Tariff {
  in_effect = @coins.map(coin => rate_on(coin.rates, day))
  var worths = List<Worth?>.filled(@coins.size, none)
  loop {
    var has_grown = false
    for unit in reverse 0..@coins.size {
      if worths[unit] is not none { continue }
      worths[unit] = if in_effect[unit] is some(at) {
        worth_by_rate(unit, @rates(unit)[at], worths)
      } else {
        unlinked(unit)
      }

      if worths[unit] is not none { has_grown = true }
    }

    stuck = worths.find_where(worth => worth is none) else break
    if not has_grown { fail Circular { unit: stuck } }
  }

  Tariff { worths: worths.filter_map(worth => worth) }
}

fn unlinked(unit: Unit) -> Worth { Worth { base: unit, count: ratio.of(1) } }

// Returns none until the worth of each coin in the rate is known. A rate whose own coins aren't
// linked to each other gives no worth in any of them.
fn worth_by_rate(unit: Unit, rate: Rate, worths: [Worth?]) -> Worth? {
  base = (try worths[rate.worth[0].0]).base
  var total = ratio.of(0)
  for (other, count) in rate.worth {
    worth = try worths[other]
    if worth.base != base { return unlinked(unit) }
    total = total.add(count.mul(worth.count))
  }

  Worth { base, count: total }
}

// Returns how many of `to` make one `from`, or none if no rates link them.
pub fn Tariff.rate(self, from: Unit, to: Unit) -> Ratio? {
  if @worths[from].base != @worths[to].base { return none }
  @worths[from].count.div(@worths[to].count)
}

// Returns every rate as one number, in the first coin that it's quoted in.
pub fn Coinage.quoted_rates(self) -> List<Ratio> {
  @coins.flat_map(coin => coin.rates.filter_map(rate => @in_first_coin(rate)))
}

// Returns none if the rate's coins can't be converted on the day that it starts.
fn Coinage.in_first_coin(self, rate: Rate) -> Ratio? {
  var total = copy rate.worth[0].1
  for (unit, count) in rate.worth[1..] {
    tariff = @tariff(rate.start) catch Circular(_) { return none }
    total = total.add(count.mul(try tariff.rate(unit, rate.worth[0].0)))
  }

  total
}
