import ./reports
import ./samples

// Złoty, grosze and denars.
fn polish() -> List<Column> {
  [540, 18, 1].map(weight => Column { unit: 0, name: "", weight: ratio.of(weight) })
}

fn ratios(numbers: [Int]) -> List<Ratio> { numbers.map(number => ratio.of(number)) }

fn explained(sums: [Int], written: [Int]) -> Text {
  explain(polish(), ratios(sums), ratios(written), ratios([48]))
    .map(found => match found {
      :carried(slips) => slips.map(slip => "{slip.used} for {slip.right}").join(" and ")
      :by_chance(slip) => "perhaps {slip.used} for {slip.right}"
      :rate_change_ignored => "no slip"
    })
    .join(", or ")
}

test explained {
  [10, 67, 0], [13, 7, 0]     => "20 for 30"
  [10, 67, 0], [16, 7, 0]     => "10 for 30"
  [10, 67, 0], [11, 19, 0]    => "48 for 30"
  [10, 67, 0], [12, 3, 0]     => "perhaps 32 for 30"
  [10, 28, 29], [11, 0, 5]    => "12 for 18"
  [10, 42, 25], [14, 4, 5]    => "10 for 30 and 10 for 18"
  [10, 40, 65], [12, 6, 5]    => "18 for 30 and 30 for 18"
  [10, -5, 0], [9, 15, 0]     => "20 for 30"
  [-10, -25, 0], [-11, -5, 0] => "20 for 30"
  [10, 5, 0], [11, 5, 0]      => ""
  [10, 25, 0], [11, 15, 0]    => ""
  [10, 67, 0], [12, 7, 0]     => "no slip"
}

type Sum = Int where 0 <= it <= 200
type Base = Int where 2 <= it <= 70

// Adds three columns from the right, on paper.
fn on_paper(sums: [Int], grosze_base: Int, denar_base: Int) -> List<Int> {
  grosze = sums[1] + sums[2] / denar_base
  [sums[0] + grosze / grosze_base, grosze % grosze_base, sums[2] % denar_base]
}

fn worth(counts: [Int]) -> Int { counts[0] * 540 + counts[1] * 18 + counts[2] }

fn base_used(slips: [Slip], column: Int, right: Int) -> Int {
  slip = slips.first_where(slip => slip.column == column) else return right
  slip.used.top.to_int() else panic("the bases here are small")
}

test "a slip in one column is always explained, and each explanation works on paper" (
  sums: [Sum; 3],
  base: Base,
  is_in_grosze: Bool,
) {
  added = [Int(sums[0]), sums[1], sums[2]]
  written = if is_in_grosze { on_paper(added, base, 18) } else { on_paper(added, 30, base) }
  if worth(written) == worth(added) { return }

  found = explain(polish(), ratios(added), ratios(written), ratios([base]))
  expect found.any(one => one is :carried([slip]) and slip.used == ratio.of(base))
  for one in found {
    :carried(slips) = one else panic("the base is a known one")
    expect on_paper(added, base_used(slips, 1, 30), base_used(slips, 2, 18)) == written
  }
}

// The rest audits whole books. In each, a page's columns or an amount's coins are a run of these.
table Coin | text: Str | base: Int {
  ducat    | "duk"     | 0
  zloty    | "zł"      | 18
  grosz    | "gr"      | 30
  denar    | "den"     | 18
}

fn header(coins: [Coin]) -> Text { coins.map(coin => Text(coin.text)).join(" ") }

fn named(coins: [Coin], counts: [Int]) -> Text {
  coins.map(coin => "{counts[Int(coin)]} {coin.text}").join(" ")
}

// Carries from the right as far as the first of the coins, at `base` for the one that's `wrong`.
fn carried(sums: [Int], coins: [Coin], wrong: Coin, base: Int) -> List<Int> {
  var counts = copy sums
  for coin in reverse coins[1..] {
    used = if coin == wrong { base } else { coin.base }
    counts[Int(coin) - 1] += counts[Int(coin)] / used
    counts[Int(coin)] %= used
  }

  counts
}

fn denars(counts: [Int]) -> Int { counts[0] * 9720 + worth(counts[1..]) }

// Where the columns are first carried.
type Place = total | brought | brought_after_bare_sums

type Figure = Int where 0 <= it <= 17

test "a wrong base is noted wherever the columns are first carried, and in whichever coins" (
  entries: [[Figure; 4]; 5],
  place: Place,
  choices: [u8; 5],
) {
  end = 2 + choices[0] % 3
  (page_start, start) = (choices[1] % end, choices[2] % (end - 1))
  (page, coins) = (Coin.all[page_start..end], Coin.all[start..end])
  entry_coins = Coin.all[max(page_start, start)..end]
  (wrong, base) = (coins[1 + choices[3] % (coins.size - 1)], [10, 12, 20, 60, 100][choices[4] % 5])

  var text = samples.polish + "page 1 in {header(page)}\n", sums = List.filled(4, 0)
  for entry in entries {
    text.add("1765-01-01 {named(entry_coins, entry.map(figure => Int(figure)))}\n")
    for coin in entry_coins { sums[Int(coin)] += entry[Int(coin)] }
  }

  written = carried(sums, coins, wrong, base)
  if place is :brought_after_bare_sums {
    if carried(sums, coins, wrong, wrong.base) == sums { return }  // There's nothing to carry.
    text.add("total {named(entry_coins, sums)}\n")
  }

  text.add(if place is :total { "total " } else { "page 2 in {header(coins)}\nbrought " })
  found = reports.on(text + named(coins, written))
  expect found.is_sound == (denars(written) == denars(sums))
  expect found.is_sound or found.text.contains("{base} {wrong.text} to the ")
}

type Count = Int where 0 <= it <= 70

// The pages share some coins. Either may have larger ones that the other lacks, or a smaller one.
test "a copy is put down to a base just if the total left something to carry in its columns" (
  drawn: [Count; 4],
  choices: [u8; 6],
) {
  end = 2 + choices[0] % 3
  start = choices[1] % (end - 1)
  (coins, from) = (Coin.all[start..end], Coin.all[choices[2] % end..max(end, choices[3] % 5)])
  (wrong, base) = (coins[1 + choices[4] % (coins.size - 1)], [10, 12, 20, 60, 100][choices[5] % 5])
  can_overflow = each(false, true)
  sums = Coin.all.map(coin => {
    count = if from.has(coin) and coins.has(coin) { drawn[Int(coin)] } else { 0 }
    if can_overflow or not coins[1..].has(coin) { count } else { count % coin.base }
  })

  written = carried(sums, coins, wrong, base)
  found = reports.on(
    samples.polish + """
      page 1 in {header(from)}
      1765-01-01 {named(from, sums)}
      total {named(from, sums)}
      page 2 in {header(coins)}
      {each("brought", "less page 1 =")} {named(coins, written)}
      """
  )
  expect found.is_sound == (denars(written) == denars(sums))
  if carried(sums, coins, wrong, wrong.base) == sums {
    expect not found.text.contains("explain")
  } else {
    expect found.is_sound or found.text.contains("{base} {wrong.text} to the ")
  }
}

// The ways to say what a ducat is worth.
type Quote = in_grosze | in_zloty | in_both | grosze_first

fn Quote.rate(self, half_grosze: Int) -> Text {
  match self {
    :in_grosze => "rate 2 duk = {half_grosze} gr"
    :in_zloty => "rate 60 duk = {half_grosze} zł"
    :in_both => "rate 2 duk = {half_grosze / 30} zł {half_grosze % 30} gr"
    :grosze_first => "rate {half_grosze} gr = 2 duk"
  }
}

type HalfGrosze = Int where 61 <= it <= 1200

test "the ducat's rate at another date is a likely base, however it's quoted" (
  quote: Quote,
  used: HalfGrosze,
  right: HalfGrosze,
  is_used_first: Bool,
) {
  (early, late) = if is_used_first { (used, right) } else { (right, used) }
  text = """
    unit duk
    unit zł
    unit gr
    rate 1 zł = 30 gr
    {quote.rate(early)}
    {quote.rate(late)} from 1766-01-01
    page 1 in duk gr
    {if is_used_first { "1767-01-01" } else { "1765-01-01" }} 0:{used + 7}
    total 2:7
    """
  found = reports.on(text)
  expect found.is_sound == (used == right)
  base = if used % 2 == 0 { "{used / 2}" } else { "{used / 2} 1/2" }
  expect found.is_sound or found.text.contains("Carrying {base} gr to the duk")
  expect not found.text.contains("may be chance")
}
