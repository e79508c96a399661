// Audits whole books that a model clerk wrote. The model works in plain Ints, from the spec's
// words, and shares nothing with the program.
import ./ledger
import ./reports { fillings, items }
import ./samples

type Count = Int where 0 <= it <= 40
type Slip = Int where -600 <= it <= 600 and it != 0

table Style | header: Str {
  full      | "zł gr den"
  short     | "zł den"
  denars    | "den"
  grosze    | "zł gr"
  zloty     | "zł"
  gold      | "duk zł"
  mixed     | "duk zł gr"
}

// A weight is in denars. The ducat falls from 18 zł to 16 3/4 zł on the later of two days.
table weight_of(coin: Str, is_late: Bool) -> Int {
  "duk" | false => 9720
  "duk" | true  => 9045
  "zł"  | _     => 540
  "gr"  | _     => 18
  _     | _     => 1
}

fn day(is_late: Bool) -> Str {
  if is_late { "1766-02-10" } else { "1766-02-09" }
}

fn Style.coins(self) -> List<Text> { @header.words().map(coin => Text(coin)) }

type Entry = ducats(Count, is_late: Bool) | coins(Count, Count, Count) | payment(Count)
type Entries = List<Entry> where 1 <= it.size <= 3

// `is_late` gives the day on which the page begins. An entry of ducats sets the day anew. If
// there's an `other_style`, the total is written in those coins and not in the page's.
data Leaf {
  style: Style,
  entries: Entries,
  has_total: Bool,
  shows_brought: Bool,
  is_late: Bool,
  other_style: Style?,
}

fn Leaf.total_style(self) -> Style { @other_style else @style }

type Leaves = List<Leaf> where 1 <= it.size <= 4

type Role = entry | opening | brought | total

// A figure is `value` whole coins and a fraction that's worth `odd` denars. `below` is the weight
// of the larger column that keeps it down, if there is one.
data Cell {
  value: Int,
  odd: Int = 0,
  weight: Int,
  name: Text,
  below: Int? = none,
  mark: Text? = none,
}

data Row { page: Int, role: Role, is_late: Bool, cells: List<Cell>, fault: Fault? = none }

fn Row.is_balance(self) -> Bool { @role is :brought | :total }
fn Row.worth(self) -> Int { @cells.sum(cell => cell.value * cell.weight + cell.odd) }

fn worth_on(cells: [Cell], is_late: Bool) -> Int {
  cells.sum(cell => cell.value * weight_of(cell.name, is_late) + cell.odd)
}

// Writes the digits, and after them the cell's fraction if it has one.
fn Cell.with_fraction(self, digits: Str) -> Text {
  if @odd == 0 { return digits }
  common = @odd.gcd(@weight)
  "{digits} {@odd / common}/{@weight / common}"
}

fn Cell.figure(self) -> Text { Text(@with_fraction("{@value}").trim_prefix("0 ")) }

fn in_columns(denars: Int, style: Style, is_late: Bool) -> List<Cell> {
  var cells = List<Cell>(), left = denars
  for name in style.coins() {
    weight = weight_of(name, is_late)
    cells.push(Cell { value: left / weight, weight, name, below: cells.last()?.weight })
    left %= weight
  }

  cells[cells.size - 1].odd = left
  cells
}

// Only the page's own columns keep each other down.
fn total_cells(denars: Int, leaf: Leaf, is_late: Bool) -> List<Cell> {
  var cells = in_columns(denars, leaf.total_style(), is_late), below: Int? = none
  for edit cell in cells {
    cell.below = if leaf.style.coins().has(cell.name) {
      replace(edit below, cell.weight)
    } else {
      none
    }
  }

  cells
}

fn entry_cells(entry: Entry, style: Style, is_late: Bool) -> List<Cell> {
  match entry {
    :ducats(value, _) => [Cell { value, weight: weight_of("duk", is_late), name: "duk" }]
    :coins(zloty, grosze, denars) => in_columns(zloty * 540 + grosze * 18 + denars, style, is_late)
    :payment(value) => [Cell { value, weight: -18, name: "gr" }]
  }
}

// A balance that's written wrong by `slip` denars, or grosze if it `is_large`. If it isn't carried,
// the clerk goes on from the right sum.
data Fault { slip: Slip, is_large: Bool = false, is_carried: Bool = true }

fn Fault.denars(self) -> Int {
  @slip * if @is_large { 18 } else { 1 }
}

fn one_fault(balance: Size, fault: Fault?) -> List<Fault?> {
  List<Fault?>.filled(balance, none) + [fault]
}

// Writes the book. `faults` has an item for each of its first balances.
fn keep_book(leaves: Leaves, faults: [Fault?] = []) -> List<Row> {
  // It opens with whole coins, so that some books have no fraction.
  var opening = in_columns(120_000, leaves[0].style, leaves[0].is_late)
  opening[opening.size - 1].odd = 0
  var rows: List<Row> = [
    Row { page: 0, role: :opening, is_late: leaves[0].is_late, cells: opening },
  ]
  var sum = rows[0].worth(), balances = 0
  for page, leaf in leaves {
    if rows.last() is some(total) and total.role is :total {
      sum = worth_on(in_columns(sum, leaves[total.page].total_style(), total.is_late), leaf.is_late)
    }

    var is_late = leaf.is_late
    for at in -1..=leaf.entries.size {
      is_balance_written = if at < 0 { page > 0 and leaf.shows_brought } else { leaf.has_total }
      if leaf.entries.get(at) is some(entry) {
        if entry is :ducats(_, is_dated_late) { is_late = is_dated_late }
        rows.push(Row {
          page,
          role: :entry,
          is_late,
          cells: entry_cells(entry, leaf.style, is_late),
        })

        sum += rows[rows.size - 1].worth()
      } else if is_balance_written {
        fault = if balances < faults.size { faults[balances] } else { none }
        written = sum + (fault?.denars() else 0)
        role: Role = if at < 0 { :brought } else { :total }
        rows.push(Row {
          page,
          role,
          is_late,
          cells: if at < 0 {
            in_columns(written, leaf.style, is_late)
          } else {
            total_cells(written, leaf, is_late)
          },
          fault,
        })

        if fault?.is_carried == true { sum = written }
        balances += 1
      }
    }
  }

  rows
}

// Returns the transcription, and the line that each row is on.
fn transcribe(leaves: Leaves, rows: [Row]) -> (Text, List<Int>) {
  var text = Text(samples.polish), lines = List<Int>()
  for at, row in rows {
    if at == 0 or row.page != rows[at - 1].page {
      text.add("page {row.page} in {leaves[row.page].style.header}\n")
      if row.role is :entry { text.add("{day(leaves[row.page].is_late)} brought\n") }
    }

    figures = row.cells.map(cell => "{cell.mark else cell.figure()} {cell.name}")
    prefix = match row.role {
      :entry => if row.cells[0].weight < 0 { "-" } else { "" }
      :opening | :brought => "brought "
      :total => "total "
    }

    text.add("{day(row.is_late)} {prefix}{figures.join(" ")}\n")
    lines.push(text.count("\n"))
  }

  (text, lines)
}

// Returns what the figures before a row make, starting from the last balance as it's written.
fn made_before(leaves: Leaves, rows: [Row], end: Int) -> Int {
  var sum = 0
  for row in rows[..end] {
    sum = match row.role {
      :entry => sum + row.worth()
      :opening | :brought => row.worth()
      :total => worth_on(row.cells, leaves[row.page + 1].is_late)
    }
  }

  sum
}

fn is_wrong(leaves: Leaves, rows: [Row], at: Int) -> Bool {
  rows[at].is_balance() and rows[at].worth() != made_before(leaves, rows, at)
}

fn adds_up(leaves: Leaves, rows: [Row]) -> Bool {
  every at in 0..rows.size { not is_wrong(leaves, rows, at) }
}

test "one slip is reported once, where it began, whether or not it's carried on" (
  leaves: Leaves,
  choice: u8,
  fault: Fault,
) {
  expect reports.on(transcribe(leaves, keep_book(leaves)).0).is_sound

  balance_count = keep_book(leaves).count(row => row.is_balance())
  if balance_count == 0 { return }
  rows = keep_book(leaves, one_fault(choice % balance_count, fault))
  (text, lines) = transcribe(leaves, rows)
  var at = 0
  while adds_up(leaves, rows[..at + 1]) { at += 1 }
  found = reports.on(text)
  expect not found.is_sound and found.text.ends_with("\n1 discrepancy.\n")
  expect found.text.contains("Discrepancies\n  Line {lines[at]}, page {rows[at].page}: ")
  expect found.text.contains(if fault.slip > 0 { " too high." } else { " too low." })
}

fn spell(cells: [Cell]) -> Text { cells.map(cell => "{cell.figure()} {cell.name}").join(" ") }

// Returns the heading that each of the clerk's faults should get.
fn headings(leaves: Leaves, rows: [Row]) -> List<Text> {
  lines = transcribe(leaves, rows).1
  var found = List<Text>()
  for at, row in rows {
    fault = row.fault else continue
    subject = if row.role is :total { "the total" } else { "the sum brought forward" }
    size = in_columns(fault.denars().abs(), leaves[row.page].style, row.is_late)
      .filter(cell => cell.figure() != "0")
    direction = if fault.slip > 0 { "high" } else { "low" }
    found.push("Line {lines[at]}, page {row.page}: {subject} is {spell(size)} too {direction}.")
  }

  found
}

fn closing_balance(leaves: Leaves, rows: [Row]) -> Text {
  last = rows[rows.size - 1]
  denars = if last.role is :total { last.worth() } else { made_before(leaves, rows, rows.size) }
  spell(in_columns(denars, leaves[last.page].style, last.is_late))
}

// A corrected balance is the one that the clerk gets by keeping the book again with no faults.
fn corrections(leaves: Leaves, rows: [Row]) -> List<Text> {
  (written, right) = (closing_balance(leaves, rows), closing_balance(leaves, keep_book(leaves)))
  if written == right { return [] }
  ["Page {leaves.size - 1} closes at {written}, which without the errors is {right}."]
}

// Says that one figure of a total could be changed to take its slip away, and the next one with it.
fn one_figure_mends(leaves: Leaves, total: Row, slip: Int, next_slip: Int) -> Bool {
  total.role is :total and total.cells.any(cell => {
    brought_weight = weight_of(cell.name, leaves[total.page + 1].is_late)
    cell.value * cell.weight + cell.odd >= slip
      and slip * brought_weight + next_slip * cell.weight == 0
  })
}

// Leaves out the faults that no reader could tell from others. One that follows a stray balance
// hides that the clerk went on from the right sum, and one that undoes the last makes that look
// stray.
fn distinct_faults(leaves: Leaves, drawn: [Fault?]) -> List<Fault?> {
  var faults = copy drawn
  for at in 1..keep_book(leaves).count(row => row.is_balance()) {
    previous = faults[at - 1] else continue
    written = keep_book(leaves, faults).filter(row => row.is_balance())
    without_either = keep_book(leaves, faults[..at - 1]).filter(row => row.is_balance())
    is_undone = written[at].cells == without_either[at].cells
      or one_figure_mends(leaves, written[at - 1], previous.denars(), faults[at]?.denars() else 0)
    if not previous.is_carried or is_undone { faults[at] = none }
  }

  faults
}

test "each of several slips is reported once, and the closing balance is corrected for them all" (
  leaves: Leaves,
  faults: [Fault?; 7],
) {
  rows = keep_book(leaves, distinct_faults(leaves, faults))
  found = reports.on(transcribe(leaves, rows).0)
  expect items(found.text, "Discrepancies") == headings(leaves, rows)
  expect items(found.text, "Corrected balances") == corrections(leaves, rows)
}

// Returns the sum of each of a page's columns, with any amount in other coins set out in them
// first.
fn column_sums(rows: [Row], style: Style, is_late: Bool) -> List<Cell> {
  var sums = in_columns(0, style, is_late)
  for row in rows {
    is_in_columns = row.cells.all(cell => style.coins().has(cell.name))
    cells = if is_in_columns { row.cells } else { in_columns(row.worth().abs(), style, is_late) }
    for cell in cells {
      edit sum = sums.first_where(column => column.name == cell.name) else panic("it's a column")
      sum.value += cell.value * row.worth().sign()
      sum.odd += cell.odd * row.worth().sign()
    }
  }

  sums
}

// Carries as a clerk would who thinks that `base` of one column make a coin of the next.
fn carry_at(sums: [Cell], column: Int, base: Int) -> List<Cell> {
  var believed = copy sums
  for edit cell in believed[..column] {
    cell.weight = cell.weight * base * sums[column].weight / sums[column - 1].weight
  }

  var total = copy sums, left = believed.sum(cell => cell.value * cell.weight + cell.odd)
  for at, cell in believed {
    total[at].value = left / cell.weight
    left %= cell.weight
  }

  total[total.size - 1].odd = left
  total
}

test "a total that's carried at a wrong base is reported with that base" (
  others: Leaves,
  choice: u8,
  base_choice: u8,
) {
  var leaves = copy others
  page = leaves.size - 1
  leaves[page] = Leaf { ..leaves[page], has_total: true, shows_brought: true, other_style: none }
  (style, base) = (leaves[page].style, [10, 12, 20, 60, 100][base_choice % 5])
  coins = style.coins()
  if coins.size == 1 { return }
  column = 1 + choice % (coins.size - 1)

  var rows = keep_book(leaves)
  last = rows.size - 1
  sums = column_sums(rows[..last].filter(row => row.page == page), style, rows[last].is_late)
  rows[last].cells = carry_at(sums, column, base)
  found = reports.on(transcribe(leaves, rows).0)
  expect found.is_sound == adds_up(leaves, rows)
  if found.is_sound { return }
  expect items(found.text, "Discrepancies").size == 1
  if worth_on(sums, rows[last].is_late) == rows[last].worth() {
    expect found.text.contains("ignoring a change of rate would explain it")
  } else {
    expect found.text.contains("Carrying {base} {coins[column]} to the {coins[column - 1]} (not ")
  }
}

// Unless it hides the whole figure, it hides one digit, which is counted from the right.
data Blot { row: u8, cell: u8, is_whole: Bool, digit: u8 = 0 }

// Returns the digits as they're transcribed. A lone one is written after a 0, so that it can be
// lost.
fn Cell.digits(self) -> Text {
  if @mark is some(mark) and mark != "?" { mark.cut(' ').0 } else { @value.zero_pad(2) }
}

fn Cell.lose_digit(edit self, choice: u8) {
  digits = @digits()
  at = digits.size - 1 - choice % "{@value}".size
  @mark = @with_fraction("{digits[..at]}?{digits[at + 1..]}")
}

// Returns the fewest denars that the book's coins and its readable fractions can make.
fn finest(leaves: Leaves, rows: [Row]) -> Int {
  var denars = 0
  for at, row in rows {
    if rows.get(at + 1)?.page != row.page {
      for coin in leaves[row.page].style.coins() {
        denars = denars.gcd(weight_of(coin, row.is_late))
      }
    }

    for cell in row.cells {
      denars = denars.gcd(cell.weight)
      if cell.mark != "?" { denars = denars.gcd(cell.odd) }
      if row.role is :total and leaves.get(row.page + 1) is some(next) {
        denars = denars.gcd(weight_of(cell.name, next.is_late))
      }
    }
  }

  denars
}

// Returns how many denars apart the readings of a lone ? are.
fn step_of(leaves: Leaves, rows: [Row], row: Int, at: Int) -> Int {
  cell = rows[row].cells[at]
  if cell.name == leaves[rows[row].page].style.coins().last() {
    finest(leaves, rows)
  } else {
    cell.weight.abs()
  }
}

// Marks some figures as unreadable, wholly or in some digits, and returns where, in order. A
// fraction stays readable unless the rest of the book can make it.
fn stain(leaves: Leaves, edit rows: List<Row>, blots: [Blot]) -> List<(Int, Int)> {
  var places = List<(Int, Int)>()
  for blot in blots {
    row = blot.row % rows.size
    at = blot.cell % rows[row].cells.size
    edit cell = rows[row].cells[at]
    if blot.is_whole { cell.mark = "?" } else { cell.lose_digit(blot.digit) }
    places.push_unique((row, at))
  }

  for (row, at) in places {
    if rows[row].cells[at].mark != "?" { continue }
    step = step_of(leaves, rows, row, at)
    edit cell = rows[row].cells[at]
    if cell.odd % step != 0 { cell.mark = cell.with_fraction("?") }
  }

  places.sorted()
}

test "a sound book stays sound however it's stained, and is filled only with what was there" (
  leaves: Leaves,
  blots: List<Blot>,
) {
  set_time_limit(120s)
  var rows = keep_book(leaves)
  places = stain(leaves, edit rows, blots)
  found = reports.on(transcribe(leaves, rows).0)
  filled = fillings(found.text)
  expect found.is_sound and filled.size == places.size
  for at, (row, cell) in places {
    expect filled[at] is none or filled[at] == rows[row].cells[cell].figure()
  }
}

test "a slip is never reported twice, however the book is stained" (
  leaves: Leaves,
  faulty: u8,
  fault: Fault,
  blots: [Blot; 4],
) {
  var rows = keep_book(leaves, one_fault(faulty % 4, fault))
  _ = stain(leaves, edit rows, blots)
  expect items(reports.on(transcribe(leaves, rows).0).text, "Discrepancies").size <= 1
}

test "blots on later pages change neither a slip nor the corrected balance" (
  leaves: Leaves,
  fault: Fault,
  blots: [Blot; 2],
) {
  clean = keep_book(leaves, [fault])

  // A slip could pass into a blot in the sums on either side of it, so those stay clean.
  balances = List.filled_by(clean.size, at => at).filter(at => clean[at].is_balance())
  start = (balances.get(1) else return) + 1
  if start == clean.size { return }
  var rows = copy clean
  _ = stain(leaves, edit rows, blots.map(blot => Blot {
    ..blot,
    row: u8(start + blot.row % (clean.size - start)),
  }))

  found = reports.on(transcribe(leaves, rows).0)
  corrected = items(found.text, "Corrected balances")
  expect items(found.text, "Discrepancies") == headings(leaves, clean)
  if not (corrected.is_empty() and fillings(found.text).has(none)) {
    expect corrected == corrections(leaves, clean)
  }
}

// Returns the weight that keeps a figure down. Złoty that may be a copy of a total's are kept below
// the ducat as it was there, before its fall.
fn limit_of(leaves: Leaves, rows: [Row], row: Int, at: Int) -> Int? {
  cell = rows[row].cells[at]
  if rows[row].role is not :brought or cell.below != weight_of("duk", true) { return cell.below }
  total = rows[row - 1]
  if total.role is not :total { return cell.below }
  copied = total.cells.first_where(other => other.name == "zł") else return cell.below
  has_ducats = total.cells[0].name == "duk" or leaves[total.page].style.coins().has("duk")
  earlier = weight_of("duk", total.is_late)
  is_between = weight_of("duk", true) <= copied.value * copied.weight + copied.odd < earlier
  if has_ducats and (is_between or copied.mark is not none) { earlier } else { cell.below }
}

// Lists all that a marked figure could be worth, in denars. A lone ? needs a base.
fn candidates(leaves: Leaves, rows: [Row], row: Int, at: Int) -> List<Int> {
  cell = rows[row].cells[at]
  (coin, limit) = (cell.weight.abs(), limit_of(leaves, rows, row, at))
  if cell.mark is some(mark) and mark.cut(' ').0 == "?" {
    base = limit else panic("there's no end to its readings")
    (odd, step) = if mark == "?" { (0, step_of(leaves, rows, row, at)) } else { (cell.odd, coin) }
    return List.filled_by((base - odd).ceil_div(step), n => odd + n * step)
  }

  var values: List<Int> = [0]
  for place, digit in cell.digits().bytes {
    choices = List
      .filled_by(10, n => n)
      .filter(n => if digit == '?' { n > 0 or place > 0 } else { n == digit - '0' })
    values = values.flat_map(value => choices.map(n => value * 10 + n))
  }

  values
    .map(value => value * coin + cell.odd)
    .filter(denars => limit is not some(base) or denars < base)
}

// Lists each way to read the figures at `places` with which the rows before `end` add up.
fn readings(
  leaves: Leaves,
  edit rows: List<Row>,
  places: [(Int, Int)],
  end: Int,
) -> List<List<Text>> {
  var found = List<List<Text>>()
  (row, at) = places.first() else {
    if adds_up(leaves, rows[..end]) { found.push([]) }
    return found
  }

  original = copy rows[row].cells[at]
  for denars in candidates(leaves, rows, row, at) {
    rows[row].cells[at].value = denars / original.weight.abs()
    rows[row].cells[at].odd = denars % original.weight.abs()
    for rest in readings(leaves, edit rows, places[1..], end) {
      found.push([rows[row].cells[at].figure()] + rest)
    }
  }

  rows[row].cells[at] = original
  found
}

// The first discrepancy has to be on the first line that no reading gets past.
fn expect_first_misfit(leaves: Leaves, take rows: List<Row>, places: [(Int, Int)], text: Str) {
  heading = items(text, "Discrepancies")[0]
  at = transcribe(leaves, rows).1.find_where(line => heading.starts_with("Line {line},"))
    else panic("it's on a row")
  expect not readings(leaves, edit rows, places, at).is_empty()
  expect readings(leaves, edit rows, places, at + 1).is_empty()
}

fn compare_with_every_reading(leaves: Leaves, edit rows: List<Row>, blots: [Blot]) {
  places = stain(leaves, edit rows, blots)
  found = reports.on(transcribe(leaves, rows).0)
  fitting = readings(leaves, edit rows, places, rows.size)
  expect found.is_sound == not fitting.is_empty()
  if fitting.is_empty() {
    expect_first_misfit(leaves, rows, places, found.text)
    return
  }

  filled = fillings(found.text)
  for at, value in fitting[0] {
    is_unique = fitting.all(one => one[at] == value)
    is_in_a_sum = rows[places[at].0..].any(row => row.is_balance())
    expect filled[at] == if is_unique and is_in_a_sum { some(value) } else { none }
    if is_in_a_sum and not is_unique {
      (one, another) =
        reports.rivals(reports.said_of_figures(found.text)[at]) else panic("two values are given")
      expect one != another
        and fitting.any(reading => reading[at] == one)
        and fitting.any(reading => reading[at] == another)
    }
  }
}

test "with a few digits lost, the audit agrees with trying every reading" (
  leaves: Leaves,
  blots: [Blot; 3],
  fault: Fault?,
  faulty: u8,
) {
  var rows = keep_book(leaves, one_fault(faulty % 4, fault))
  compare_with_every_reading(leaves, edit rows, blots.map(blot => Blot { ..blot, is_whole: false }))
}

test "with a few digits of one figure lost, the audit agrees with trying every reading" (
  leaves: Leaves,
  blot: Blot,
  digits: [u8; 3],
  fault: Fault?,
  faulty: u8,
) {
  var rows = keep_book(leaves, one_fault(faulty % 4, fault))
  compare_with_every_reading(leaves, edit rows, digits.map(digit => Blot {
    ..blot,
    is_whole: false,
    digit,
  }))
}

test "with a digit and a whole figure lost, the audit agrees with trying every reading" (
  leaves: Leaves,
  digit: Blot,
  choice: u8,
  fault: Fault?,
  faulty: u8,
) {
  var rows = keep_book(leaves, one_fault(faulty % 4, fault)), wholes = List<Blot>()
  for at, row in rows {
    for cell in 1..row.cells.size {
      if row.cells[cell].below is none { continue }
      wholes.push(Blot { row: u8(at), cell: u8(cell), is_whole: true })
    }
  }

  if wholes.is_empty() { return }
  blots = [Blot { ..digit, is_whole: false }, wholes[choice % wholes.size]]
  compare_with_every_reading(leaves, edit rows, blots)
}

// If a blot could hide too few fractions this would be a discrepancy, and if too many, left open.
test "two blots are filled when both have to be the most that the account can make" (
  others: Leaves,
  choice: u8,
) {
  var leaves = copy others
  page = choice % leaves.size
  leaf = Leaf {
    ..leaves[page],
    style: :grosze,
    other_style: none,
    entries: [:payment(0)],
    has_total: true,
    shows_brought: true,
  }

  leaves[page] = leaf
  most = Entry.coins(0, 29, 18 - finest(leaves, keep_book(leaves)))
  leaves[page] = Leaf { ..leaf, entries: [most, most] }

  var rows = keep_book(leaves), hidden = List<Text?>()
  for edit row in rows {
    if row.page != page or row.role is not :entry { continue }
    row.cells[1].mark = "?"
    hidden.push(row.cells[1].figure())
  }

  found = reports.on(transcribe(leaves, rows).0)
  expect found.is_sound and fillings(found.text) == hidden
}

test "a stray word on any line stops the audit there" (
  leaves: Leaves,
  choice: u8,
  place: u8,
  word: u8,
) {
  (text, numbers) = transcribe(leaves, keep_book(leaves))
  number = numbers[choice % numbers.size]
  var lines = text.lines().map(line => line.words().map(one => Text(one)))
  edit words = lines[number - 1]
  words.insert(place % (words.size + 1), ["rye", "7,5", "1766-02", "talar", "="][word % 5])
  expect reports.on(lines.map(line => line.join(" ")).join("\n")) fails ledger.BadLine {
    number: found,
    ..,
  } and found == number
}

// These are all the characters that Unicode says must end a line.
const line_breaks: List<Text> = [
  "\n",
  "\r",
  "\r\n",
  "\u{b}",
  "\u{c}",
  "\u{85}",
  "\u{2028}",
  "\u{2029}",
]

test "however a line ends, the next is either audited or refused" (
  leaves: Leaves,
  choice: u8,
  ending: u8,
  remark: u8,
) {
  text = transcribe(leaves, keep_book(leaves)).0
  lines = text.lines()
  number = 1 + choice % lines.size
  odd_line = lines[number - 1] + ["", " # faint", " | rye"][remark % 3]
  (before, after) =
    (lines[..number - 1].map(line => line + "\n").join(""), lines[number..].join("\n"))
  if lines[number - 1].is_empty() { return }
  found = reports.on(before + odd_line + line_breaks[ending % line_breaks.size] + after) catch e {
    expect e.number == number and line_breaks[ending % line_breaks.size] is not "\n" | "\r\n"
    return
  }

  expect found == reports.on(text)
}

// This once ran out of steps, since the ducats that had to be odd were guessed last.
const odd_ducats = """
  page 0 in zł gr den
  brought 2?:6:12
  total 2?:6:12
  page 1
  brought 2?:6:12
  ?:0?:0
  1766-02-10 1? duk
  total 208:2?:3
  page 2
  brought 208:2?:3
  -? gr
  page 3
  brought
  -? gr
  0:0?:0
  total 20?:20:3
  """

// So did this, by trying ever more denars on line 14 after a wrong guess at the odd ones.
const endless_denars = """
  page 0 in zł gr den
  brought 22:6:1?
  ?:9:1?
  page 1 in den
  brought ?
  -? gr
  608?
  page 2 in zł gr den
  brought 34:?:7
  1766-02-09 4 duk
  1766-02-09 1? duk
  total 412:23:0?
  page 3 in den
  brought ?
  1766-02-10 0? duk
  total ?
  """

test "a badly stained book is still checked" {
  found = reports.on(samples.polish + each(odd_ducats, endless_denars))
  expect found.is_sound and not found.text.contains("too many")
}
