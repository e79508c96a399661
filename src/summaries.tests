// Audits books of summaries that a model clerk wrote. As in books.tests, the model works in plain
// Ints, from the rules in README.md and NOTES.md, and shares nothing with the program.
import ./audit { Allowance }
import ./ledger
import ./report
import ./reports { fillings, section }
import ./samples

table Style | header: Str {
  grosze    | "zł gr"
  small     | "gr"
  zloty     | "zł"
  gold      | "duk zł"
  mixed     | "duk zł gr"
}

// A weight is in half grosze. The ducat falls from 18 zł to 16 3/4 zł on the later of two days.
table weight_of(coin: Str, is_late: Bool) -> Int {
  "duk" | false => 1080
  "duk" | true  => 1005
  "zł"  | _     => 60
  _     | _     => 2
}

type Grosze = Int where -500 <= it <= 1500

// How a page takes another's sum. `choice` picks one of those that nothing has taken yet.
data Taking { choice: u8, is_less: Bool, has_copy: Bool, is_late: Bool }

type Item = entry(Grosze) | gather(Taking) | running_total
type Items = List<Item> where it.size <= 3

// Each page has an `entry`, before its other items. If it has a `rest`, it gathers all that's left.
data Sheet {
  style: Style,
  is_late: Bool,
  brought: Taking?,
  entry: Grosze,
  items: Items,
  rest: Taking?,
  has_total: Bool,
}

type Sheets = List<Sheet> where 2 <= it.size <= 6

// A figure is `value` whole coins and a fraction that's worth `odd` half grosze.
data Cell { name: Text, value: Int, odd: Int = 0, mark: Text? = none }
data Written { sign: Int, cells: List<Cell> }

fn Written.worth(self, is_late: Bool) -> Int {
  @sign * @cells.sum(cell => cell.value * weight_of(cell.name, is_late) + cell.odd)
}

fn set_out(sum: Int, style: Style, is_late: Bool) -> Written {
  var cells = List<Cell>(), left = sum.abs()
  for name in style.header.words() {
    cells.push(Cell { name, value: left / weight_of(name, is_late) })
    left %= weight_of(name, is_late)
  }

  cells[cells.size - 1].odd = left
  Written { sign: if sum < 0 { -1 } else { 1 }, cells }
}

fn Cell.with_fraction(self, digits: Str) -> Text {
  if @odd == 0 { return digits }
  weight = weight_of(@name, is_late: true)
  "{digits} {@odd / @odd.gcd(weight)}/{weight / @odd.gcd(weight)}"
}

fn Cell.figure(self) -> Text { Text(@with_fraction("{@value}").trim_prefix("0 ")) }

fn Written.spell(self) -> Text {
  (if @sign < 0 { "-" } else { "" })
    + @cells.map(cell => "{cell.mark else cell.figure()} {cell.name}").join(" ")
}

type Role = entry | brought | plus | less | total

// A balance is written too high by `slip`. If it `is_stray`, the clerk goes on from the right sum.
data Row {
  page: Size,
  role: Role,
  is_late: Bool,
  source: Size? = none,
  written: Written? = none,
  slip: Int = 0,
  is_stray: Bool = false,
}

fn Row.is_balance(self) -> Bool { @role is not :entry and @written is not none }

fn Row.sign(self) -> Int {
  if @role is :less { -1 } else { 1 }
}

fn taking_row(page: Size, source: Size, how: Taking) -> Row {
  Row {
    page,
    role: if how.is_less { :less } else { :plus },
    is_late: how.is_late,
    source,
    written: if how.has_copy { Written { sign: 1, cells: [] } } else { none },
  }
}

// Lays out the lines. Their balances have no figures yet.
fn lay_out(sheets: Sheets) -> List<Row> {
  var rows = List<Row>(), free = List<Size>()
  for page, sheet in sheets {
    base = Row {
      page,
      role: :total,
      is_late: sheet.is_late,
      written: Written { sign: 1, cells: [] },
    }

    if sheet.brought is some(how) and free.pop() is some(source) {
      rows.push(Row { ..taking_row(page, source, how), role: :brought })
    }

    for item in List.filled(1, Item.entry(sheet.entry)) + sheet.items {
      match item {
        :entry(grosze) => rows.push(Row {
          ..base,
          role: :entry,
          written: set_out(2 * grosze, sheet.style, sheet.is_late),
        })
        :gather(how) if not free.is_empty() =>
          rows.push(taking_row(page, free.remove(how.choice % free.size), how))
        else => rows.push(base)
      }
    }

    if sheet.rest is some(how) {
      while free.pop() is some(source) {
        rows.push(taking_row(page, source, Taking {
          ..how,
          is_less: (how.choice >> source) & 1 == 1,
        }))
      }
    }

    if sheet.has_total { rows.push(base) }
    free.push(page)
  }

  rows
}

// What a page hands on: its total's coins if it ends with one, and otherwise its worth.
data Closing { sum: Int = 0, total: Written? = none }

// Goes down the book. `balance` is given each balance's row and the sum that it should show, and
// returns the amount to go on from.
fn add_up(rows: [Row], balance: fn(Size, Int) -> Written) -> List<Closing> {
  var pages = List.filled(rows[rows.size - 1].page + 1, Closing {})
  for at, row in rows {
    sum = pages[row.page].sum
    if row.source is some(source) {
      var taken = pages[source].total?.worth(row.is_late) else pages[source].sum
      if row.is_balance() { taken = balance(at, taken).worth(row.is_late) }
      pages[row.page] = Closing { sum: sum + row.sign() * taken }
    } else if row.role is :total {
      total = balance(at, sum)
      pages[row.page] = Closing { sum: total.worth(row.is_late), total }
    } else {
      pages[row.page] = Closing { sum: sum + (row.written?.worth(row.is_late) else 0) }
    }
  }

  pages
}

// Writes in the balances, with their slips, and returns what each page closes at.
fn keep_book(sheets: Sheets, edit rows: List<Row>) -> List<Closing> {
  plan = copy rows
  add_up(plan, (at, sum) => {
    (row, style) = (plan[at], sheets[plan[at].page].style)
    rows[at].written = set_out(sum + row.slip, style, row.is_late)
    set_out(sum + if row.is_stray { 0 } else { row.slip }, style, row.is_late)
  })
}

fn as_written(row: Row) -> Written { row.written else panic("it has an amount") }

fn adds_up(rows: [Row]) -> Bool {
  var is_sound = true
  _ = add_up(rows, (at, sum) => {
    if as_written(rows[at]).worth(rows[at].is_late) != sum { is_sound = false }
    as_written(rows[at])
  })

  is_sound
}

fn taker_of(rows: [Row], page: Size) -> Size? { rows.find_where(row => row.source == page) }

// Returns the balance that a row's amount goes into.
fn next_balance(rows: [Row], at: Size) -> Size? {
  page = rows[at].page
  if rows[at + 1..].find_where(row => row.page == page and row.role is :total) is some(later) {
    return at + 1 + later
  }

  taker = try taker_of(rows, page)
  if rows[taker].is_balance() { taker } else { next_balance(rows, taker) }
}

fn last_reached(rows: [Row], page: Size) -> Size {
  if taker_of(rows, page) is some(taker) { last_reached(rows, rows[taker].page) } else { page }
}

fn line_of(rows: [Row], at: Size) -> Int { 11 + rows[at].page + at }

fn audited(sheets: Sheets, rows: [Row], allowance: Allowance = Allowance(1)) -> report.Report {
  var text = Text(samples.polish)
  for at, row in rows {
    if rows.get(at - 1)?.page != row.page {
      text.add("page {row.page} in {sheets[row.page].style.header}\n")
    }

    text.add(if row.is_late { "1766-02-10" } else { "1766-02-09" })
    if row.role is not :entry { text.add(" {row.role.name}") }
    if row.role is :plus | :less and row.source is some(source) {
      text.add(" page {source}{if row.is_balance() { " =" } else { "" }}")
    }

    text.add(" {row.written?.spell() else ""}\n")
  }

  report.write_within(ledger.parse(text), allowance)
}

data Fault { row: u8, is_low: Bool, is_stray: Bool }
type Faults = List<Fault> where it.size <= 6

// Each slip is twice the last, so that none can be taken for another, or undo it. A stray figure
// only shows as one if the sum that goes on from it has no other fault.
fn plant(edit rows: List<Row>, faults: [Fault]) {
  balances = List.filled_by(rows.size, at => Size(at)).filter(at => rows[at].is_balance())
  if balances.is_empty() { return }
  for count, fault in faults {
    edit row = rows[balances[fault.row % balances.size]]
    row.slip = (2 << count) * if fault.is_low { -1 } else { 1 }
    row.is_stray = fault.is_stray
  }

  var mending = Set<Size>()
  for at in balances {
    if not rows[at].is_stray { continue }
    next = next_balance(rows, at)
    rows[at].is_stray = next is some(later) and rows[later].slip == 0 and not mending.has(later)
    if next is some(later) { mending.add(later) }
  }
}

// Returns the first line that each slip should get, and the last if it goes anywhere.
fn slips_reported(sheets: Sheets, rows: [Row]) -> List<Text> {
  var lines = List<Text>()
  for at, row in rows {
    if row.slip == 0 { continue }
    subject: Text = match (row.role, row.source) {
      (:brought, _) => "the sum brought forward"
      (_, some(source)) => "the sum from page {source}"
      else => "the total"
    }

    var size = set_out(row.slip.abs(), sheets[row.page].style, row.is_late)
    size.cells.retain(cell => cell.figure() != "0")
    direction = if row.slip > 0 { "high" } else { "low" }
    lines.push(
      "Line {line_of(rows, at)}, page {row.page}: {subject} is {size.spell()} too {direction}."
    )
    if row.is_stray and next_balance(rows, at) is some(next) {
      lines.push(
        "Line {line_of(rows, next)} goes on from the right sum, so only this figure is wrong."
      )
    } else if last_reached(rows, row.page) != row.page {
      lines.push("The error is carried on through page {last_reached(rows, row.page)}.")
    }
  }

  lines
}

test "each slip is reported once where it began, and counts once in the corrected balance" (
  sheets: Sheets,
  faults: Faults,
) {
  var rows = lay_out(sheets)
  right = keep_book(sheets, edit rows)
  expect audited(sheets, rows).is_sound

  plant(edit rows, faults)
  closings = keep_book(sheets, edit rows)
  found = audited(sheets, rows)
  expect section(found.text, "Discrepancies")
      .filter(line => not (line.starts_with("It's") or line.contains("explain")))
    == slips_reported(sheets, rows)

  var corrections = List<Text>()
  for page, sheet in sheets {
    if taker_of(rows, page) is not none or closings[page].sum == right[page].sum { continue }
    is_late = rows.last_where(row => row.page == page)?.is_late == true
    written = set_out(closings[page].sum, sheet.style, is_late).spell()
    corrected = set_out(right[page].sum, sheet.style, is_late).spell()
    corrections.push("Page {page} closes at {written}, which without the errors is {corrected}.")
  }

  expect section(found.text, "Corrected balances") == corrections
}

// It hides a figure's whole number, or else just its last digit.
data Blot { row: u8, cell: u8, is_whole: Bool }

// Marks the figures, and returns where they are, in order.
fn stain(edit rows: List<Row>, blots: [Blot]) -> List<(Size, Size)> {
  var places = List<(Size, Size)>()
  for blot in blots {
    row = blot.row % rows.size
    edit written = rows[row].written else continue
    at = blot.cell % written.cells.size
    edit cell = written.cells[at]
    cell.mark = cell.with_fraction(if blot.is_whole { "?" } else { "{cell.value / 10}?" })
    places.push_unique((row, at))
  }

  places.sorted()
}

test "a sound summary stays sound however it's stained, and is filled only with what was there" (
  sheets: Sheets,
  blots: [Blot; 12],
) {
  set_time_limit(120s)
  var rows = lay_out(sheets)
  _ = keep_book(sheets, edit rows)
  places = stain(edit rows, blots)
  found = audited(sheets, rows)
  filled = fillings(found.text)
  expect found.is_sound and filled.size == places.size
  for at, (row, cell) in places {
    expect filled[at] is none or filled[at] == as_written(rows[row]).cells[cell].figure()
  }
}

test "a slip is never reported twice, however many stained summaries it passes through" (
  sheets: Sheets,
  fault: Fault,
  blots: [Blot; 8],
) {
  set_time_limit(120s)
  var rows = lay_out(sheets)
  plant(edit rows, [fault])
  _ = keep_book(sheets, edit rows)
  _ = stain(edit rows, blots)
  expect section(audited(sheets, rows).text, "Discrepancies")
      .count(line => line.contains(", page "))
    <= 1
}

// Lists each way to read the last digits at `places` with which the book is as it should be.
fn readings(
  edit rows: List<Row>,
  places: [(Size, Size)],
  fits: fn([Row]) -> Bool,
) -> List<List<Text>> {
  var found = List<List<Text>>()
  (row, at) = places.first() else {
    if fits(rows) { found.push([]) }
    return found
  }

  var written = as_written(rows[row])
  (original, coin) = (copy rows[row], weight_of(written.cells[at].name, is_late: true))
  for digit in 0..10 {
    edit cell = written.cells[at]
    cell.value = cell.value / 10 * 10 + digit
    (figure, worth) = (cell.figure(), cell.value * coin + cell.odd)
    if at > 0 and worth >= weight_of(written.cells[at - 1].name, is_late: true) { break }
    rows[row].written = written
    for rest in readings(edit rows, places[1..], fits) { found.push([figure] + rest) }
  }

  rows[row] = original
  found
}

test "with a few digits lost, a summary's audit agrees with trying every reading" (
  sheets: Sheets,
  blots: [Blot; 3],
  fault: Fault?,
) {
  set_time_limit(120s)

  // With one rate, a copy's figures have the same bases as any others.
  var rows = lay_out(sheets.map(sheet => Sheet { ..sheet, is_late: true }))
  for edit row in rows { row.is_late = true }
  if fault is some(planted) { plant(edit rows, [planted]) }
  _ = keep_book(sheets, edit rows)
  places = stain(edit rows, blots.map(blot => Blot { ..blot, is_whole: false }))
  found = audited(sheets, rows)
  fitting = readings(edit rows, places, adds_up)
  expect found.is_sound == not fitting.is_empty()
  filled = fillings(found.text)
  for at, value in fitting.first() else return {
    row = places[at].0
    is_in_a_sum = rows[row].is_balance() or next_balance(rows, row) is not none
    is_unique = fitting.all(one => one[at] == value)
    expect filled[at] == if is_unique and is_in_a_sum { some(value) } else { none }
  }
}

// What happens to a balance: a slip in grosze or złoty, which may be stray, and a lost digit.
data Damage { slip: u8, is_stray: Bool, blot: u8? }

// Damages some balances that each go on from the last, or else stand one below the other. Returns
// where the first three blots are, which are few enough to try every reading.
fn damage(
  sheets: Sheets,
  edit rows: List<Row>,
  start: u8,
  is_chain: Bool,
  damages: [Damage],
) -> List<(Size, Size)> {
  balances = List.filled_by(rows.size, at => Size(at)).filter(at => rows[at].is_balance())
  var blots = List<Blot>(), place = balances.get(start % max(balances.size - 2, 1))
  for done in damages {
    at = place else break
    rows[at].slip = [0, 0, 2, 60, -60, 120][done.slip % 6]
    rows[at].is_stray = done.is_stray
    if done.blot is some(cell) { blots.push(Blot { row: u8(at), cell, is_whole: false }) }
    place = if is_chain {
      next_balance(rows, at)
    } else {
      balances.first_where(other => other > at)
    }
  }

  _ = keep_book(sheets, edit rows)
  stain(edit rows, blots.first_items(3))
}

// Returns the rows that have a discrepancy, and whether each is called the only wrong figure.
fn accused(rows: [Row], found: report.Report) -> List<(Size, Bool)> {
  var named = List<(Size, Bool)>()
  for line in section(found.text, "Discrepancies") {
    for at in 0..rows.size {
      if line.starts_with("Line {line_of(rows, at)},") { named.push((at, false)) }
    }

    if line.ends_with("only this figure is wrong.") { named[named.size - 1].1 = true }
  }

  named
}

// Says that some reading makes every other sum hold, with the stray figures put right.
fn can_be_so(sheets: Sheets, rows: [Row], places: [(Size, Size)], wrong: [(Size, Bool)]) -> Bool {
  var trial = copy rows
  not readings(edit trial, places, read_rows => {
    var holds = true
    _ = add_up(read_rows, (at, sum) => {
      row = read_rows[at]
      if wrong.has((at, true)) { return set_out(sum, sheets[row.page].style, row.is_late) }
      if as_written(row).worth(row.is_late) != sum and not wrong.has((at, false)) { holds = false }
      as_written(row)
    })

    holds
  }).is_empty()
}

test "one reading of the blots bears out all that's said of which figures are wrong" (
  sheets: Sheets,
  start: u8,
  damages: [Damage; 5],
) {
  set_time_limit(120s)
  var rows = lay_out(sheets)
  for edit row in rows { row.is_late = true }
  places = damage(sheets, edit rows, start, each(true, false), damages)
  wrong = accused(rows, audited(sheets, rows))
  expect can_be_so(sheets, rows, places, wrong)

  // Nor is a figure that's wrong alone taken for two errors.
  if wrong is [(first, false), (_, false)] {
    expect not can_be_so(sheets, rows, places, [(first, true)])
  }
}

// Too few steps for some of a small book's searches.
fn scant_allowances() -> List<Allowance> {
  [0, 3, 6, 10, 15, 20, 30, 45, 70, 100, 150, 250].flat_map(steps => [
    Allowance { steps, per_unknown: 0, for_pruning: 1_000_000 },
    Allowance { ..Allowance(1), for_pruning: steps },
  ])
}

test "a report that's any different for lack of steps says so" (
  sheets: Sheets,
  start: u8,
  is_chain: Bool,
  damages: [Damage; 5],
  blots: [Blot; 4],
) {
  set_time_limit(120s)
  var rows = lay_out(sheets)
  _ = damage(sheets, edit rows, start, is_chain, damages)
  _ = stain(edit rows, blots)
  full = audited(sheets, rows)
  for allowance in scant_allowances() {
    found = audited(sheets, rows, allowance)
    expect found == full or found.text.contains("A higher --effort may settle it.")
  }
}

test "with too few steps, a stray figure is neither reported twice nor said to be carried on" (
  sheets: Sheets,
  row: u8,
  blots: [Blot; 8],
) {
  set_time_limit(120s)
  var rows = lay_out(sheets)
  plant(edit rows, [Fault { row, is_low: false, is_stray: true }])
  _ = keep_book(sheets, edit rows)
  _ = stain(edit rows, blots)
  full = accused(rows, audited(sheets, rows))
  for allowance in scant_allowances() {
    found = audited(sheets, rows, allowance)
    wrong = accused(rows, found)
    expect wrong.size <= 1
    if wrong is [(at, is_stray)] and full.has((at, true)) {
      expect is_stray or found.text.contains("not checked.")
      expect not found.text.contains("carried on") and not found.text.contains("Corrected")
    }
  }
}
