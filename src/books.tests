// Audits whole books that a model clerk wrote. The model works in plain Ints, from the spec's
// words, and shares nothing with the program.
import ./ledger
import ./report
import ./samples

type Count = Int where 0 <= it <= 40
type Slip = Int where -600 <= it <= 600 and it != 0

// Each weight is in denars.
table Style | header: Str | weights: [Int] {
  full      | "zł gr den" | [540, 18, 1]
  short     | "zł den"    | [540, 1]
  denars    | "den"       | [1]
}

type Entry = ducats(Count, is_late: Bool) | coins(Count, Count, Count) | payment(Count)
type Entries = List<Entry> where 1 <= it.size <= 3
data Leaf { style: Style, entries: Entries, has_total: Bool, shows_brought: Bool }
type Leaves = List<Leaf> where 1 <= it.size <= 4

type Role = entry | opening | balance

// `below` is the base that keeps a figure down, if there is one.
data Cell { value: Int, weight: Int, name: Text, below: Int? = none, mark: Text? = none }
data Row { page: Int, role: Role, prefix: Text, cells: List<Cell> }

fn Row.worth(self) -> Int { @cells.sum(cell => cell.value * cell.weight) }

fn in_columns(denars: Int, style: Style) -> List<Cell> {
  var cells = List<Cell>(), left = denars
  for at, name in style.header.words().list() {
    weight = style.weights[at]
    below: Int? = if at == 0 { none } else { style.weights[at - 1] / weight }
    cells.push(Cell { value: left / weight, weight, name, below })
    left %= weight
  }

  cells
}

fn entry_row(entry: Entry, page: Int, style: Style) -> Row {
  row = Row { page, role: :entry, prefix: "", cells: [] }
  match entry {
    :ducats(value, false) => Row {
      ..row,
      prefix: "1766-02-09 ",
      cells: [Cell { value, weight: 18 * 540, name: "duk" }],
    }
    :ducats(value, true) => Row {
      ..row,
      prefix: "1766-02-10 ",
      cells: [Cell { value, weight: 67 * 135, name: "duk" }],
    }
    :coins(zloty, grosze, denars) => Row {
      ..row,
      cells: in_columns(zloty * 540 + grosze * 18 + denars, style),
    }
    :payment(value) => Row { ..row, prefix: "-", cells: [Cell { value, weight: -18, name: "gr" }] }
  }
}

// Writes the book. The balance at position `faulty`, if there is one, is wrong by `slip`.
fn keep_book(
  leaves: Leaves,
  faulty: Int = -1,
  slip: Int = 0,
  is_carried: Bool = true,
) -> List<Row> {
  var sum = 12_000, balances = 0
  var rows: List<Row> = [
    Row { page: 0, role: :opening, prefix: "brought ", cells: in_columns(sum, leaves[0].style) },
  ]
  for page, leaf in leaves {
    for at in -1..=leaf.entries.size {
      is_balance_written = if at < 0 { page > 0 and leaf.shows_brought } else { leaf.has_total }
      if leaf.entries.get(at) is some(entry) {
        rows.push(entry_row(entry, page, leaf.style))
        sum += rows[rows.size - 1].worth()
      } else if is_balance_written {
        written = if balances == faulty { sum + slip } else { sum }
        prefix = if at < 0 { "brought " } else { "total " }
        rows.push(Row { page, role: :balance, prefix, cells: in_columns(written, leaf.style) })
        if is_carried { sum = written }
        balances += 1
      }
    }
  }

  rows
}

// Returns the transcription, and the line that each row is on.
fn transcribe(leaves: Leaves, rows: [Row]) -> (Text, List<Int>) {
  var text = Text(samples.polish), lines = List<Int>()
  for at, row in rows {
    if at == 0 or row.page != rows[at - 1].page {
      text.add("page {row.page} in {leaves[row.page].style.header}\n")
      if row.role is :entry { text.add("brought\n") }
    }

    figures = row.cells.map(cell => "{cell.mark else "{cell.value}"} {cell.name}")
    text.add("{row.prefix}{figures.join(" ")}\n")
    lines.push(text.count("\n"))
  }

  (text, lines)
}

fn audited(text: Str) -> report.Report { report.write(ledger.parse(text), effort: 1) }

fn adds_up(rows: [Row]) -> Bool {
  var sum = 0
  for row in rows {
    if row.role is not :balance { sum += row.worth() } else if row.worth() != sum { return false }
  }

  true
}

test "one slip is reported once, where it began, whether or not it's carried on" (
  leaves: Leaves,
  choice: u8,
  slip: Slip,
  is_carried: Bool,
) {
  expect audited(transcribe(leaves, keep_book(leaves)).0).is_sound

  balance_count = keep_book(leaves).count(row => row.role is :balance)
  if balance_count == 0 { return }
  rows = keep_book(leaves, choice % balance_count, slip, is_carried)
  (text, lines) = transcribe(leaves, rows)
  var at = 0
  while adds_up(rows[..at + 1]) { at += 1 }
  found = audited(text)
  expect not found.is_sound and found.text.ends_with("\n1 discrepancy.\n")
  expect found.text.contains("Discrepancies\n  Line {lines[at]}, page {rows[at].page}: ")
  expect found.text.contains(if slip > 0 { " too high." } else { " too low." })
}

data Blot { row: u8, cell: u8, is_whole: Bool }

// Marks some figures as unreadable, wholly or in their last digit, and returns where, in order.
fn stain(edit rows: List<Row>, blots: [Blot]) -> List<(Int, Int)> {
  var places = List<(Int, Int)>()
  for blot in blots {
    row = blot.row % rows.size
    at = blot.cell % rows[row].cells.size
    edit cell = rows[row].cells[at]
    cell.mark = if blot.is_whole { "?" } else { "{cell.value / 10}?" }
    places.push_unique((row, at))
  }

  places.sorted()
}

// Returns what the report says of each unreadable figure: its value, or none if it's left open.
fn fillings(text: Str) -> List<Int?> {
  section = text.cut_text("Unreadable figures\n").1 else ""
  section.lines()
    .filter(line => line.starts_with("  Line "))
    .map(line => (try (try line.cut_text("` is ").1).words().first()).to_int())
}

test "a sound book stays sound however it's stained, and is filled only with what was there" (
  leaves: Leaves,
  blots: List<Blot>,
) {
  var rows = keep_book(leaves)
  places = stain(edit rows, blots)
  found = audited(transcribe(leaves, rows).0)
  filled = fillings(found.text)
  expect found.is_sound and filled.size == places.size
  for at, (row, cell) in places {
    expect filled[at] is none or filled[at] == rows[row].cells[cell].value
  }
}

// Lists each way to read the figures at `places` with which the book adds up.
fn readings(edit rows: List<Row>, places: [(Int, Int)]) -> List<List<Int>> {
  var found = List<List<Int>>()
  (row, at) = places.first() else {
    if adds_up(rows) { found.push([]) }
    return found
  }

  original = copy rows[row].cells[at]
  for digit in 0..10 {
    value = original.value / 10 * 10 + digit
    if original.below is some(base) and value >= base { continue }
    rows[row].cells[at].value = value
    for rest in readings(edit rows, places[1..]) { found.push([value] + rest) }
  }

  rows[row].cells[at] = original
  found
}

test "with a few digits lost, the audit agrees with trying every reading" (
  leaves: Leaves,
  blots: [Blot; 3],
  slip: Slip?,
  faulty: u8,
) {
  var rows = keep_book(leaves, faulty % 4, slip else 0)
  places = stain(edit rows, blots.map(blot => Blot { ..blot, is_whole: false }))
  found = audited(transcribe(leaves, rows).0)
  fitting = readings(edit rows, places)
  expect found.is_sound == not fitting.is_empty()
  if fitting.is_empty() { return }

  filled = fillings(found.text)
  for at, value in fitting[0] {
    is_unique = fitting.all(one => one[at] == value)
    expect filled[at] == if is_unique { some(value) } else { none }
  }
}

// This once ran out of steps, since the ducats that had to be odd were guessed last.
const odd_ducats = """
  page 0 in zł gr den
  brought 2?:6:12
  total 2?:6:12
  page 1
  brought 2?:6:12
  ?:0?:0
  1766-02-10 1? duk
  total 208:2?:3
  page 2
  brought 208:2?:3
  -? gr
  page 3
  brought
  -? gr
  0:0?:0
  total 20?:20:3
  """

// So did this, by trying ever more denars on line 14 after a wrong guess at the odd ones.
const endless_denars = """
  page 0 in zł gr den
  brought 22:6:1?
  ?:9:1?
  page 1 in den
  brought ?
  -? gr
  608?
  page 2 in zł gr den
  brought 34:?:7
  1766-02-09 4 duk
  1766-02-09 1? duk
  total 412:23:0?
  page 3 in den
  brought ?
  1766-02-10 0? duk
  total ?
  """

test "a badly stained book is still checked" {
  found = audited(samples.polish + each(odd_ducats, endless_denars))
  expect found.is_sound and not found.text.contains("too many")
}
