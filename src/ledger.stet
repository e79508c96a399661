// Reads a transcription. README.md describes its lines.
import unicode
import ./amount { Amount, Mistake }
import ./coinage { Coinage, Rate, Unit }
import ./date { Date, Period }
import ./figure
import ./ratio { Ratio }

pub type Kind = entry | brought | total | plus | less

// An entry or a total always has an amount. `date` is the line's own, or else the last one above
// it. `source` is the position of the page whose sum the line takes.
pub data Line {
  number: Int,
  kind: Kind,
  date: Period?,
  amount: Amount?,
  description: Text,
  source: Size?,
}

// The columns go from the largest coin to the smallest.
pub type Columns = List<Unit> where it.size > 0

pub data Page { name: Text, line_number: Int, columns: Columns, lines: List<Line> = [] }
pub data Ledger { coinage: Coinage, pages: List<Page> = [] }

pub fn Page.smallest_coin(self) -> Unit { @columns[@columns.size - 1] }

// A line that keeps the ledger from being audited.
pub data BadLine { number: Int, message: Text }

pub fn parse(input: [u8]) -> Ledger {
  content = input.strip_prefix("\u{feff}") else input
  var reader = Reader { ledger: Ledger { coinage: Coinage.new() }, all_coins: all_coins(content) }
  var number = 0
  for bytes in content.split('\n') {
    number += 1
    text = bytes.utf8() else fail BadLine { number, message: "the text isn't UTF-8" }
    reader.read_line(number, text) catch e { fail BadLine { number, message: e.message } }
  }

  reader.close_page()
  reader.ledger
}

// A heading is refused if it ends in a coin, even one that's declared below it. So this looks ahead
// for them all. A bad line is refused when the reader gets to it.
fn all_coins(content: [u8]) -> Coinage {
  var coins = Coinage.new()
  for line in lines_with("unit", content) {
    words = cut_line(line.utf8() else continue).words
    if words is ["unit", ..] {
      declare_unit(edit coins, words[1..]) catch Mistake(_) {}
    }
  }

  coins
}

// Few of a book's lines declare a coin. Going straight to those saves taking every line apart
// twice.
fn lines_with(word: Str, content: [u8]) -> List<[u8]> {
  var lines = List<[u8]>(), rest = content
  while rest.find_bytes(word) is some(at) {
    start = rest[..at].find_last('\n').map(end => end + 1) else 0
    line = rest[start..].cut('\n').0
    lines.push(line)
    rest = rest[start + line.size..]
  }

  lines
}

const remark_marks = ascii_set("#|")

// All of a line from its first `#` or `|` on.
data Remark { text: Str }

data CutLine { words: List<Str>, remark: Remark }

fn cut_line(text: Str) -> CutLine {
  at = text.find_in(remark_marks) else text.size
  CutLine { words: unicode.words(text[..at]), remark: Remark { text: text[at..] } }
}

// The first mark says whether the whole remark is a description or a comment.
fn Remark.description(self) -> Str? { @text.strip_prefix("|") }

// Tests the words of each part that a `#` or a `|` begins.
fn Remark.any_part(self, is_wanted: fn([Str]) -> Bool) -> Bool {
  @text.split_in(remark_marks)[1..].any(part => is_wanted(unicode.words(part)))
}

type Reader {
  ledger: Ledger,
  // Even those that are declared further down.
  all_coins: Coinage,
  last_date: Period? = none,
  // The positions of the finished pages that have each name.
  named: Map<Text, List<Size>> = Map(),
  // The number of the line that took each page's sum, if one has.
  taken_on: Map<Size, Int> = Map(),
}

fn is_line_break(mark: Char) -> Bool {
  mark is '\r' | '\u{b}' | '\u{c}' | '\u{85}' | '\u{2028}' | '\u{2029}'
}

fn Reader.read_line(edit self, number: Int, text: Str) {
  // What looks like the next line would be taken for more of a description or a comment.
  if unicode.trim(text).chars.any(mark => is_line_break(mark)) {
    fail Mistake { message: "there's a line break here that isn't a plain newline" }
  }

  CutLine { words, remark } = cut_line(text)
  match words {
    [] if remark.description() is none => {}
    ["unit", ..] => declare_unit(edit @ledger.coinage, words[1..])
    ["rate", ..] => add_rate(edit @ledger.coinage, words[1..])
    ["page", ..] => @open_page(number, words[1..], remark)
    else => @add_line(number, words, remark)
  }
}

const keywords: List<Text> = ["unit", "rate", "page", "from", "in", "brought", "total"]

fn declare_unit(edit coins: Coinage, names: [Str]) {
  if names.is_empty() {
    fail Mistake { message: "expected a coin's names, as in `unit zł złoty`" }
  }

  for name in names {
    has_mark = name.has(':') or name.has('=') or name.starts_with("-")
    if has_mark or figure.begins_figure(name) or keywords.has(name) {
      fail Mistake { message: "`{name}` can't be a coin's name" }
    }
  }

  coins.declare(names) catch e { fail Mistake { message: "`{e.name}` already names a coin" } }
}

fn not_a_date(text: Str) -> Mistake {
  Mistake { message: "`{text}` isn't a date such as 1766-02-10" }
}

fn parse_date(text: Str) -> Date { date.parse(text) else fail not_a_date(text) }

fn add_rate(edit coins: Coinage, words: [Str]) {
  from = words.find("from") else words.size
  start: Date? = if from < words.size { parse_date(words[from + 1..].join(" ")) } else { none }
  equals = words[..from].find("=")
    else fail Mistake { message: "expected a rate such as `rate 1 duk = 18 zł from 1717-02-01`" }
  [(unit, count)] = parse_rate_side(words[..equals], coins)
    else fail Mistake { message: "a rate has just one coin before its `=`" }
  worth = parse_rate_side(words[equals + 1..from], coins).map(((other, n)) => (other, n.div(count)))
  if worth.is_empty() { fail Mistake { message: "a coin can't be worth nothing" } }
  if not coins.add_rate(unit, Rate { start, worth }) {
    name = coins.name(unit)
    fail Mistake {
      message: "`{name}` already has a rate from that date. To give another coin's worth in `{name}`, put that coin first",
    }
  }
}

// Leaves out any coin of which there are none.
fn parse_rate_side(words: [Str], coins: Coinage) -> List<(Unit, Ratio)> {
  terms = amount.parse_named(words, coins)
  if terms.any(term => not term.figure.gaps.is_empty()) {
    fail Mistake { message: "a rate can't have an unreadable figure" }
  }

  terms.map(term => (term.unit, term.figure.legible)).filter(((_, count)) => not count.is_zero())
}

fn Reader.ends_in_coin(self, words: [Str]) -> Bool {
  words.last() is some(word) and @all_coins.find(word) is not none
}

// `words` has those after `page`.
fn Reader.open_page(edit self, number: Int, words: [Str], remark: Remark) {
  at = words.find_last_where(word => word == "in") else words.size
  if at == words.size and words.size > 1 and @ends_in_coin(words) {
    // These may be columns that have lost their `in`.
    fail Mistake {
      message: "this page's name ends in a coin, so give its columns after `in`, as in `page 12r in zł gr`",
    }
  }

  if at >= words.size - 1 and remark.any_part(part => @ends_in_coin(part)) {
    fail Mistake { message: "give this page's columns before its `#` or `|`" }
  }

  if at == 0 or at == words.size - 1 {
    fail Mistake { message: "expected a page's name and its columns, as in `page 12r in zł gr`" }
  }

  var columns = List<Unit>()
  if at < words.size {
    for name in words[at + 1..] {
      unit = amount.find_unit(name, @ledger.coinage)
      if columns.has(unit) {
        fail Mistake { message: "the page has two columns for `{name}`" }
      }

      columns.push(unit)
    }
  } else {
    previous = @ledger.pages.last()
      else fail Mistake { message: "the first page needs its columns, as in `page 12r in zł gr`" }
    columns = previous.columns
  }

  @close_page()
  @ledger.pages.push(Page { name: words[..at].join(" "), line_number: number, columns })
}

// A blank page is dropped, so that a sum is carried past it.
fn Reader.close_page(edit self) {
  page = @ledger.pages.last() else return
  if page.lines.is_empty() {
    _ = @ledger.pages.pop()
  } else {
    @named.get_or_insert(page.name, []).push(@ledger.pages.size - 1)
  }
}

fn looks_like_date(word: Str) -> Bool { figure.begins_figure(word) and word.has('-') }

fn Reader.add_line(edit self, number: Int, words: [Str], remark: Remark) {
  at = Size.of(@ledger.pages.size - 1)
    else fail Mistake { message: "expected a line that begins with `unit`, `rate` or `page`" }
  (kind, rest) = cut_kind(@read_date(words))
  Operands { source, figures } = @read_operands(kind, rest, remark, at)
  if source is some(taken) { @use_sum(taken, number) }

  edit page = @ledger.pages[at]
  written: Amount? = match figures {
    none => none
    some([]) => fail Mistake {
      message: "expected an amount. If none of it can be read, write ? for each figure",
    }
    some(given) => amount.parse(given, page.columns, @ledger.coinage)
  }

  page.lines.push(Line {
    number,
    kind,
    date: @last_date,
    amount: written,
    description: unicode.trim(remark.description() else ""),
    source,
  })
}

// Notes the date if the words begin with one, and returns the rest.
fn Reader.read_date(edit self, words: [Str]) -> [Str] {
  from words

  if words.first() is some(word) and looks_like_date(word) {
    @last_date = date.parse_period(word) else fail not_a_date(word)
    return words[1..]
  }

  words
}

fn cut_kind(words: [Str]) -> (Kind, [Str]) {
  match words {
    ["brought", ..] => (:brought, words[1..])
    ["total", ..] => (:total, words[1..])
    ["plus", ..] => (:plus, words[1..])
    ["less", ..] => (:less, words[1..])
    else => (:entry, words)
  }
}

// What follows a line's kind: the page whose sum it takes, and the words that have to be an amount.
data Operands { source: Size?, figures: [Str]? }

fn Reader.read_operands(self, kind: Kind, words: [Str], remark: Remark, page: Size) -> Operands {
  from words

  match kind {
    :entry | :total => Operands { source: none, figures: words }
    :brought => @read_brought(words, page)
    :plus | :less => @read_gathering(kind, words, remark)
  }
}

fn Reader.read_brought(self, words: [Str], page: Size) -> Operands {
  from words

  if not @ledger.pages[page].lines.is_empty() {
    fail Mistake { message: "`brought` has to be the first line of its page" }
  }

  Operands { source: Size.of(page - 1), figures: if words.is_empty() { none } else { words } }
}

// Reads `page NAME` or `page NAME = COPY`.
fn Reader.read_gathering(self, kind: Kind, words: [Str], remark: Remark) -> Operands {
  from words

  (name, figures) = @cut_name(words[min(1, words.size)..])
  if figures is not some([_, ..]) and remark.any_part(part => part.has("=")) {
    fail Mistake { message: "give this line's copy before its `#` or `|`" }
  }

  if words is not ["page", _, ..] {
    fail Mistake { message: "expected a page's name, as in `{kind.name} page 1r = 16:5`" }
  }

  Operands { source: @find_page(name.join(" ")), figures }
}

// Returns a page's name, and what follows its `=`. The name may have an `=` of its own.
fn Reader.cut_name(self, words: [Str]) -> ([Str], [Str]?) {
  from words

  if words.find_last_where(word => word == "=") is some(at)
      and at > 0
      and not @named.has(words.join(" ")) {
    return (words[..at], words[at + 1..])
  }

  (words, none)
}

fn Reader.find_page(self, name: Str) -> Size {
  pages = @named.get(name) else fail Mistake { message: "there's no earlier page named {name}" }
  [only] = pages else fail Mistake { message: "more than one earlier page is named {name}" }
  only
}

fn Reader.use_sum(edit self, page: Size, number: Int) {
  // No page's sum is taken twice.
  claim fails == (old @taken_on).has(page)
  claim @taken_on.has(page) and every other, _ in old @taken_on { @taken_on.has(other) }

  if @taken_on.get(page) is some(earlier) {
    name = @ledger.pages[page].name
    fail Mistake { message: "the sum of page {name} is already used on line {earlier}" }
  }

  @taken_on[page] = number
}
