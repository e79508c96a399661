// Reads a transcription. README.md describes its lines.
import unicode
import ./amount { Amount, Mistake }
import ./coinage { Coinage, Rate, Unit }
import ./date { Date, Period }
import ./figure
import ./ratio { Ratio }

pub type Kind = entry | brought | total | plus | less

// An entry or a total always has an amount. `date` is the line's own, or else the last one above
// it. `source` is the position of the page whose sum the line takes.
pub data Line {
  number: Int,
  kind: Kind,
  date: Period?,
  amount: Amount?,
  description: Text,
  source: Size?,
}

// The columns go from the largest coin to the smallest.
pub type Columns = List<Unit> where it.size > 0

pub data Page { name: Text, line_number: Int, columns: Columns, lines: List<Line> = [] }
pub data Ledger { coinage: Coinage, pages: List<Page> = [] }

// A line that keeps the ledger from being audited.
pub data BadLine { number: Int, message: Text }

pub fn parse(input: [u8]) -> Ledger {
  content = input.strip_prefix("\u{feff}") else input
  var reader = Reader { ledger: Ledger { coinage: Coinage.new() }, all_coins: all_coins(content) }
  var number = 0
  for bytes in content.split('\n') {
    number += 1
    text = bytes.utf8() else fail BadLine { number, message: "the text isn't UTF-8" }
    reader.read_line(number, text) catch e { fail BadLine { number, message: e.message } }
  }

  reader.close_page()
  reader.ledger
}

// Looks ahead for the coins that the file declares. A bad line is refused when the reader gets to
// it.
fn all_coins(content: [u8]) -> Coinage {
  var coins = Coinage.new(), rest = content
  while rest.find_bytes("unit") is some(at) {
    start = rest[..at].find_last('\n').map(end => end + 1) else 0
    line = rest[start..].cut('\n').0
    rest = rest[start + line.size..]
    words = unicode.words(parts_of(line.utf8() else continue)[0])
    if words is ["unit", ..] {
      declare_unit(edit coins, words[1..]) catch Mistake(_) {}
    }
  }

  coins
}

const remark_marks = ascii_set("#|")

fn parts_of(line: Str) -> List<Str> { line.split_in(remark_marks) }

// Returns the words of each part of a line that a `#` or a `|` begins.
fn remarks(line: Str) -> List<List<Str>> { parts_of(line)[1..].map(part => unicode.words(part)) }

type Reader {
  ledger: Ledger,
  // Even those that are declared further down.
  all_coins: Coinage,
  last_date: Period? = none,
  // The positions of the finished pages that have each name.
  named: Map<Text, List<Size>> = Map(),
  // The number of the line that took each page's sum, if one has.
  taken_on: Map<Size, Int> = Map(),
}

fn is_line_break(mark: Char) -> Bool {
  mark is '\r' | '\u{b}' | '\u{c}' | '\u{85}' | '\u{2028}' | '\u{2029}'
}

fn Reader.read_line(edit self, number: Int, text: Str) {
  // What looks like the next line would be taken for more of a description or a comment.
  if unicode.trim(text).chars.any(mark => is_line_break(mark)) {
    fail Mistake { message: "there's a line break here that isn't a plain newline" }
  }

  (head, description) = text.cut('|')
  (code, comment) = head.cut('#')
  words = unicode.words(code)
  match words {
    [] if description is none or comment is not none => {}
    ["unit", ..] => declare_unit(edit @ledger.coinage, words[1..])
    ["rate", ..] => add_rate(edit @ledger.coinage, words[1..])
    ["page", ..] => @open_page(number, words[1..], text)
    else => @add_line(number, words, text, if comment is none { description else "" } else { "" })
  }
}

const keywords: List<Text> = ["unit", "rate", "page", "from", "in", "brought", "total"]

fn declare_unit(edit coins: Coinage, names: [Str]) {
  if names.is_empty() {
    fail Mistake { message: "expected a coin's names, as in `unit zł złoty`" }
  }

  for name in names {
    has_mark = name.has(':') or name.has('=') or name.starts_with("-")
    if has_mark or figure.begins_figure(name) or keywords.has(name) {
      fail Mistake { message: "`{name}` can't be a coin's name" }
    }
  }

  coins.declare(names) catch e { fail Mistake { message: "`{e.name}` already names a coin" } }
}

fn not_a_date(text: Str) -> Mistake {
  Mistake { message: "`{text}` isn't a date such as 1766-02-10" }
}

fn parse_date(text: Str) -> Date { date.parse(text) else fail not_a_date(text) }

fn add_rate(edit coins: Coinage, words: [Str]) {
  from = words.find("from") else words.size
  start: Date? = if from < words.size { parse_date(words[from + 1..].join(" ")) } else { none }
  equals = words[..from].find("=")
    else fail Mistake { message: "expected a rate such as `rate 1 duk = 18 zł from 1717-02-01`" }
  [(unit, count)] = parse_rate_side(words[..equals], coins)
    else fail Mistake { message: "a rate has just one coin before its `=`" }
  worth = parse_rate_side(words[equals + 1..from], coins).map(((other, n)) => (other, n.div(count)))
  if worth.is_empty() { fail Mistake { message: "a coin can't be worth nothing" } }
  if not coins.add_rate(unit, Rate { start, worth }) {
    name = coins.name(unit)
    fail Mistake {
      message: "`{name}` already has a rate from that date. To give another coin's worth in `{name}`, put that coin first",
    }
  }
}

// Leaves out any coin of which there are none.
fn parse_rate_side(words: [Str], coins: Coinage) -> List<(Unit, Ratio)> {
  terms = amount.parse_named(words, coins)
  if terms.any(term => not term.figure.gaps.is_empty()) {
    fail Mistake { message: "a rate can't have an unreadable figure" }
  }

  terms.map(term => (term.unit, term.figure.legible)).filter(((_, count)) => not count.is_zero())
}

fn Reader.ends_in_coin(self, words: [Str]) -> Bool {
  words.last() is some(word) and @all_coins.find(word) is not none
}

// `words` has those after `page`, and `text` is the whole line.
fn Reader.open_page(edit self, number: Int, words: [Str], text: Str) {
  at = words.find_last_where(word => word == "in") else words.size
  if at == words.size and words.size > 1 and @ends_in_coin(words) {
    // These may be columns that have lost their `in`.
    fail Mistake {
      message: "this page's name ends in a coin, so give its columns after `in`, as in `page 12r in zł gr`",
    }
  }

  if at >= words.size - 1 and remarks(text).any(remark => @ends_in_coin(remark)) {
    fail Mistake { message: "give this page's columns before its `#` or `|`" }
  }

  if at == 0 or at == words.size - 1 {
    fail Mistake { message: "expected a page's name and its columns, as in `page 12r in zł gr`" }
  }

  var columns = List<Unit>()
  if at < words.size {
    for name in words[at + 1..] {
      unit = amount.find_unit(name, @ledger.coinage)
      if columns.has(unit) {
        fail Mistake { message: "the page has two columns for `{name}`" }
      }

      columns.push(unit)
    }
  } else {
    previous = @ledger.pages.last()
      else fail Mistake { message: "the first page needs its columns, as in `page 12r in zł gr`" }
    columns = previous.columns
  }

  @close_page()
  @ledger.pages.push(Page { name: words[..at].join(" "), line_number: number, columns })
}

// A blank page is dropped, so that a sum is carried past it.
fn Reader.close_page(edit self) {
  page = @ledger.pages.last() else return
  if page.lines.is_empty() {
    _ = @ledger.pages.pop()
  } else {
    @named.get_or_insert(page.name, []).push(@ledger.pages.size - 1)
  }
}

fn looks_like_date(word: Str) -> Bool { figure.begins_figure(word) and word.has('-') }

fn Reader.add_line(edit self, number: Int, words: [Str], text: Str, description: Str) {
  at = Size.of(@ledger.pages.size - 1)
    else fail Mistake { message: "expected a line that begins with `unit`, `rate` or `page`" }
  var rest = words
  if rest.first() is some(word) and looks_like_date(word) {
    @last_date = date.parse_period(word) else fail not_a_date(word)
    rest = rest[1..]
  }

  kind: Kind = match rest {
    ["brought", ..] => :brought
    ["total", ..] => :total
    ["plus", ..] => :plus
    ["less", ..] => :less
    else => :entry
  }

  if kind is not :entry { rest = rest[1..] }
  if kind is :brought and not @ledger.pages[at].lines.is_empty() {
    fail Mistake { message: "`brought` has to be the first line of its page" }
  }

  var source: Size? = if kind is :brought { Size.of(at - 1) } else { none }
  var needs_amount = kind is not :brought
  if kind is :plus | :less {
    if remarks(text).any(remark => remark.has("=")) and not @has_copy(rest) {
      fail Mistake { message: "give this line's copy before its `#` or `|`" }
    }

    ["page", _, ..] = rest
      else fail Mistake { message: "expected a page's name, as in `{kind.name} page 1r = 16:5`" }

    end = 1 + @name_size(rest[1..])
    source = @find_page(rest[1..end].join(" "))
    needs_amount = end < rest.size
    rest = rest[min(end + 1, rest.size)..]
  }

  if source is some(taken) { @use_sum(taken, number) }
  if rest.is_empty() and needs_amount {
    fail Mistake {
      message: "expected an amount. If none of it can be read, write ? for each figure",
    }
  }

  edit page = @ledger.pages[at]
  written: Amount? = if rest.is_empty() {
    none
  } else {
    amount.parse(rest, page.columns, @ledger.coinage)
  }

  page.lines.push(Line {
    number,
    kind,
    date: @last_date,
    amount: written,
    description: unicode.trim(description),
    source,
  })
}

// Returns how many of the words are a page's name. The name may have an `=` of its own.
fn Reader.name_size(self, words: [Str]) -> Size {
  if @named.has(words.join(" ")) { return words.size }
  words[1..].find_last_where(word => word == "=").map(at => at + 1) else words.size
}

// Says that these words go on after `page`, a name and an `=`.
fn Reader.has_copy(self, words: [Str]) -> Bool {
  words.size > 1 and 2 + @name_size(words[1..]) < words.size
}

fn Reader.find_page(self, name: Str) -> Size {
  pages = @named.get(name) else fail Mistake { message: "there's no earlier page named {name}" }
  [only] = pages else fail Mistake { message: "more than one earlier page is named {name}" }
  only
}

fn Reader.use_sum(edit self, page: Size, number: Int) {
  // No page's sum is taken twice.
  claim fails == (old @taken_on).has(page)
  claim @taken_on.has(page) and every other, _ in old @taken_on { @taken_on.has(other) }

  if @taken_on.get(page) is some(earlier) {
    name = @ledger.pages[page].name
    fail Mistake { message: "the sum of page {name} is already used on line {earlier}" }
  }

  @taken_on[page] = number
}
