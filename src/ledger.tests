const coins = "unit zł\nunit gr\nunit duk\nrate 1 zł = 30 gr\n"

fn outline(text: Str) -> Text {
  book = parse(coins + text) catch e { return "{e.number}: {e.message}" }
  var parts = List<Text>()
  for page in book.pages {
    parts.push("[{page.name}] {page.columns}")
    for line in page.lines {
      day = if line.date is some(day) { "{day}" } else { "undated" }
      written = if line.amount is some(written) { written.describe(book.coinage) } else { "blank" }
      parts.push("{line.number} {day} {line.kind.name} {written} ({line.description})")
    }
  }

  parts.join("\n")
}

test "pages, dates, descriptions and comments" {
  text = """
    page fol. 1 in zł gr  # a comment | with a bar
    brought 1:2

    1765-03-01 -2 duk | Rye, lot #3 | paid
    # only a comment | really
    total 3:?  # faint | perhaps 4
    page 2
    1766-01-01 brought
    """
  expect outline(text) == """
    [fol. 1] [0, 1]
    6 undated brought 1 zł 2 gr ()
    8 1765-03-01 entry -2 duk (Rye, lot #3 | paid)
    10 1765-03-01 total 3 zł ? gr ()
    [2] [0, 1]
    12 1766-01-01 brought blank ()
    """
}

test "a date may lack its day or its month too, and the lines below take it" {
  expect outline("page 1 in zł\n1766-03-?? 1\n2\n1765-??-?? 3\n1765-01-02 4") == """
    [1] [0]
    6 1766-03-?? entry 1 zł ()
    7 1766-03-?? entry 2 zł ()
    8 1765-??-?? entry 3 zł ()
    9 1765-01-02 entry 4 zł ()
    """
}

test "a line's date may lack only its day or its month and day, and a rate's date nothing" {
  word = each("1766-03", "1766-??-10", "1766-03-1?", "176?-??-??", "????-??-??", "1766-13-??")
  expect outline("page 1 in zł\n{word} 3") == "6: `{word}` isn't a date such as 1766-02-10"

  start = each("1766-03-??", "1766-??-??")
  expect outline("rate 1 duk = 18 zł from {start}")
    == "5: `{start}` isn't a date such as 1766-02-10"
}

test "a file from a word processor is read" {
  book = parse("\u{feff}unit zł\r\npage 1 in zł\r\n12\u{a0}zł\t| rye\r\n")
  expect book.pages[0].lines[0].description == "rye"
}

test "an entry isn't lost in the description before it, after another kind of line break" {
  break_mark = each("\r", "\u{b}", "\u{2028}")
  expect outline("page 1 in zł\n1 | Rye{break_mark}2 | Wool").starts_with("6: there's a line break")
}

test "a rate is kept for one coin" {
  book = parse(coins + "rate 4 duk = 67 zł 0 gr from 1766-02-10")
  [rate] = book.coinage.rates(2) else panic("there's one rate")
  expect rate.start == date.parse("1766-02-10")
  expect rate.worth.map(((unit, count)) => "{count} {book.coinage.name(unit)}") == ["16 3/4 zł"]
}

test outline {
  "unit"                         => "5: expected a coin's names, as in `unit zł złoty`"
  "unit 3d"                      => "5: `3d` can't be a coin's name"
  "unit total"                   => "5: `total` can't be a coin's name"
  "unit GR"                      => "5: `GR` already names a coin"
  "rate 1 duk 18 zł"             => "5: expected a rate such as `rate 1 duk = 18 zł from 1717-02-01`"
  "rate 1 duk 1 gr = 18 zł"      => "5: a rate has just one coin before its `=`"
  "rate 0 duk = 18 zł"           => "5: a rate has just one coin before its `=`"
  "rate 1 duk = 0 zł"            => "5: a coin can't be worth nothing"
  "rate 1 duk = 1? zł"           => "5: a rate can't have an unreadable figure"
  "rate 1 duk = 18 zł from 1717" => "5: `1717` isn't a date such as 1766-02-10"
  "rate 1 zł = 20 gr"            => "5: `zł` already has a rate from that date. To give another coin's worth in `zł`, put that coin first"
  "page"                         => "5: expected a page's name and its columns, as in `page 12r in zł gr`"
  "page 1 in"                    => "5: expected a page's name and its columns, as in `page 12r in zł gr`"
  "page 1"                       => "5: the first page needs its columns, as in `page 12r in zł gr`"
  "page 1 zł gr"                 => "5: this page's name ends in a coin, so give its columns after `in`, as in `page 12r in zł gr`"
  "page 1 in zł zł"              => "5: the page has two columns for `zł`"
  "3 zł"                         => "5: expected a line that begins with `unit`, `rate` or `page`"
  "page 1 in zł\n3\nbrought 3"   => "7: `brought` has to be the first line of its page"
  "page 1 in zł\ntotal"          => "6: expected an amount. If none of it can be read, write ? for each figure"
  "page 1 in zł\n| 3 zł"         => "6: expected an amount. If none of it can be read, write ? for each figure"
  "page 1 in zł\n1765-02-30 3"   => "6: `1765-02-30` isn't a date such as 1766-02-10"
}

// Reads some lines after two pages, which end on line 8. Describes the last of them.
fn gathered(lines: Str) -> Text {
  book = parse(coins + "page 1r in zł gr\n1:0\npage Wages  1765\n2:0\n" + lines) catch e {
    return "{e.number}: {e.message}"
  }

  line = book.pages.last()?.lines.last() else panic("there's a line")
  written = line.amount.map(one => one.describe(book.coinage)) else "blank"
  "{line.kind.name} {line.source else -1} {written} ({line.description})"
}

test gathered {
  "page S\nplus page 1r = 1:0 | Rye"               => "plus 0 1 zł 0 gr (Rye)"
  "page S\n1766-01-01 less page Wages 1765"        => "less 1 blank ()"
  "page S in gr\n5\nless page 1r = -? zł"          => "less 0 -? zł ()"
  "page 1r\npage S\nplus page 1r"                  => "plus 0 blank ()"
  "page 1r\n1:0\nplus page 1r"                     => "plus 0 blank ()"
  "page a = b\n1:0\npage S\nplus page a = b"       => "plus 2 blank ()"
  "page a = b\n1:0\npage S\nplus page a = b = 1:0" => "plus 2 1 zł 0 gr ()"
  "unit plus less\n3 plus"                         => "entry -1 3 plus ()"
  "plus page Wages 1765"                           => "9: there's no earlier page named Wages 1765"
  "plus page 1R"                                   => "9: there's no earlier page named 1R"
  "page 2r\npage S\nplus page 2r"                  => "11: there's no earlier page named 2r"
  "page 1r\n1:0\npage S\nplus page 1r"             => "12: more than one earlier page is named 1r"
  "plus page 1r\nless page 1r"                     => "10: the sum of page 1r is already used on line 9"
  "page S\nbrought\nplus page Wages 1765"          => "11: the sum of page Wages 1765 is already used on line 10"
  "page S\nplus page 1r\nbrought"                  => "11: `brought` has to be the first line of its page"
  "less 1r"                                        => "9: expected a page's name, as in `less page 1r = 16:5`"
  "plus page"                                      => "9: expected a page's name, as in `plus page 1r = 16:5`"
  "plus page #1 = 1:0"                             => "9: give this line's copy before its `#` or `|`"
  "plus page Folio #1 = 1:0"                       => "9: give this line's copy before its `#` or `|`"
  "page a = b\n1:0\npage S\nplus page a = b #1 = 1:0" => "12: give this line's copy before its `#` or `|`"
  "plus page 1r ="                                 => "9: expected an amount. If none of it can be read, write ? for each figure"
}

test "bytes that aren't UTF-8 are refused" {
  expect parse(concat(["\nunit z", [u8(0xb3)]])) fails BadLine { number: 2, .. }
}

// A word on a page line, and the column that it may name there. `talar` is a coin too, but it's
// only declared further down.
table Word | text: Str | unit: Unit? {
  folio    | "2"       | none
  rents    | "Rents,"  | none
  later    | "talar"   | none
  zloty    | "zł"      | 0
  capitals | "ZŁ"      | 0
  grosze   | "gr"      | 1
  ducat    | "duk"     | 2
  denar    | "den"     | 3
  alias    | "Denar"   | 3
}

fn Word.is_coin(self) -> Bool { self is not :folio | :rents }

type Words = List<Word> where 1 <= it.size <= 3

fn spell(words: [Word]) -> Text { words.map(word => word.text).join(" ") }

// Reads a page line as line 7, after a page in złoty and grosze. Gives its page's name and columns.
fn second_page(words: Str) -> Text {
  text = "unit den denar\npage 1 in zł gr\npage {words}\nunit tal Talar # a thaler\n1 gr"
  book = parse(coins + text) catch e { return "{e.number}: {e.message.cut(',').0}" }
  "[{book.pages[0].name}] {book.pages[0].columns}"
}

const lacks_in = "7: this page's name ends in a coin"
const hides_columns = "7: give this page's columns before its `#` or `|`"

// What begins a comment or a description.
table Mark  | text: Str {
  hash      | " #"
  bar       | " | "
  bare_hash | "#"
  bare_bar  | "|"
}

data Part { mark: Mark, words: Words }
type Parts = List<Part> where it.size <= 3

fn spell_remark(parts: [Part]) -> Text {
  parts.map(part => "{part.mark.text}{spell(part.words)}").join("")
}

fn ends_in_coin(words: Words) -> Bool { words[words.size - 1].is_coin() }

test "a page that's given columns gets them, or is refused if its `in` is forgotten" (
  name: Words,
  drawn: Words,
  remark: Parts,
) {
  var columns = List<Word>()
  for word in drawn {
    if word.unit is not none and columns.all(other => other.unit != word.unit) {
      columns.push(word)
    }
  }

  if columns.is_empty() { return }
  expect second_page("{spell(name)} in {spell(columns)}{spell_remark(remark)}")
    == "[{spell(name)}] {columns.filter_map(word => word.unit)}"
  expect second_page("{spell(name)} {spell(columns)}{spell_remark(remark)}") == lacks_in
}

test "a page is refused wherever a `#` or a `|` comes before its columns" (
  name: Words,
  before: Parts,
  columns: Part,
  after: Parts,
) {
  if not ends_in_coin(columns.words) { return }
  given = "{columns.mark.text}{each("", "2 in ")}{spell(columns.words)}"
  expect second_page("{spell(name)}{spell_remark(before)}{given}{spell_remark(after)}")
    == if name.size > 1 and ends_in_coin(name) { lacks_in } else { hides_columns }
}

test "a page keeps the columns of the page before just if nothing on its line ends in a coin" (
  name: Words,
  remark: Parts,
) {
  expect second_page(spell(name) + spell_remark(remark))
    == if name.size > 1 and ends_in_coin(name) {
      Text(lacks_in)
    } else if remark.any(part => ends_in_coin(part.words)) {
      Text(hides_columns)
    } else {
      "[{spell(name)}] [0, 1]"
    }
}

test "a copy is read, or its line is refused, wherever a `#` or a `|` stands" (
  before: Parts,
  mark: Mark?,
  after: Parts,
) {
  kind = each("plus", "less")
  start = "page S\n{each("", "1766-01-01 ")}{kind} page 1r{spell_remark(before)}"
  found = gathered("{start}{mark?.text else " "}= 1:0{spell_remark(after)}")
  if before.is_empty() and mark is none {
    expect found.starts_with("{kind} 0 1 zł 0 gr (")
  } else {
    expect found == "10: give this line's copy before its `#` or `|`"
  }

  // An `=` within a word begins no copy.
  expect gathered("{start} | a=b").starts_with("{kind} 0 blank (")
}

test second_page {
  "#2 in zł gr"       => "7: give this page's columns before its `#` or `|`"
  "2 in # zł gr"      => "7: give this page's columns before its `#` or `|`"
  "2 | in\u{a0}zł  #" => "7: give this page's columns before its `#` or `|`"
  "2 | a thaler"      => "[2] [0, 1]"
  "2 in talar"        => "7: no `unit` line above declares the coin `talar`"
}

test "a heading is refused before any later line, though its coin is declared after that" {
  expect outline("page 1 in zł\npage 2 zł sz\n1:2\nunit sz").starts_with("6: this page's name ends")
  expect outline("page 1 in zł\npage Folio 2\n1\nunit 2") == "8: `2` can't be a coin's name"
}
