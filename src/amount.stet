// An amount of money as it's transcribed: with its coins named, as in `12 zł 15 gr`, or by the
// page's columns, as in `12:15:0`.
import ./coinage { Coinage, Unit }
import ./figure { Figure }

pub data Term { figure: Figure, unit: Unit }
pub data Amount { is_negative: Bool, terms: List<Term> }

// Says what's wrong with a line, in words for the user.
pub data Mistake { message: Text }

pub fn find_unit(name: Str, coinage: Coinage) -> Unit {
  coinage.find(name)
    else fail Mistake { message: "no `unit` line above declares the coin `{name}`" }
}

pub fn parse(words: [Str], columns: [Unit], coinage: Coinage) -> Amount {
  text = words.join(" ")
  unsigned = text.trim_prefix("-").trim()
  terms = if unsigned.has(':') or unsigned.words().all(word => figure.begins_figure(word)) {
    parse_columns(unsigned, columns)
  } else {
    parse_named(unsigned.words().list(), coinage)
  }

  Amount { is_negative: text.starts_with("-"), terms }
}

fn parse_figure(text: Str) -> Figure {
  figure.parse(text) else fail Mistake {
    message: "expected a figure such as 12, 7 1/2, 1? or ?, but found `{text}`",
  }
}

fn parse_columns(text: Str, columns: [Unit]) -> List<Term> {
  cells = text.split(':').list()
  if cells.size != columns.size {
    expected = columns.size.with_noun("column")
    fail Mistake { message: "name the coins, or give the page's {expected} with `:` between them" }
  }

  List.filled_by(cells.size, at => Term {
    figure: parse_figure(cells[at].trim()),
    unit: columns[at],
  })
}

// Reads figures that are each followed by a coin's name.
pub fn parse_named(words: [Str], coinage: Coinage) -> List<Term> {
  claim if succeeds { not result.is_empty() }

  var terms = List<Term>(), start = 0
  for at, word in words {
    if figure.begins_figure(word) { continue }
    if start == at {
      fail Mistake {
        message: "expected a figure, but found `{word}`. A description goes after a `|`",
      }
    }

    term = Term { figure: parse_figure(words[start..at].join(" ")), unit: find_unit(word, coinage) }
    if terms.any(other => other.unit == term.unit) {
      fail Mistake { message: "the coin `{word}` is in the amount twice" }
    }

    terms.push(term)
    start = at + 1
  }

  if start < words.size or terms.is_empty() {
    fail Mistake { message: "expected a figure, a space and a coin's name, as in `12 zł`" }
  }

  terms
}

pub fn Amount.describe(self, coinage: Coinage) -> Text {
  sign = if @is_negative { "-" } else { "" }
  sign + @terms.map(term => "{term.figure.text} {coinage.name(term.unit)}").join(" ")
}
