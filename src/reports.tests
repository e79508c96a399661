// Gets the report on a book, and reads it back as a user would. The models that say what it should
// hold are in the tests themselves.
import ./ledger
import ./report { Report }

pub fn on(book: Str) -> Report { report.write(ledger.parse(book), effort: 1) }

// Returns the lines under a title, without their indents.
pub fn section(text: Str, title: Str) -> List<Text> {
  lines_under(text, title).map(line => Text(line.trim()))
}

// Returns just the first line of each item under a title.
pub fn items(text: Str, title: Str) -> List<Text> {
  lines_under(text, title)
    .filter(line => not line.starts_with("   "))
    .map(line => Text(line.trim()))
}

fn lines_under(text: Str, title: Str) -> List<Str> {
  (text.cut_text("\n{title}\n").1 else "").cut_text("\n\n").0.lines()
}

// Returns what's said of each unreadable figure, such as "14 zł." or "left open, as …".
pub fn said_of_figures(text: Str) -> List<Text> {
  items(text, "Unreadable figures")
    .map(item => Text(item.cut_text("` is ").1 else panic("it's about a figure")))
}

// Returns each unreadable figure's value, or none if it's left open.
pub fn fillings(text: Str) -> List<Text?> {
  said_of_figures(text).map(said => {
    if said.starts_with("left open") { none } else { some(Text(said.cut_last(' ').0)) }
  })
}

// Returns the two values that fit an open figure, given what's said of it.
pub fn rivals(said: Str) -> (Text, Text)? {
  (one, another) =
    (try said.strip_prefix("left open, as both ")).trim_suffix(" fit.").cut_text(" and ")
  (one, try another)
}

// Returns the first corrected balance.
pub fn corrected_balance(text: Str) -> Text? {
  (try text.cut_text("without the errors is ").1).cut('.').0
}
