// Audits a sum that's brought to a new page after its coins have changed in worth. As in
// books.tests, the model works in plain Ints.
import ./report
import ./reports { corrected_balance }

type Base = Int where 2 <= it <= 30
type Grosze = Int where 1 <= it <= 3000

// How many złoty make a ducat, and how many grosze a złoty.
data Rates { ducat: Base, zloty: Base }

fn Rates.weight(self, coin: Str) -> Int {
  match coin {
    "duk" => @ducat * @zloty
    "zł" => @zloty
    else => 1
  }
}

// The coins that a total is written in.
table Habit | header: Str {
  full      | "duk zł gr"
  no_ducats | "zł gr"
  no_zloty  | "duk gr"
}

// A coin, and how many there are of it.
type Figures = List<(Text, Int)>

fn Rates.worth(self, figures: Figures) -> Int {
  figures.sum(((coin, count)) => count * @weight(coin))
}

fn Rates.set_out(self, grosze: Int, habit: Habit) -> Figures {
  var figures = Figures(), left = grosze
  for coin in habit.header.words() {
    figures.push((coin, left / @weight(coin)))
    left %= @weight(coin)
  }

  figures
}

fn spell(figures: Figures) -> Text { figures.map(((coin, count)) => "{count} {coin}").join(" ") }

// Two pages, with the rates on each. In a book of debts, every amount is negative.
data Turn { before: Rates, after: Rates, is_debt: Bool }

// The first page has one entry, and `lines` follow it.
fn Turn.audited(self, entry: Int, lines: Str) -> report.Report {
  text = """
    unit duk
    unit zł
    unit gr
    rate 1 duk = {@before.ducat} zł
    rate 1 zł = {@before.zloty} gr
    rate 1 duk = {@after.ducat} zł from 1767-01-01
    rate 1 zł = {@after.zloty} gr from 1767-01-01
    page 1 in duk zł gr
    1765-01-01 {@sign()}{entry} gr
    {lines}
    """
  reports.on(text)
}

fn Turn.sign(self) -> Str {
  if @is_debt { "-" } else { "" }
}

fn Turn.total(self, amount: Str) -> Text { "total {@sign()}{amount}\n" }
fn Turn.brought(self, amount: Str) -> Text { "page 2\n1767-01-01 brought {@sign()}{amount}\n" }

type Blot = clean | whole | last_digit

// Writes the figures with their blots, and adds the count under each blot to `hidden`.
fn stained(figures: Figures, blots: [Blot], edit hidden: List<Int>) -> Text {
  var terms = List<Text>()
  for at, (coin, count) in figures {
    if blots[at] is not :clean { hidden.push(count) }
    terms.push(match blots[at] {
      :clean => "{count} {coin}"
      :whole => "? {coin}"
      :last_digit => "{count / 10}? {coin}"
    })
  }

  terms.join(" ")
}

test "a sum that's copied or carried afresh stays sound under blots, and is filled only as it was" (
  turn: Turn,
  sum: Grosze,
  habit: Habit,
  is_copy: Bool,
  blots: [Blot; 6],
) {
  total = turn.before.set_out(sum, habit)
  brought = if is_copy { total } else { turn.after.set_out(turn.after.worth(total), :full) }

  var hidden = List<Int>()
  total_line = turn.total(stained(total, blots[..3], edit hidden))
  found = turn.audited(sum, total_line + turn.brought(stained(brought, blots[3..], edit hidden)))
  expect found.is_sound
  for at, line in found.text.lines().filter(line => line.starts_with("  Line ")) {
    expect line.contains("is left open, as both") or line.contains("` is {hidden[at]} ")
  }
}

type Count = Int where 1 <= it <= 60

// A total with any figures at all, whether or not they're below their bases.
data Scrawl { habit: Habit, counts: [Count; 3] }

fn Scrawl.figures(self) -> Figures {
  coins = @habit.header.words().list()
  List.filled_by(coins.size, at => (Text(coins[at]), Int(@counts[at])))
}

// A total only shows that the clerk does without a coin if he could have used it there.
fn Scrawl.habit_shown(self, rates: Rates) -> Habit {
  is_shown = match @habit {
    :full => true
    :no_ducats => rates.worth(@figures()) >= rates.weight("duk")
    :no_zloty => @counts[1] >= rates.weight("zł")
  }

  if is_shown { @habit } else { :full }
}

// Returns the correction for a second page that brings one amount, where it should have another.
fn Turn.correction(self, brought: Figures, right: Figures) -> Text? {
  if @after.worth(brought) == @after.worth(right) { return none }
  "{@sign()}{spell(@after.set_out(@after.worth(right), :full))}"
}

test "whatever a wrong total's figures are, the corrected balance is what the right one brings" (
  turn: Turn,
  sum: Grosze,
  scrawl: Scrawl,
) {
  wrong = scrawl.figures()
  if turn.before.worth(wrong) == sum { return }
  right = turn.before.set_out(sum, scrawl.habit_shown(turn.before))
  found = turn.audited(sum, turn.total(spell(wrong)) + turn.brought(spell(wrong)))
  expect found.text.ends_with("\n1 discrepancy.\n")
  expect corrected_balance(found.text) == turn.correction(wrong, right)
}

// One figure of a total is transcribed as `count`.
data Misreading { figure: u8, count: Misread }
type Misread = Int where 0 <= it <= 99

fn Misreading.of(self, total: Figures) -> Figures {
  var figures = copy total
  figures[@figure % total.size].1 = @count
  figures
}

test "one misread figure in a total is one discrepancy, and the sum brought is right" (
  turn: Turn,
  scrawl: Scrawl,
  misreading: Misreading,
  is_copy: Bool,
  blots: [Blot; 3],
) {
  right = scrawl.figures()
  wrong = misreading.of(right)
  if wrong == right { return }

  // Only a fully carried figure is sure to be found under a blot.
  var hidden = List<Int>()
  brought = if is_copy {
    spell(right)
  } else {
    stained(turn.after.set_out(turn.after.worth(right), :full), blots, edit hidden)
  }

  found = turn.audited(turn.before.worth(right), turn.total(spell(wrong)) + turn.brought(brought))
  expect found.text.contains("Discrepancies\n  Line 10, page 1: ")
  expect found.text.contains("\n1 discrepancy.")
  if hidden.is_empty() {
    expect found.text.contains("only this figure is wrong.\n\n1 discrepancy")
  }
}

test "a misread total changes no correction for an earlier error" (
  turn: Turn,
  sum: Grosze,
  scrawl: Scrawl,
  misreading: Misreading,
) {
  (wrong, stray) = (scrawl.figures(), misreading.of(scrawl.figures()))
  if stray == wrong or turn.before.worth(wrong) == sum or turn.before.worth(stray) == sum { return }
  totals = turn.total(spell(wrong)) + turn.total(spell(stray))
  found = turn.audited(sum, totals + turn.brought(spell(wrong)))
  expect found.text.ends_with("\n2 discrepancies.\n")

  // It may be withheld, as two ways to mend the total can bring the same sum in other coins.
  right = turn.before.set_out(sum, scrawl.habit_shown(turn.before))
  if corrected_balance(found.text) is some(given) { expect given == turn.correction(wrong, right) }
}
