import ./columns
import ./samples

// Gives each page's sum, and after it, by how much each check is over.
fn outline(text: Str) -> Text {
  accounts = add_up(ledger.parse(samples.polish + text)) catch e {
    return "{e.number}: {e.message}"
  }

  accounts
    .map(account => {
      closings = account.closings(Values())
      sums = List.filled_by(closings.size, at => {
        page = account.pages[at]
        sum = if page.total is some(check) {
          account.checks[check].added.value.value()
        } else {
          closings[at]
        }

        columns.in_full(sum else panic("these pages have no blots"), page.columns)
      })

      "{sums.join(", ")} {account.checks.map(check => check.excess().constant)}"
    })
    .join("; ")
}

test "a page is added in its own columns" {
  expect outline("page 1 in zł gr den\n1:25:10\n2:17:9\n-20 gr\ntotal 3:23:0")
    == "3 zł 23 gr 1 den [-1]"
}

test "each entry is converted on its own date, and keeps its fraction" {
  expect outline("page 1 in zł gr\n1766-02-10 1 duk\n1766-02-09 1 duk\n1 duk\n1 den")
    == "52 zł 22 5/9 gr []"
}

test "a check starts from the last written balance" {
  expect outline("page 1 in zł\n5\ntotal 6\n1\ntotal 7\npage 2\nbrought 9\n1\ntotal 10")
    == "7 zł, 10 zł [1, 0, 2, 0]"
}

test "the entries after a running total are carried too" {
  expect outline("page 1 in zł\n5\ntotal 5\n1\npage 2\nbrought 6") == "6 zł, 6 zł [0, 0]"
}

test "a sum is carried into other coins, past a blank page and without a total" {
  expect outline("page 1 in gr\n95\npage 2\npage 3 in zł gr\nbrought\npage 4 in zł\nbrought 3 1/6")
    == "95 gr, 3 zł 5 gr, 3 1/6 zł [0]"
}

test "a total is carried at the rate on the day that it's brought" {
  first = "page 1 in duk zł\n1765-01-01 2:1\ntotal 2:1\n"
  expect outline(first + "page 2\n1767-01-01 brought 2:1") == "2 duk 1 zł, 2 duk 1 zł [0, 0]"
  expect outline(first + "page 2 in zł\n1767-01-01 brought") == "2 duk 1 zł, 34 1/2 zł [0]"
  expect outline(first + "page 2 in zł\nbrought") == "2 duk 1 zł, 37 zł [0]"
}

test "a page that brings nothing forward begins a new account" {
  expect outline("page 1 in zł\nbrought 5\n1\npage 2\n3") == "6 zł []; 3 zł []"
}

test "a summary is one account with the pages that it gathers, and not with those between" {
  pages = "page 1 in zł\n5\npage 2\n7\npage 3 in gr\n30\ntotal 30\npage 4 in zł\n2\ntotal 2\n"
  expect outline(pages + "plus page 1\nless page 3") == "5 zł, 30 gr, 6 zł [0, 0]; 7 zł []"
  expect outline(pages + "less page 1 = 6\nplus page 3") == "5 zł, 30 gr, -3 zł [0, 0, 1]; 7 zł []"
}

test "the first line that can't be added is refused, whichever account it's in" {
  expect outline("page 1 in zł\n1\npage 2\n1 duk\npage 3\nplus page 1\n1 duk").starts_with("13: ")
}

test "each check knows those that it goes on from, and the one that goes on from it" {
  pages = "page 1 in zł\n5\ntotal 5\npage 2 in gr\nbrought\npage 3\nbrought 150\n1\ntotal 151"
  checks = add_up(ledger.parse(samples.polish + pages))[0].checks
  expect checks.map(check => check.added.sources) == [[], [0], [1]]
  expect checks.map(check => check.next) == [1, 2, none]
  expect checks.map(check => check.copy_of) == [none, 1, none]
}

// Returns how many times the pages keep an unknown, which is what their memory grows with.
fn unknowns_kept(pages: Str) -> Int {
  accounts = add_up(ledger.parse(samples.polish + pages))
  accounts.sum(account => account.pages.sum(page => page.closing.factors.size))
}

test "pages with no total don't each keep all the blots before them" {
  expect unknowns_kept("page 1 in zł gr\n1:?\n" + "page 2\nbrought\n1:?\n".repeat(99)) <= 100
}

// The balances that a page has, and its columns.
data Layout { shows_brought: Bool, has_running_total: Bool, has_total: Bool, has_denars: Bool }

test "however the pages are laid out, what they keep grows only with the number of blots" (
  layouts: List<Layout>,
) {
  var text = "page 0 in zł gr\n? gr\n"
  for layout in layouts {
    text.add(if layout.has_denars { "page 1 in zł gr den\n" } else { "page 1 in zł gr\n" })
    text.add(if layout.shows_brought { "brought ? gr\n? gr\n" } else { "brought\n? gr\n" })
    if layout.has_running_total { text.add("total ? gr\n? gr\n") }
    if layout.has_total { text.add("total ? gr\n") }
  }

  // A total is also what the next page begins with.
  expect unknowns_kept(text) <= text.count("?") + text.count("total")
}

fn highest_values(entry: Str) -> List<Int?> {
  accounts = add_up(ledger.parse(samples.polish + "page 1 in zł gr den\n1765-01-01 {entry}"))
  accounts[0].gaps.map(gap => (try gap.high).to_int())
}

test "an unreadable figure is bounded by the larger column in its amount" {
  expect highest_values("?:?:?") == [none, 29, 17]
  expect highest_values("? gr ? den") == [none, 17]
  expect highest_values("1 zł ? den") == [539]
  expect highest_values("1 duk ? zł") == [none]
}

// Gives the most that a blot in the złoty can hide, where a total is brought after the ducat's
// fall.
fn highest_brought(coins: Str, total: Str) -> Int? {
  pages = "page 1 in {coins}\n1765-01-01 total {total}\npage 2 in duk zł\n1767-01-01 brought 2:1?"
  gaps = add_up(ledger.parse(samples.polish + pages))[0].gaps
  10 + try (try gaps[gaps.size - 1].high).to_int()
}

test highest_brought {
  "duk zł", "2:17"    => 17
  "duk zł", "2:?"     => 17
  "duk zł", "17 zł"   => 17
  "zł", "2 duk 17 zł" => 17
  "duk zł", "2:16"    => 16
  "duk zł", "2:18"    => 16
  "duk zł", "2 duk"   => 16
  "zł", "?"           => 16
}

// Gives the step between the values of each unknown in the book.
fn steps(pages: Str) -> Text {
  accounts = add_up(ledger.parse(samples.polish + pages))
  accounts.flat_map(account => account.gaps.map(gap => Text("{gap.place}"))).join(", ")
}

test "only a lone ? that counts the page's smallest coin hides a fraction" {
  first = "page 1 in zł gr\n1767-01-01 1 duk\n"
  expect steps(first + each("0:?", "-? gr", "1 duk ? gr", "total 1:?", "page 2\nbrought 1:?"))
    == "1/2"
  expect steps(first + each("?:0", "0:2?", "0:0?", "0:??", "0:?½", "? zł", "? duk", "? den")) == "1"
}

test "a written fraction counts for what it's worth in the smallest coin" {
  first = "page 1 in zł gr\n0:?\n"
  expect steps(first + "½ zł") == "1"
  expect steps(first + "-¼ zł") == "1/2"
  expect steps(first + "½ den") == "1/36"
  expect steps(first + "0:?⅔\n0:¾") == "1/12, 1"
}

test "a coin counts for what it's worth when it's used" {
  expect steps("page 1 in zł gr\n1765-01-01 1 duk\n1767-01-01 0:?") == "1"
  expect steps("page 1 in zł gr\n0:?\n1767-01-01 1 duk") == "1/2"
  expect steps("page 1 in duk zł gr\n1767-01-01 ? gr") == "1/2"

  // A total's ducats are valued afresh when they're brought, but an entry's aren't.
  (first, second) = ("page 1 in duk gr\n1765-01-01 1:0\n", "page 2 in gr\n1767-01-01 brought ?")
  expect steps(first + "total 1:0\n" + second) == "1/2"
  expect steps(first + second) == "1"
}

test "a fraction reaches every page of its account, and no other" {
  expect steps("page 1 in gr\n?\npage 2\nbrought\n½\npage 3\nbrought ?\npage 4\n?") == "1/2, 1/2, 1"
  expect steps("page 1 in gr\n?\npage 2\n½") == "1"
  expect steps("page 1 in zł\n?\npage 2 in den\nbrought ?\npage 3 in gr\nbrought ?\n¼")
    == "1/1080, 1/2, 1/36"
}

test "a fraction is carried through a change of rate" {
  // The złoty is carried as 1/18 of a ducat, which is later worth 67/72 zł.
  expect steps(
    "page 1 in zł\n1\npage 2 in duk\n1765-01-01 brought\npage 3 in zł\n1767-01-01 brought ?"
  ) == "1/72"
}

test outline {
  "page 1 in zł\nbrought"                          => "11: there's no earlier page to bring a sum from"
  "page 1 in zł\n1717-01-31 1 duk"                 => "11: no rate links `duk` to `zł` on 1717-01-31"
  "page 1 in zł\n1 duk"                            => "11: no rate links `duk` to `zł` on a line that has no date"
  "page 1 in gr zł\n1:1"                           => "10: columns go from the largest coin to the smallest, but `gr` isn't worth more than `zł`"
  "rate 30 den = 1 gr\npage 1 in zł\n1700-01-01 1" => "12: the rates for `zł` go round in a circle on 1700-01-01"
}

fn in_doubt(line: Int, to: Str) -> Text {
  "{line}: no rate links `duk` to `{to}` on 1766-02-?? for certain, as it depends on the day"
}

test "a line that converts no ducat may be of the month in which the ducat falls" {
  expect outline("page 1 in zł gr\n1766-02-?? 3:5\n9 den\ntotal 3:5½") == "3 zł 5 1/2 gr [0]"
  expect outline("page 1 in duk zł\n1766-02-?? 0:17\n1766-03-01 total 1:¼") == "1 duk 1/4 zł [0]"

  taking = each("brought", "brought 20:0", "plus page 1", "plus page 1 = 20:0")
  expect outline("page 1 in duk zł\n1765-??-?? 1:2\npage 2 in zł gr\n1766-02-?? {taking}")
    .starts_with("1 duk 2 zł, 20 zł 0 gr [")
}

test "in the month of the ducat's fall, a line can't convert one or take a total that has one" {
  expect outline("page 1 in zł gr\n1766-02-?? ? duk") == in_doubt(11, "gr")

  taking = each("brought", "brought 20:0", "plus page 1", "less page 1 = 20:0")
  expect outline(
    "page 1 in duk zł\n1765-??-?? 1:2\ntotal 1:2\npage 2 in zł gr\n1766-02-?? {taking}"
  ) == in_doubt(14, "gr")
}

test "in the month of the ducat's fall, a line's sum can't be set out in ducats" {
  line = each("20 zł", "total 20 zł\n1767-01-01 1 zł")
  expect outline("page 1 in duk zł\n1766-02-?? {line}") == in_doubt(11, "zł")
}

test "a coin that's linked on only some of a line's days is refused, even if there are none of it" {
  expect outline("page 1 in duk zł\n1717-??-?? 0:5\n1718-01-01 0:1")
    == "11: no rate links `duk` to `zł` on 1717-??-?? for certain, as it depends on the day"
}
