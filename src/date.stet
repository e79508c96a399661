// Dates as a ledger gives them. They're only compared, so a book may be in either calendar.

// `number` is the date's digits, as in 17660210, so a later date has a larger one.
pub type Date { pub readonly number: Int }

pub Date is Equal

pub const earliest = Date { number: 101 }

pub Date is Shown {
  fn text(self) -> Text {
    "{(@number / 10_000).zero_pad(4)}-{(@number / 100 % 100).zero_pad(2)}-{(@number % 100).zero_pad(2)}"
  }
}

// Every fourth year may have a leap day, since 1700-02-29 is a real date in a Julian book.
fn days_in_month(year: Int, month: Int) -> Int {
  match month {
    2 => if year % 4 == 0 { 29 } else { 28 }
    4 | 6 | 9 | 11 => 30
    else => 31
  }
}

// Reads a date of the form 1766-02-10.
pub fn parse(text: Str) -> Date? {
  parts = text.split('-').list()
  if parts.map(part => part.size) != [4, 2, 2] { return none }
  year = try Int.of(try parts[0].to_u64())
  month = try Int.of(try parts[1].to_u64())
  day = try Int.of(try parts[2].to_u64())
  if not (1 <= month <= 12 and 1 <= day <= days_in_month(year, month)) { return none }
  Date { number: year * 10_000 + month * 100 + day }
}

// The days that a line's date may stand for: one day, or all of a month or a year.
pub type Period { pub readonly first: Date, pub readonly last: Date }
  where first.number <= last.number

pub Period is Equal

pub spec fn Period.has(self, day: Date) -> Bool { @first.number <= day.number <= @last.number }

// Says that something with this date may be of this day. If it has no date, it has no day either.
pub spec fn may_be(date: Period?, day: Date?) -> Bool {
  if date is some(period) { day is some(known) and period.has(known) } else { day is none }
}

pub fn Period.is_one_day(self) -> Bool { @first == @last }

pub Period is Shown {
  fn text(self) -> Text {
    (first, last) = ("{@first}", "{@last}")
    if first == last { return first }
    if first[..7] == last[..7] { "{first[..7]}-??" } else { "{first[..4]}-??-??" }
  }
}

// Reads a date of the form 1766-02-10, 1766-02-?? or 1766-??-??.
pub fn parse_period(text: Str) -> Period? {
  if parse(text) is some(day) { return Period { first: day, last: day } }
  if text.strip_suffix("-??-??") is some(year) {
    return Period { first: try parse("{year}-01-01"), last: try parse("{year}-12-31") }
  }

  first = try parse("{try text.strip_suffix("-??")}-01")
  days = days_in_month(first.number / 10_000, first.number / 100 % 100)
  Period { first, last: Date { number: first.number + days - 1 } }
}

test "a real date reads back as it was written" {
  text = each("1766-02-10", "1700-02-29", "0966-12-31")
  expect parse(text) is some(date) and "{date}" == text
}

test "what isn't a real date in full is refused" {
  text =
    each("1766", "1766-2-10", "1766-13-01", "1766-04-31", "1701-02-29", "1766-02-00", "17?6-02-10")
  expect parse(text) is none
}

fn days_of(text: Str) -> Text {
  period = parse_period(text) else return "none"
  "{period} is {period.first} to {period.last}"
}

test days_of {
  "1766-02-10" => "1766-02-10 is 1766-02-10 to 1766-02-10"
  "1766-01-??" => "1766-01-?? is 1766-01-01 to 1766-01-31"
  "1766-02-??" => "1766-02-?? is 1766-02-01 to 1766-02-28"
  "1700-02-??" => "1700-02-?? is 1700-02-01 to 1700-02-29"
  "1766-04-??" => "1766-04-?? is 1766-04-01 to 1766-04-30"
  "0966-??-??" => "0966-??-?? is 0966-01-01 to 0966-12-31"
}

test "a period may lack only its day, or its month and day" {
  text = each(
    "1766-03",
    "1766-??",
    "1766-??-10",
    "1766-03-1?",
    "1766-03-?",
    "1766-0?-??",
    "176?-??-??",
    "????-??-??",
    "1766-13-??",
    "1766-00-??",
    "1766-3-??",
    "1766-03-10-??",
    "1766-03-??-??",
    "-??",
  )
  expect parse_period(text) is none
}
