// Dates as a ledger gives them. They're only compared, so a book may be in either calendar.

// `number` is the date's digits, as in 17660210, so a later date has a larger one.
pub type Date { pub readonly number: Int }

pub Date is Equal

pub const earliest = Date { number: 101 }

pub Date is Shown {
  fn text(self) -> Text {
    "{(@number / 10_000).zero_pad(4)}-{(@number / 100 % 100).zero_pad(2)}-{(@number % 100).zero_pad(2)}"
  }
}

// Every fourth year may have a leap day, since 1700-02-29 is a real date in a Julian book.
fn days_in_month(year: Int, month: Int) -> Int {
  match month {
    2 => if year % 4 == 0 { 29 } else { 28 }
    4 | 6 | 9 | 11 => 30
    else => 31
  }
}

// Reads a date of the form 1766-02-10.
pub fn parse(text: Str) -> Date? {
  parts = text.split('-').list()
  if parts.map(part => part.size) != [4, 2, 2] { return none }
  year = try Int.of(try parts[0].to_u64())
  month = try Int.of(try parts[1].to_u64())
  day = try Int.of(try parts[2].to_u64())
  if not (1 <= month <= 12 and 1 <= day <= days_in_month(year, month)) { return none }
  Date { number: year * 10_000 + month * 100 + day }
}

test "a real date reads back as it was written" {
  text = each("1766-02-10", "1700-02-29", "0966-12-31")
  expect parse(text) is some(date) and "{date}" == text
}

test "anything else is refused" {
  text =
    each("1766", "1766-2-10", "1766-13-01", "1766-04-31", "1701-02-29", "1766-02-00", "17?6-02-10")
  expect parse(text) is none
}
