// Reads an Expires date as forgivingly as browsers do (RFC 6265bis, section 5.1.1).
import time

const months = ["jan", "feb", "mar", "apr", "may", "jun", "jul", "aug", "sep", "oct", "nov", "dec"]
const digits = ascii_set("0123456789")
const delimiters = ascii_set_where(c => c is '\t' | ' '..='/' | ';'..='@' | '['..='`' | '{'..='~')

// Each word fills the first part that it fits and that's still missing. A time zone fits none, so
// every date is in UTC.
pub fn parse(text: Str) -> Moment? {
  var clock: (Int, Int, Int)? = none, day: Int? = none, month: Int? = none, year: Int? = none
  for word in text.split_in(delimiters) {
    if clock is none and read_clock(word) is some(found) {
      clock = found
    } else if day is none and leading_number(word, 1, 2) is some(found) {
      day = found
    } else if month is none and read_month(word) is some(found) {
      month = found
    } else if year is none {
      year = leading_number(word, 2, 4)
    }
  }

  (hour, minute, second) = try clock
  date = try time.Date.of(with_century(try year), try month, try day)
  if date.year < 1601 { return none }
  date.at(try time.TimeOfDay.of(hour, minute, second))
}

fn read_clock(word: Str) -> (Int, Int, Int)? {
  [hour, minute, second] = word.split_n(':', 3) else return none
  if hour.size > 2 or minute.size > 2 { return none }
  (try hour.parse_digits(10), try minute.parse_digits(10), try leading_number(second, 1, 2))
}

fn read_month(word: Str) -> Int? {
  months.find_where(name => word.first_bytes(3).equals_no_case_ascii(name)).map(index => index + 1)
}

fn leading_number(word: Str, min_digits: Int, max_digits: Int) -> Int? {
  count = word.bytes.skip(0, digits)
  if min_digits <= count <= max_digits { word.first_bytes(count).parse_digits(10) } else { none }
}

table with_century(year: Int) -> Int {
  0..=69  => year + 2000
  70..=99 => year + 1900
  else    => year
}
