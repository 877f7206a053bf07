// Reads an Expires date as Chrome does, which differs a little from RFC 6265bis, section 5.1.1.
import time

const months = ["jan", "feb", "mar", "apr", "may", "jun", "jul", "aug", "sep", "oct", "nov", "dec"]
const delimiters = ascii_set_where(c => c is '\t' | ' '..='/' | ';'..='@' | '['..='`' | '{'..='~')

// A date can't hold a later year, so one is cut down to this.
pub const last_year = 9999

// Each word fills the first part that it fits and that's still missing. A time zone fits none, so
// every date is in UTC.
pub fn parse(text: Str) -> Moment? {
  var clock: (Int, Int, Int)? = none, day: Int? = none, month: Int? = none, year: Int? = none
  for word in text.split_in(delimiters) {
    if clock is none and read_clock(word) is some(found) {
      clock = found
    } else if day is none and read_number(word, 2) is some(found) {
      day = found
    } else if month is none and read_month(word) is some(found) {
      month = found
    } else if year is none {
      year = read_number(word, 5)
    }
  }

  (hour, minute, second) = try clock
  date = try time.Date.of(min(with_century(try year), last_year), try month, try day)
  date.at(try time.TimeOfDay.of(hour, minute, second))
}

fn read_clock(word: Str) -> (Int, Int, Int)? {
  [hour, minute, second] = word.split_n(':', 3) else return none
  (try hour.parse_digits(10), try minute.parse_digits(10), try second.parse_digits(10))
}

fn read_month(word: Str) -> Int? {
  months.find_where(name => word.first_bytes(3).equals_no_case_ascii(name)).map(index => index + 1)
}

fn read_number(word: Str, max_digits: Int) -> Int? {
  if word.size <= max_digits { word.parse_digits(10) } else { none }
}

table with_century(year: Int) -> Int {
  0..=69  => year + 2000
  70..=99 => year + 1900
  else    => year
}
