import time

test "the forms that servers write are all read" {
  written = each(
    "Wed, 09 Jun 2027 10:18:14 GMT",
    "Wednesday, 09-Jun-27 10:18:14 GMT",
    "Wed Jun  9 10:18:14 2027",
    "Wed Jun 09 2027 10:18:14 GMT+0200 (Central European Summer Time)",
    "9 JUNE 2027, 10:18:14",
  )
  expect parse(written) == time.parse("2027-06-09T10:18:14Z")
}

test "a two-digit year is from 1970 to 2069" {
  expect parse("01 Jan 70 00:00:00") == Moment.epoch()
  expect parse("01 Jan 69 00:00:00") == time.parse("2069-01-01T00:00:00Z")
}

test "an incomplete or impossible date isn't read" {
  expect parse(each("", "0", "2027-06-09T10:18:14Z", "09 Jun 2027", "09 Jun 2027 10:18")) is none
  expect parse(each("30 Feb 2027 0:0:0", "1 Jan 2027 24:00:00", "9th Jun 2027 0:0:0")) is none
}

test "an HTTP date reads back" (seconds: u32) {
  moment = Moment.from_seconds(seconds)
  expect parse(time.format_http(moment)) == moment
}

test "a date is read as Chrome reads it, where RFC 6265bis differs" {
  expect parse("Wed Jun 09 10:18:14 GMT+01:00 2027") == time.parse("2027-06-09T10:18:14Z")
  expect parse("Sat, 01 Jan 1600 00:00:00 GMT") == time.parse("1600-01-01T00:00:00Z")
  expect parse("Thu, 01 Jan 1970 00:00:00GMT") is none
}
