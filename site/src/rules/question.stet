// A request as it's typed into the page.
import json { Json }
import ./address
import ./request { Origin, Request }

pub table Delay | seconds: Int {
  at_once       | 0
  minute        | 60
  five_minutes  | 300
  half_hour     | 1800
  hour          | 3600
  eight_hours   | 8 * 3600
  day           | 86_400
  week          | 7 * 86_400
  month         | 30 * 86_400
  year          | 365 * 86_400
  longest       | 400 * 86_400
}

pub data Question {
  address: Text = "",
  origin: Origin = :same_site,
  delay: Delay = :at_once,
  is_after_restart: Bool = false,
  blocks_third_parties: Bool = false,
}

pub Question is Json

// It's none while the address can't be read.
pub fn Question.request(self) -> Request? {
  to = address.parse(@address) catch _ { return none }
  Request {
    address: to,
    origin: @origin,
    elapsed: @delay.seconds,
    is_after_restart: @is_after_restart,
    blocks_third_parties: @blocks_third_parties,
  }
}

// The scheme and the port stay as they were typed.
pub fn Question.aim_at(edit self, host: Str, path: Str) {
  before = @request()?.address
  @address = address.at(before?.scheme else :https, host, before?.port, path).text()
}
