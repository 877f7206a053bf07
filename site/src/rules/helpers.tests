import time
import ./address
import ./cookie { Cookie, Sender }
import ./header
import ./history { History, replay }
import ./paste_box { PasteBox, read_all }
import ./request { Origin, Request }

pub const noon = time.parse("2027-01-08T12:00:00Z") else panic("that's a valid time")

pub fn cookie_from(
  text: Str,
  number: Int = 1,
  from: Str = "example.com",
  is_embedded: Bool = false,
) -> Cookie {
  sender = Sender { address: address.parse(from), is_embedded }
  :accepted(made) =
    cookie.admit(number, header.parse(text), sender, noon) else panic("it was refused")
  made
}

pub fn play(boxes: [PasteBox], now: Moment = noon) -> History { replay(read_all(boxes), now) }

pub fn to(typed: Str, origin: Origin = :same_site, elapsed: Int = 0) -> Request {
  Request { address: address.parse(typed), origin, elapsed }
}

// One response as `curl -i` prints it, once it's joined to the next by a newline.
pub fn response(code: Int, location: Str = "", cookies: [Text] = []) -> Text {
  var text = "HTTP/1.1 {code} Reason\n"
  if not location.is_empty() { text.add("Location: {location}\n") }
  for line in cookies { text.add("Set-Cookie: {line}\n") }
  text
}
