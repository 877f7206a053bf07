import ./address
import ./helpers { play }
import ./paste_box { PasteBox }
import ./request { Origin, Request }

const recorded: Str = embed "recorded.txt"

fn header_for(question: Str, boxes: [PasteBox]) -> Text {
  [origin, to] = question.words().list() else panic("a question has an origin and an address")
  asked = Request {
    address: address.parse(to),
    origin: Origin.from_name(origin) else panic("that isn't an origin"),
  }

  request.header_value(request.sent(play(boxes).jar.cookies, asked))
}

test "the rules give the Cookie headers that Chromium sent" {
  cases = recorded.split_text("\n# ")
  var boxes = List<PasteBox>(), sender = PasteBox {}, date_header = ""
  for line in cases[each(1..cases.size)].lines() {
    if line.strip_prefix("from ")?.cut(' ') is some((origin, some(from))) {
      sender = PasteBox { address: from, is_embedded: origin == "embedded" }
    } else if line.strip_prefix("date ") is some(date) {
      date_header = "Date: {date}\n"
    } else if line.strip_prefix("set ") is some(text) {
      boxes.push(PasteBox { ..sender, lines: "{date_header}Set-Cookie: {text}" })
    } else if line.strip_prefix("ask ")?.cut_text(" =>") is some((question, some(answer))) {
      expect (question, header_for(question, boxes)[..]) == (question, answer.trim())
    }
  }
}
