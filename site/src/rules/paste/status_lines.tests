import ../paste { Line, Paste, read }
import ./helpers { Header, Layout, server, spellings, ten, texts }
import ./responses { Response }

// On a line of its own.

test "a status line rules out bare cookies, even those above it" {
  (status, code) = each(
    ("HTTP/1.0 404 Not Found", 404),
    ("HTTP/2 200 ", 200),
    ("HTTP/3 103", 103),
    (" \t< HTTP/1.1 200 OK", 200),
  )
  expect read("a=1\n{status}\nb=2")
    == Paste { skipped: [1, 2, 3], responses: [Response { first_line: 2, last_line: 3, code }] }
}

test "a line that's only like a status line leaves bare cookies alone" {
  line = each(
    "HTTP/",
    "HTTP/2",
    "HTTP/ 200",
    "HTTP/x 200",
    "HTTP/1. 200",
    "HTTP/2 20",
    "HTTP/2 2000",
    "HTTP/2\t200",
    "HTTP/2 is faster",
    "http/2 200",
    "> GET / HTTP/2",
    "# HTTP/2 200",
  )
  expect read("{line}\na=1") == Paste { cookies: [Line { number: 2, text: "a=1" }], skipped: [1] }
}

// After other text.

fn codes(lines: [Text]) -> List<Int> {
  read(lines.join("\n")).responses.map(response => response.code)
}

test "a status line after other text needs a header below it" {
  header = each("Server: nginx", "\n\nvary:", "X-App.via:1", "age\t0", "< Age : 0", "date")
  expect codes(["okHTTP/2 302", header]) == [302]
  other = each("", "more", "a=1", "Not found: /x", ": 1", `{"a":1}`, "HTTP/2 200")
  expect not codes(["okHTTP/2 302", other]).has(302)
}

test "a status line doesn't count after a space, or on a line that begins as a header or a cookie" {
  before = each("see ", "see\t", "Via:", "X-App.via : 1", "via\t1", "a=", "a = 1; b", "app:a=1")
  expect codes(["{before}HTTP/1.1 302 Found", "Location: /x"]) == []
}

test "a status line's own reason may quote another" {
  expect codes(["{each("", "ok")}HTTP/1.1 502 Got HTTP/1.1 500", "Age: 0"]) == [502]
  expect codes(["HTTP/1.1 502 Got(HTTP/1.1 500)", "Age: 0"]) == [502]
}

test "no labeled cookie is lost to a status line that's in it" {
  label = spellings[each(0..spellings.size)].label("Set-Cookie")
  value = "{each("a=", "a=1; b", "nameless", "my name=", "[1]", "é")}HTTP/1.1 302 Found"
  (above, responses) = each(("", 0), ("HTTP/1.1 200 OK\n", 1))
  paste = read("{above}{label}{value}\nLocation: /x")
  expect paste.cookies.map(line => line.text) == [value] and paste.responses.size == responses
}

test "the body after an empty Set-Cookie may run into a status line" {
  paste = read("HTTP/2 200\nSet-Cookie:\n\nokHTTP/2 404\nAge: 0")
  expect paste.cookies == [] and paste.responses.map(response => response.code) == [200, 404]
}

// All that the verdicts, the trail and the Cookie header take from a paste: each response's code
// and Location, and each cookie's text, Date and response.
fn meaning(pasted: Str) -> (List<(Int, Text?)>, List<(Text, Moment?, Int)>) {
  Paste { cookies, responses, .. } = read(pasted)
  (
    responses.map(response => (response.code, response.location)),
    cookies.map(line => {
      (line.text, line.date, responses.count(response => response.first_line <= line.number))
    }),
  )
}

test "a value that's below its name may run into a status line" {
  (name, value) = each(("location", "/x"), ("Location:", "../x"), ("date", ten), ("Date:", "no"))
  above = "HTTP/2 302\nSet-Cookie: a=1\n{name}\n{value}"
  below = "HTTP/2 200 {ten}\nSet-Cookie: b=2"
  expect meaning("{above}{below}") == meaning("{above}\n{below}")
}

// What may be printed with no final newline, so that the next response runs on from it.
table Lead | written: Str {
  meter    | "  0     0    0     0    0     0      0      0 --:--:-- --:--:-- --:--:--     0"
  finished | "100 12.5M  100 12.5M    0     0  6400k      0  0:00:02  0:00:02 --:--:-- 6400k"
  word     | "ok"
  json     | `{"next":"/?a=1"}`
  page     | `<html lang="fr">déjà`
  sentence | "Not found: see /a=1"
  quoting  | `{"upstream":"HTTP/1.1 502 Bad Gateway"}`
}

// Below a status line that follows other text, a lone name only counts if it's a known one.
type FirstHeader = Header where it is not :other(_, _) or it == server

type Printed { lead: Lead?, code: u8, first: FirstHeader, rest: List<Header> }

// `joint` goes between each lead and its status line.
fn print_all(responses: [Printed], joint: Str) -> Text {
  responses
    .map(one => {
      lead = one.lead.map(lead => "{lead.written}{joint}") else ""
      var headers: List<Header> = [one.first] + one.rest

      // In a double-spaced paste, the next lead couldn't be told from that label's value.
      if headers[headers.size - 1].ends_with_label() { headers.push(server) }
      "{lead}HTTP/1.1 {200 + Int(one.code)} Reason\n{texts(headers).join("\n")}\n"
    })
    .join("\n")
}

test "a status line means the same after other text as on a line of its own" (
  responses: List<Printed>,
  layout: Layout,
) {
  apart = meaning(layout.apply(print_all(responses, "\n")))
  expect apart.0.size == responses.size
  expect meaning(layout.apply(print_all(responses, ""))) == apart
}
