import time

fn values(lines: [Text]) -> List<Text> { read(lines.join("\n")).cookies.map(line => line.text) }

test "labeled and bare lines can be mixed" {
  expect values(["Set-Cookie: a=1; Path=/", "", "  b=2\r", "set-cookie:c=3", "Set-Cookie\td=4"])
    == ["a=1; Path=/", "b=2", "c=3", "d=4"]
  expect values(["app:session=1"]) == ["app:session=1"]
  expect read("") == Paste {}
}

test "the rest of a response is skipped" {
  lines: List<Text> = [
    "> Cookie: old=1",
    "< HTTP/2 200",
    "< content-type: text/html; charset=utf-8",
    "< Cache-Control:max-age=0",
    "< set-cookie: a=1",
    `<html lang="en">`,
  ]
  expect read(lines.join("\r\n")) == Paste {
    cookies: [Line { number: 5, text: "a=1" }],
    skipped: [1, 2, 3, 4, 6],
    responses: [Response { first_line: 2, last_line: 6, code: 200 }],
  }
}

// This is what `curl -v 2>&1` printed for a server that took over a second.
test "curl's progress meter doesn't hide the status line" {
  meter = "  0     0    0     0    0     0      0      0 --:--:--  0:00:01 --:--:--     0"
  expect values(["{meter}< HTTP/1.1 200 OK", "< Set-Cookie: s=1", "< ", "<script>", " s = 2;"])
    == ["s=1"]
}

test "a header isn't taken for a bare cookie" {
  expect values(["Cache-Control: max-age=0", "Cookie: a=1", "https://a.com/?b=1", "hello"]) == []
}

test "a name may be on the line above its value" {
  expect values([
    "cache-control", "max-age=0", "server:", "nginx", "set-cookie", "a=1", "vary", "Set-Cookie:",
    "b=2",
  ]) == ["a=1", "b=2"]
}

test "a label that's still being typed doesn't swallow the next line's label" {
  expect values(["Set-Cookie:", "Set-Cookie: a=1"]) == ["a=1"]
}

test "what follows an empty Set-Cookie header isn't its value" {
  next = each(
    "Content-Type: text/html",
    "Cache-Control:max-age=0",
    "Vary:",
    "HTTP/1.1 200 OK",
    "\ns=2",
    "\n\ns=2",
    "< \ns=2",
    "* Connection closed",
  )
  expect values(["HTTP/1.1 200 OK", "Set-Cookie: s=1", "Set-Cookie: ", next]) == ["s=1"]
}

test "a value below its label needn't look like a bare cookie" {
  value = each("nameless", "my name=1", "a=b: c")
  expect values(["HTTP/2 200", each("set-cookie", "Set-Cookie:"), value]) == [value]
  expect values(["HTTP/2 200", "set-cookie", "", "app:session=1"]) == ["app:session=1"]
}

test "a status line rules out bare cookies, even those above it" {
  (status, code) = each(
    ("HTTP/1.0 404 Not Found", 404),
    ("HTTP/2 200 ", 200),
    ("HTTP/3 103", 103),
    (" \t< HTTP/1.1 200 OK", 200),
  )
  expect read("a=1\n{status}\nb=2")
    == Paste { skipped: [1, 2, 3], responses: [Response { first_line: 2, last_line: 3, code }] }
}

test "a line that's only like a status line leaves bare cookies alone" {
  line = each(
    "HTTP/",
    "HTTP/2",
    "HTTP/ 200",
    "HTTP/x 200",
    "HTTP/1. 200",
    "HTTP/2 20",
    "HTTP/2 2000",
    "HTTP/2\t200",
    "HTTP/2 is faster",
    "http/2 200",
    "> GET / HTTP/2",
    "# HTTP/2 200",
  )
  expect read("{line}\na=1") == Paste { cookies: [Line { number: 2, text: "a=1" }], skipped: [1] }
}

// The ways to label a cookie, each of which is followed by its value.
table Label   | written: Str {
  usual       | "Set-Cookie: "
  tight       | "set-cookie:"
  loose       | "SET-COOKIE : "
  tabbed      | "Set-Cookie\t"
  above       | "set-cookie\n"
  colon_above | "Set-Cookie:\n"
}

// Other lines are strung together from these, which can't spell a label or a status line.
table Scrap | written: Str {
  word      | "s"
  pair      | "s=2"
  deletion  | "s=; Max-Age=0"
  equals    | " = "
  colon     | ":"
  tab       | "\t"
  tag       | "<p>"
  quotation | "// Set-Cookie: "
  protocol  | "HTTP/2 "
}

type Piece = cookie(Label) | other(List<Scrap>)

// What curl may print before a response's line.
table Margin | written: Str {
  plain      | ""
  verbose    | "< "
  timed      | "09:06:31.123456 < "
  waiting    | "  0     0    0     0    0     0      0      0 --:--:--  0:00:01 --:--:--     0< "
  uploaded   | "100 12.5M    0     0  100 12.5M      0  6400k  0:00:02  0:00:02 --:--:-- 6400k< "
}

type Layout { is_indented: Bool, margin: Margin, has_crlf: Bool, is_double_spaced: Bool }

fn Layout.apply(self, text: Str) -> Text {
  margin = "{if @is_indented { " \t" } else { "" }}{@margin.written}"
  ending = (if @has_crlf { "\r\n" } else { "\n" }).repeat(if @is_double_spaced { 2 } else { 1 })
  text.lines().map(line => "{margin}{line}").join(ending)
}

test "a whole response gives just its labeled cookies, in order" (
  before: List<Piece>,
  after: List<Piece>,
  layout: Layout,
) {
  var lines = List<Text>(), labeled = List<Text>()
  for index, piece in before + after {
    match piece {
      :cookie(label) => {
        lines.push("{label.written}c={index}; Path=/")
        labeled.push("c={index}; Path=/")
      }
      :other(scraps) => lines.push(scraps.map(scrap => scrap.written).join(""))
    }
  }

  lines.insert(before.size, "HTTP/1.1 200 OK")
  paste = read(layout.apply(lines.join("\n")))
  expect paste.cookies.map(line => line.text) == labeled
  expect paste.responses.size == 1
}

test "a one-word value doesn't put a copy from DevTools out of step" {
  lines: List<Text> = [
    "Request Method", "GET", "cache-control", "max-age=0", "set-cookie", "session=new", ":scheme",
    "https", "cookie", "session=old",
  ]
  expect read(lines.join("\n")) == Paste {
    cookies: [Line { number: 6, text: "session=new" }],
    skipped: [1, 2, 3, 4, 7, 8, 9, 10],
  }
}

test "a copy from DevTools that has no Set-Cookie has no cookie" {
  name = each("cache-control", "Content-Length:", "content-type", "Date:")
  expect values([name, "0", "alt-svc", `h3=":443"; ma=86400`]) == []
}

test "a header whose value is Set-Cookie doesn't make the next name a cookie" {
  expect values(["access-control-expose-headers", "Set-Cookie", "age", "0", "set-cookie", "a=1"])
    == ["a=1"]
}

test "an empty Set-Cookie doesn't take the next header, even with no status line" {
  expect values(["Set-Cookie: a=1", "Set-Cookie:", "Cache-Control: max-age=0"]) == ["a=1"]
  expect values(["set-cookie\ta=1", "set-cookie\t", "vary\tAccept"]) == ["a=1"]
}

test "an odd cookie below its label is still read after a one-word value" {
  value = each("nameless", "app:session=1", "a=b: c", "a=1:")
  expect values(["server", "nginx", each("set-cookie", "Set-Cookie:"), value]) == [value]
}

test "a bare cookie may follow a heading, or a cookie that's below its label" {
  expect values([each("Cookies:", "from the login page"), "a=1", "b=2"]) == ["a=1", "b=2"]
  expect values(["Set-Cookie:", "a=1", "b=2"]) == ["a=1", "b=2"]
}

// What DevTools shows around a response's cookies. Many of the values could pass for a bare
// cookie, or for a name.
table Other | title: Str                      | value: Str {
  url       | "Request URL"                   | "https://example.com/ref=nav"
  method    | "Request Method"                | "GET"
  status    | "Status Code"                   | "200 OK"
  alt_svc   | "alt-svc"                       | `h3=":443"; ma=86400`
  server    | "Server"                        | "nginx"
  hsts      | "Strict-Transport-Security"     | "max-age=31536000; preload"
  exposed   | "Access-Control-Expose-Headers" | "Set-Cookie"
  allowed   | "access-control-allow-headers"  | "set-cookie"
  vary      | "vary"                          | "Set-Cookie"
  no_list   | "access-control-expose-headers" | ""
  empty     | "x-empty"                       | ""
  path      | ":path"                         | "/ref=nav"
  scheme    | ":scheme"                       | "https"
  cookie    | "cookie"                        | "c=old; d=old"
}

type Row = cookie | empty_cookie | other(Other)

table Joint   | written: Str {
  colon       | ": "
  tab         | "\t"
  below       | "\n"
  colon_below | ":\n"
}

test "a copy from DevTools gives just its Set-Cookie rows, in order" (
  rows: List<Row>,
  joint: Joint,
  layout: Layout,
) {
  var lines = List<Text>(), labeled = List<Text>()
  for index, row in rows {
    match row {
      :cookie => {
        lines.push("set-cookie{joint.written}c={index}; Path=/")
        labeled.push("c={index}; Path=/")
      }
      // In the other forms, the next name may stand alone, just as a nameless cookie would.
      :empty_cookie => if joint == :colon { lines.push("set-cookie: ") }
      :other(other) => lines.push("{other.title}{joint.written}{other.value}")
    }
  }

  if labeled.is_empty() {
    lines.push("date{joint.written}Fri, 08 Jan 2027 12:00:00 GMT")
  }

  expect read(layout.apply(lines.join("\n"))).cookies.map(line => line.text) == labeled
}

const ten = "Mon, 01 Jan 2024 10:00:00 GMT"

fn dates(lines: [Text]) -> List<Text?> {
  read(lines.join("\n")).cookies.map(line => line.date.map(date => time.format_http(date)))
}

test "a Date is read as an Expires date is" {
  written = each(ten, "Monday, 01-Jan-24 10:00:00 GMT", "Mon Jan  1 10:00:00 2024")
  expect dates(["Date{each(": ", "\n")}{written}", "a=1"]) == [some(ten)]
}

test "no other date is taken for the response's" {
  other = each("Expires: ", "X-Amz-Date: ", "last-modified\n", "> Date: ", "*  start date: ")
  expect dates(["{other}{ten}", "Set-Cookie: a=1"]) == [none]
  expect dates(["{each("date", "date:seen", "date\t")}=1; Expires={ten}"]) == [none]
}

test "an empty Date takes no date from the header or the cookie below it" {
  next = each(
    "Expires: ",
    "Last-Modified:",
    "expires\t",
    "expires\n",
    "set-cookie:b=2; Expires=",
    "SET-COOKIE : b=2; Expires=",
    "b=2; Expires=",
  )
  expect dates([each("", "HTTP/2 200"), "Set-Cookie: a=1", each("date", "Date:"), "{next}{ten}"])[0]
    is none
}

test "an empty Date takes no date from the body, from curl or from the next response" {
  next = each("\n", "*  expire date: ", "HTTP/1.1 200 ")
  expect dates(["HTTP/2 200", "Set-Cookie: a=1", "Date:", "{next}{ten}"]) == [none]
}

test "a Date below a label that has no value is no cookie" {
  above = each("Set-Cookie:", "vary:\nSet-Cookie")
  expect dates([above, "date:{each("", " ")}{ten}", "Set-Cookie: a=1"]) == [some(ten)]
  expect values([above, "date:soon"]) == []
}

type Field = cookie(Label) | date(Label, seconds: u32) | bad_date(Label) | other(Other, Joint)

fn Label.named(self, name: Str) -> Text {
  @written
    .replace("Set-Cookie", name)
    .replace("set-cookie", name.lower_ascii())
    .replace("SET-COOKIE", name.upper_ascii())
}

fn Field.text(self) -> Text {
  match self {
    :cookie(label) => "{label.written}c=1; Expires={ten}"
    :date(label, seconds) => "{label.named("Date")}{time.format_http(Moment.from_seconds(seconds))}"
    :bad_date(label) => "{label.named("Date")}soon"
    :other(other, joint) => "{other.title}{joint.written}{other.value}"
  }
}

fn Field.moment(self) -> Moment? {
  if self is :date(_, seconds) { Moment.from_seconds(seconds) } else { none }
}

test "each cookie has its own response's first Date, however that's labeled" (
  responses: List<List<Field>>,
  layout: Layout,
) {
  var lines = List<Text>(), expected = List<Moment?>()
  for index, fields in responses {
    if index > 0 { lines.push("HTTP/1.1 200 OK") }
    first = fields.filter_map(field => field.moment()).first()
    for field in fields {
      lines.push(field.text())
      if field is :cookie(_) { expected.push(first) }
    }
  }

  // With no status line, a value below its name is a bare cookie unless this marks it as DevTools'.
  if responses is [only] and only.any(field => field is :other(_, :below | :colon_below)) {
    lines.push("content-length\n0")
  }

  expect read(layout.apply(lines.join("\n"))).cookies.map(line => line.date) == expected
}

fn locations(lines: [Text]) -> List<Text?> {
  read(lines.join("\n")).responses.map(response => response.location)
}

test "a Location may look like a header, a name or a cookie, however it's labeled" {
  label = Label.all[each(0..Label.all.size)].named("Location")
  value: Text = each("https://a.test/?b=c", "myapp://done", "//a.test:81", "done", "/ref=nav", "#a")
  expect locations(["HTTP/2 302", "{label}{value}"]) == [some(value)]
}

test "no other header is taken for the Location" {
  other = each("Content-Location: ", "> Location: ", "window.location = ", "x-location\n")
  expect locations(["Location: /before", "HTTP/2 302", "{other}/x"]) == [none]
}

test "an empty Location takes no value from the header below it" {
  next =
    each("Server: nginx", "server\tnginx", "Vary:", "set-cookie\na=1", "set-cookie:a=1", "date")
  expect locations(["HTTP/2 302", each("Location:", "location", "LOCATION :"), next]) == [none]
  expect locations(["HTTP/2 302", "Location:", "location://a.test"]) == [some("//a.test")]
}

test "an empty Location takes no value from the body, from curl or from the next response" {
  next = each("\nhttps://a.test/", "< \n/x", "* Connection closed", "Age:0", "HTTP/1.1 200 OK")
  expect locations(["HTTP/2 302", "Location:", next])[0] is none
}

test "a header whose value is Location doesn't make the next name an address" {
  expect locations([
    "HTTP/2 302", "access-control-expose-headers", "Location", "age", "0", "location", "/x",
  ]) == [some("/x")]
}

type Heading = cookie(Label) | location(Label, page: u8) | empty_location

test "each response has its code, and its own first Location that isn't empty" (
  responses: List<(u8, List<Heading>)>,
  layout: Layout,
) {
  var lines = List<Text>(), expected = List<(Int, Text?)>(), cookies = 0
  for (offset, headings) in responses {
    code = 200 + Int(offset)
    lines.push("HTTP/1.1 {code} Reason")
    var first: Text? = none
    for heading in headings {
      match heading {
        :cookie(label) => {
          lines.push("{label.written}c=1")
          cookies += 1
        }
        :location(label, page) => {
          lines.push("{label.named("Location")}https://a.test/{page}")
          if first is none { first = "https://a.test/{page}" }
        }
        :empty_location => lines.push("Location: ")
      }
    }

    expected.push((code, first))
  }

  paste = read(layout.apply(lines.join("\n")))
  expect paste.responses.map(response => (response.code, response.location)) == expected
  expect paste.cookies.size == cookies
}

// What may be printed with no final newline, so that the next response runs on from it.
table Lead | written: Str {
  meter    | "  0     0    0     0    0     0      0      0 --:--:-- --:--:-- --:--:--     0"
  finished | "100 12.5M  100 12.5M    0     0  6400k      0  0:00:02  0:00:02 --:--:-- 6400k"
  word     | "ok"
  json     | `{"next":"/?a=1"}`
  page     | `<html lang="fr">déjà`
  sentence | "Not found: see /a=1"
  quoting  | `{"upstream":"HTTP/1.1 502 Bad Gateway"}`
}

type Sent = cookie(Label) | date(Label, seconds: u32) | location(Label, page: u8) | empty_cookie

fn Sent.text(self) -> Text {
  match self {
    :cookie(label) => "{label.written}c=1"
    :date(label, seconds) => Field.date(label, seconds).text()
    :location(label, page) => "{label.named("Location")}https://a.test/{page}"
    :empty_cookie => "Set-Cookie:\nServer: nginx"
  }
}

type Printed { lead: Lead?, code: u8, first: Sent, rest: List<Sent> }

// `joint` goes between each lead and its status line.
fn print_all(responses: [Printed], joint: Str) -> Text {
  responses
    .map(one => {
      lead = one.lead.map(lead => "{lead.written}{joint}") else ""
      headers = ([one.first] + one.rest).map(header => header.text()).join("\n")
      "{lead}HTTP/1.1 {200 + Int(one.code)} Reason\n{headers}\n"
    })
    .join("\n")
}

// All that the verdicts, the trail and the Cookie header take from a paste: each response's code
// and Location, and each cookie's text, Date and response.
fn meaning(pasted: Str) -> (List<(Int, Text?)>, List<(Text, Moment?, Int)>) {
  Paste { cookies, responses, .. } = read(pasted)
  (
    responses.map(response => (response.code, response.location)),
    cookies.map(line => {
      (line.text, line.date, responses.count(response => response.first_line <= line.number))
    }),
  )
}

test "a status line means the same after other text as on a line of its own" (
  responses: List<Printed>,
  layout: Layout,
) {
  apart = meaning(layout.apply(print_all(responses, "\n")))
  expect apart.0.size == responses.size
  expect meaning(layout.apply(print_all(responses, ""))) == apart
}

test "no labeled cookie is lost to a status line that's in it" {
  label = Label.all[each(0..Label.all.size)].written
  value = "{each("a=", "a=1; b", "nameless", "my name=", "[1]", "é")}HTTP/1.1 302 Found"
  (above, responses) = each(("", 0), ("HTTP/1.1 200 OK\n", 1))
  paste = read("{above}{label}{value}\nLocation: /x")
  expect paste.cookies.map(line => line.text) == [value] and paste.responses.size == responses
}

fn codes(lines: [Text]) -> List<Int> {
  read(lines.join("\n")).responses.map(response => response.code)
}

test "a status line after other text needs a header below it" {
  header = each("Server: nginx", "\n\nvary:", "X-App.via:1", "age\t0", "< Age : 0", "date")
  expect codes(["okHTTP/2 302", header]) == [302]
  other = each("", "more", "a=1", "Not found: /x", ": 1", `{"a":1}`, "HTTP/2 200")
  expect not codes(["okHTTP/2 302", other]).has(302)
}

test "a status line doesn't count after a space, or on a line that begins as a header or a cookie" {
  before = each("see ", "see\t", "Via:", "X-App.via : 1", "via\t1", "a=", "a = 1; b", "app:a=1")
  expect codes(["{before}HTTP/1.1 302 Found", "Location: /x"]) == []
}

test "a status line's own reason may quote another" {
  expect codes(["{each("", "ok")}HTTP/1.1 502 Got HTTP/1.1 500", "Age: 0"]) == [502]
  expect codes(["HTTP/1.1 502 Got(HTTP/1.1 500)", "Age: 0"]) == [502]
}

test "a value that's below its name may run into a status line" {
  (name, value) = each(("location", "/x"), ("Location:", "../x"), ("date", ten), ("Date:", "no"))
  above = "HTTP/2 302\nSet-Cookie: a=1\n{name}\n{value}"
  below = "HTTP/2 200 {ten}\nSet-Cookie: b=2"
  expect meaning("{above}{below}") == meaning("{above}\n{below}")
}

test "the body after an empty Set-Cookie may run into a status line" {
  paste = read("HTTP/2 200\nSet-Cookie:\n\nokHTTP/2 404\nAge: 0")
  expect paste.cookies == [] and paste.responses.map(response => response.code) == [200, 404]
}

test "Clear-Site-Data's label is found as Date's is, and changes no cookie" (
  above: List<Field>,
  label: Label,
  layout: Layout,
) {
  start = (["HTTP/2 200"] + above.map(field => field.text()) + ["Age: 0"]).join("\n")
  paste = read(layout.apply("{start}\n{label.named("Clear-Site-Data")}\"cache\", \"*\""))
  expect paste.clearing_lines == [layout.apply("{start}\nnext").lines().size]
  expect paste.cookies == read(layout.apply(start)).cookies
}

test "an empty Clear-Site-Data takes no list from a header, a cookie or the body" {
  next = each(`Via: "a", `, "via\t1, ", `a=1, `, "\n", "* a, ")
  expect read("HTTP/2 200\nClear-Site-Data:\n{next}\"cookies\"").clearing_lines == []
}
