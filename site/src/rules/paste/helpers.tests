// What the tests of a paste share, which is mainly a way to generate its lines.
import time
import ../paste { read }

pub const ten = "Mon, 01 Jan 2024 10:00:00 GMT"

pub fn values(lines: [Text]) -> List<Text> { read(lines.join("\n")).cookies.map(line => line.text) }

pub type Casing = usual | lower | upper

fn Casing.apply(self, name: Str) -> Text {
  match self {
    :usual => name
    :lower => name.lower_ascii()
    :upper => name.upper_ascii()
  }
}

// What comes between a header's name and its value.
pub table Joint | written: Str {
  colon         | ": "
  tab           | "\t"
  below         | "\n"
  colon_below   | ":\n"
  tight         | ":"
  loose         | " : "
}

pub type DevToolsJoint = Joint where it is not :tight | :loose

// A way to write a label, which its value then follows.
pub data Spelling { casing: Casing, joint: Joint }

pub const spellings: List<Spelling> =
  Casing.all.flat_map(casing => Joint.all.map(joint => Spelling { casing, joint }))

pub fn Spelling.label(self, name: Str) -> Text { "{@casing.apply(name)}{@joint.written}" }

pub table Attributes | written: Str {
  bare               | ""
  path               | "; Path=/"
  dated              | "; Expires={ten}"
}

// What DevTools shows around a response's cookies. Many of the values could pass for a bare
// cookie, or for a name.
pub table Other | title: Str                      | value: Str {
  url           | "Request URL"                   | "https://example.com/ref=nav"
  method        | "Request Method"                | "GET"
  status        | "Status Code"                   | "200 OK"
  alt_svc       | "alt-svc"                       | `h3=":443"; ma=86400`
  server        | "Server"                        | "nginx"
  length        | "content-length"                | "0"
  hsts          | "Strict-Transport-Security"     | "max-age=31536000; preload"
  exposed       | "Access-Control-Expose-Headers" | "Set-Cookie"
  allowed       | "access-control-allow-headers"  | "set-cookie"
  vary          | "vary"                          | "Set-Cookie"
  no_list       | "access-control-expose-headers" | ""
  empty         | "x-empty"                       | ""
  path          | ":path"                         | "/ref=nav"
  scheme        | ":scheme"                       | "https"
  cookie        | "cookie"                        | "c=old; d=old"
}

// Other lines are strung together from these, which can't spell a label or a status line.
pub table Scrap | written: Str {
  word          | "s"
  pair          | "s=2"
  deletion      | "s=; Max-Age=0"
  equals        | " = "
  colon         | ":"
  tab           | "\t"
  tag           | "<p>"
  quotation     | "// Set-Cookie: "
  protocol      | "HTTP/2 "
}

// One header, or one line of other text.
pub type Part =
  | cookie(Spelling, Attributes)
  | empty_cookie(Casing)
  | date(Spelling, seconds: u32)
  | bad_date(Spelling)
  | location(Spelling, page: u8)
  | empty_location(Casing)
  | other(Other, DevToolsJoint)
  | scraps(List<Scrap>)

pub type Header = Part where it is not :scraps(_)

// A header that can't be taken for anything else.
pub const server: Header = :other(:server, :colon)

pub fn Part.moment(self) -> Moment? {
  if self is :date(_, seconds) { Moment.from_seconds(seconds) } else { none }
}

pub fn Part.address(self) -> Text? {
  if self is :location(_, page) { "https://a.test/{page}" } else { none }
}

// A cookie's value is `at`, its place among the parts, so that a test can tell if it has moved.
fn Part.text(self, at: Int) -> Text {
  match self {
    :cookie(spelling, attributes) => "{spelling.label("Set-Cookie")}c={at}{attributes.written}"
    :empty_cookie(casing) => "{casing.apply("Set-Cookie")}: "
    :date(spelling, seconds) =>
      "{spelling.label("Date")}{time.format_http(Moment.from_seconds(seconds))}"
    :bad_date(spelling) => "{spelling.label("Date")}soon"
    :location(spelling, page) => "{spelling.label("Location")}https://a.test/{page}"
    :empty_location(casing) => "{casing.apply("Location")}: "
    :other(other, joint) => "{other.title}{joint.written}{other.value}"
    :scraps(scraps) => scraps.map(scrap => scrap.written).join("")
  }
}

// Whether its last line is a label with no value.
pub fn Part.ends_with_label(self) -> Bool {
  self is :empty_cookie(_)
    | :empty_location(_)
    | :other(:exposed | :allowed | :vary, :below | :colon_below)
}

// A lone name, or "location:https://…", can't be told from the value of a label that's above it.
fn could_be_label_and_value(above: Part, below: Part) -> Bool {
  match below {
    :other(_, joint) => joint != :colon and above is :empty_cookie(_) | :empty_location(_)
    :location(spelling, _) if spelling.joint == :tight =>
      above.ends_with_label() and above is not :empty_location(_)
    :date(spelling, _) | :bad_date(spelling) | :location(spelling, _) =>
      spelling.joint == :below and above is :empty_cookie(_)
    else => false
  }
}

// Each part's text, with another header after it if the next could be taken for its value.
pub fn texts(parts: [Part]) -> List<Text> {
  List.filled_by(parts.size, at => {
    is_unclear = parts.get(at + 1) is some(below) and could_be_label_and_value(parts[at], below)
    if is_unclear { "{parts[at].text(at)}\n{server.text(at)}" } else { parts[at].text(at) }
  })
}

// The cookies that `texts` wrote.
pub fn cookies_in(parts: [Part]) -> List<Text> {
  var found = List<Text>()
  for at, part in parts {
    if part is :cookie(_, attributes) { found.push("c={at}{attributes.written}") }
  }

  found
}

// What curl may print before a response's line.
pub table Margin | written: Str {
  plain          | ""
  verbose        | "< "
  timed          | "09:06:31.123456 < "
  waiting        | "  0     0    0     0    0     0      0      0 --:--:--  0:00:01 --:--:--     0< "
  uploaded       | "100 12.5M    0     0  100 12.5M      0  6400k  0:00:02  0:00:02 --:--:-- 6400k< "
}

pub data Layout { is_indented: Bool, margin: Margin, has_crlf: Bool, is_double_spaced: Bool }

pub fn Layout.apply(self, text: Str) -> Text {
  margin = "{if @is_indented { " \t" } else { "" }}{@margin.written}"
  ending = (if @has_crlf { "\r\n" } else { "\n" }).repeat(if @is_double_spaced { 2 } else { 1 })
  text.lines().map(line => "{margin}{line}").join(ending)
}
