// Which lines are cookies. The tests in paste/ cover status lines and the other headers.
import ./paste/helpers { DevToolsJoint, Header, Layout, Part, Spelling, cookies_in, texts, values }

// Labeled and bare lines.

test "labeled and bare lines can be mixed" {
  expect values(["Set-Cookie: a=1; Path=/", "", "  b=2\r", "set-cookie:c=3", "Set-Cookie\td=4"])
    == ["a=1; Path=/", "b=2", "c=3", "d=4"]
  expect values(["app:session=1"]) == ["app:session=1"]
  expect read("") == Paste {}
}

test "a header isn't taken for a bare cookie" {
  expect values(["Cache-Control: max-age=0", "Cookie: a=1", "https://a.com/?b=1", "hello"]) == []
}

test "a name may be on the line above its value" {
  expect values([
    "cache-control", "max-age=0", "server:", "nginx", "set-cookie", "a=1", "vary", "Set-Cookie:",
    "b=2",
  ]) == ["a=1", "b=2"]
}

test "a value below its label needn't look like a bare cookie" {
  value = each("nameless", "my name=1", "a=b: c")
  expect values(["HTTP/2 200", each("set-cookie", "Set-Cookie:"), value]) == [value]
  expect values(["HTTP/2 200", "set-cookie", "", "app:session=1"]) == ["app:session=1"]
}

test "an odd cookie below its label is still read after a one-word value" {
  value = each("nameless", "app:session=1", "a=b: c", "a=1:")
  expect values(["server", "nginx", each("set-cookie", "Set-Cookie:"), value]) == [value]
}

test "a bare cookie may follow a heading, or a cookie that's below its label" {
  expect values([each("Cookies:", "from the login page"), "a=1", "b=2"]) == ["a=1", "b=2"]
  expect values(["Set-Cookie:", "a=1", "b=2"]) == ["a=1", "b=2"]
}

// An empty Set-Cookie.

test "a label that's still being typed doesn't swallow the next line's label" {
  expect values(["Set-Cookie:", "Set-Cookie: a=1"]) == ["a=1"]
}

test "what follows an empty Set-Cookie header isn't its value" {
  next = each(
    "Content-Type: text/html",
    "Cache-Control:max-age=0",
    "Vary:",
    "HTTP/1.1 200 OK",
    "\ns=2",
    "\n\ns=2",
    "< \ns=2",
    "* Connection closed",
  )
  expect values(["HTTP/1.1 200 OK", "Set-Cookie: s=1", "Set-Cookie: ", next]) == ["s=1"]
}

test "an empty Set-Cookie doesn't take the next header, even with no status line" {
  expect values(["Set-Cookie: a=1", "Set-Cookie:", "Cache-Control: max-age=0"]) == ["a=1"]
  expect values(["set-cookie\ta=1", "set-cookie\t", "vary\tAccept"]) == ["a=1"]
}

// Whole responses.

test "the rest of a response is skipped" {
  lines: List<Text> = [
    "> Cookie: old=1",
    "< HTTP/2 200",
    "< content-type: text/html; charset=utf-8",
    "< Cache-Control:max-age=0",
    "< set-cookie: a=1",
    `<html lang="en">`,
  ]
  expect read(lines.join("\r\n")) == Paste {
    cookies: [Line { number: 5, text: "a=1" }],
    skipped: [1, 2, 3, 4, 6],
    responses: [Response { first_line: 2, last_line: 6, code: 200 }],
  }
}

// This is what `curl -v 2>&1` printed for a server that took over a second.
test "curl's progress meter doesn't hide the status line" {
  meter = "  0     0    0     0    0     0      0      0 --:--:--  0:00:01 --:--:--     0"
  expect values(["{meter}< HTTP/1.1 200 OK", "< Set-Cookie: s=1", "< ", "<script>", " s = 2;"])
    == ["s=1"]
}

// Scraps can't be told from the value of an empty label, so they're only drawn among cookies.
type CookieOrScraps = Part where it is :cookie(_, _) | :scraps(_)

test "a whole response gives just its labeled cookies, in order" (
  before: List<CookieOrScraps>,
  after: List<CookieOrScraps>,
  layout: Layout,
) {
  var lines = texts(before + after)
  lines.insert(before.size, "HTTP/1.1 200 OK")
  paste = read(layout.apply(lines.join("\n")))
  expect paste.cookies.map(line => line.text) == cookies_in(before + after)
  expect paste.responses.size == 1
}

// Copies from DevTools.

test "a one-word value doesn't put a copy from DevTools out of step" {
  lines: List<Text> = [
    "Request Method", "GET", "cache-control", "max-age=0", "set-cookie", "session=new", ":scheme",
    "https", "cookie", "session=old",
  ]
  expect read(lines.join("\n")) == Paste {
    cookies: [Line { number: 6, text: "session=new" }],
    skipped: [1, 2, 3, 4, 7, 8, 9, 10],
  }
}

test "a copy from DevTools that has no Set-Cookie has no cookie" {
  name = each("cache-control", "Content-Length:", "content-type", "Date:")
  expect values([name, "0", "alt-svc", `h3=":443"; ma=86400`]) == []
}

test "a header whose value is Set-Cookie doesn't make the next name a cookie" {
  expect values(["access-control-expose-headers", "Set-Cookie", "age", "0", "set-cookie", "a=1"])
    == ["a=1"]
}

// DevTools joins every name to its value in the same way.
fn with_joint(row: Header, joint: DevToolsJoint) -> Header {
  match row {
    :cookie(spelling, attributes) => :cookie(Spelling { ..spelling, joint }, attributes)
    :date(spelling, seconds) => :date(Spelling { ..spelling, joint }, seconds)
    :bad_date(spelling) => :bad_date(Spelling { ..spelling, joint })
    :location(spelling, page) => :location(Spelling { ..spelling, joint }, page)
    :other(other, _) => :other(other, joint)
    else => row
  }
}

test "a copy from DevTools gives just its Set-Cookie rows, in order" (
  rows: List<Header>,
  joint: DevToolsJoint,
  layout: Layout,
) {
  labeled = cookies_in(rows)

  // With no Set-Cookie, it takes a header such as Date to mark the copy as DevTools'.
  var all = copy rows
  if labeled.is_empty() {
    all.push(:date(Spelling { casing: :lower, joint }, 1_799_409_600))
  }

  lines = texts(all.map(row => with_joint(row, joint)))
  expect read(layout.apply(lines.join("\n"))).cookies.map(line => line.text) == labeled
}
