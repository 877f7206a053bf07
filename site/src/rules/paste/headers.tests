import time
import ../paste { read }
import ./helpers { Header, Layout, Spelling, cookies_in, spellings, ten, texts, values }

// Date.

fn dates(lines: [Text]) -> List<Text?> {
  read(lines.join("\n")).cookies.map(line => line.date.map(date => time.format_http(date)))
}

test "a Date is read as an Expires date is" {
  written = each(ten, "Monday, 01-Jan-24 10:00:00 GMT", "Mon Jan  1 10:00:00 2024")
  expect dates(["Date{each(": ", "\n")}{written}", "a=1"]) == [some(ten)]
}

test "no other date is taken for the response's" {
  other = each("Expires: ", "X-Amz-Date: ", "last-modified\n", "> Date: ", "*  start date: ")
  expect dates(["{other}{ten}", "Set-Cookie: a=1"]) == [none]
  expect dates(["{each("date", "date:seen", "date\t")}=1; Expires={ten}"]) == [none]
}

test "an empty Date takes no date from the header or the cookie below it" {
  next = each(
    "Expires: ",
    "Last-Modified:",
    "expires\t",
    "expires\n",
    "set-cookie:b=2; Expires=",
    "SET-COOKIE : b=2; Expires=",
    "b=2; Expires=",
  )
  expect dates([each("", "HTTP/2 200"), "Set-Cookie: a=1", each("date", "Date:"), "{next}{ten}"])[0]
    is none
}

test "an empty Date takes no date from the body, from curl or from the next response" {
  next = each("\n", "*  expire date: ", "HTTP/1.1 200 ")
  expect dates(["HTTP/2 200", "Set-Cookie: a=1", "Date:", "{next}{ten}"]) == [none]
}

test "a Date below a label that has no value is no cookie" {
  above = each("Set-Cookie:", "vary:\nSet-Cookie")
  expect dates([above, "date:{each("", " ")}{ten}", "Set-Cookie: a=1"]) == [some(ten)]
  expect values([above, "date:soon"]) == []
}

test "each cookie has its own response's first Date, however that's labeled" (
  responses: List<List<Header>>,
  layout: Layout,
) {
  var lines = List<Text>(), expected = List<Moment?>()
  for index, headers in responses {
    if index > 0 { lines.push("HTTP/1.1 200 OK") }

    // With no status line, a value below its name is a bare cookie unless this marks it as
    // DevTools'.
    needs_mark = responses.size == 1 and headers.any(one => one is :other(_, :below | :colon_below))
    lines.append(texts(if needs_mark { headers + [:other(:length, :below)] } else { headers }))
    expected.grow_by(cookies_in(headers).size, headers.filter_map(one => one.moment()).first())
  }

  expect read(layout.apply(lines.join("\n"))).cookies.map(line => line.date) == expected
}

// Location.

fn locations(lines: [Text]) -> List<Text?> {
  read(lines.join("\n")).responses.map(response => response.location)
}

test "a Location may look like a header, a name or a cookie, however it's labeled" {
  label = spellings[each(0..spellings.size)].label("Location")
  value: Text = each("https://a.test/?b=c", "myapp://done", "//a.test:81", "done", "/ref=nav", "#a")
  expect locations(["HTTP/2 302", "{label}{value}"]) == [some(value)]
}

test "no other header is taken for the Location" {
  other = each("Content-Location: ", "> Location: ", "window.location = ", "x-location\n")
  expect locations(["Location: /before", "HTTP/2 302", "{other}/x"]) == [none]
}

test "an empty Location takes no value from the header below it" {
  next =
    each("Server: nginx", "server\tnginx", "Vary:", "set-cookie\na=1", "set-cookie:a=1", "date")
  expect locations(["HTTP/2 302", each("Location:", "location", "LOCATION :"), next]) == [none]
  expect locations(["HTTP/2 302", "Location:", "location://a.test"]) == [some("//a.test")]
}

test "an empty Location takes no value from the body, from curl or from the next response" {
  next = each("\nhttps://a.test/", "< \n/x", "* Connection closed", "Age:0", "HTTP/1.1 200 OK")
  expect locations(["HTTP/2 302", "Location:", next])[0] is none
}

test "a header whose value is Location doesn't make the next name an address" {
  expect locations([
    "HTTP/2 302", "access-control-expose-headers", "Location", "age", "0", "location", "/x",
  ]) == [some("/x")]
}

test "each response has its code, and its own first Location that isn't empty" (
  responses: List<(u8, List<Header>)>,
  layout: Layout,
) {
  var lines = List<Text>(), expected = List<(Int, Text?)>(), cookies = 0
  for (offset, headers) in responses {
    code = 200 + Int(offset)
    lines.push("HTTP/1.1 {code} Reason")
    lines.append(texts(headers))
    expected.push((code, headers.filter_map(one => one.address()).first()))
    cookies += cookies_in(headers).size
  }

  paste = read(layout.apply(lines.join("\n")))
  expect paste.responses.map(response => (response.code, response.location)) == expected
  expect paste.cookies.size == cookies
}

// Clear-Site-Data.

test "an empty Clear-Site-Data takes no list from a header, a cookie or the body" {
  next = each(`Via: "a", `, "via\t1, ", `a=1, `, "\n", "* a, ")
  expect read("HTTP/2 200\nClear-Site-Data:\n{next}\"cookies\"").clearing_lines == []
}

test "Clear-Site-Data's label is found as Date's is, and changes no cookie" (
  above: List<Header>,
  spelling: Spelling,
  layout: Layout,
) {
  start = (["HTTP/2 200"] + texts(above) + ["Age: 0"]).join("\n")
  paste = read(layout.apply("{start}\n{spelling.label("Clear-Site-Data")}\"cache\", \"*\""))
  expect paste.clearing_lines == [layout.apply("{start}\nnext").lines().size]
  expect paste.cookies == read(layout.apply(start)).cookies
}
