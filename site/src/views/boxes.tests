import test_tabs { css }
import ./helpers { card_titles, lines_field, round_trip, tab_with, verdicts }

with test_tabs

test "a later response replaces a cookie, until the earlier one is removed" {
  tab = tab_with(["a=1; Domain=example.com; Path=/"])
  tab.click("Add a later response")
  expect tab.is_focused(css("#sender-1"))
  tab.type(css("#sender-1"), "https://app.example.com/")
  tab.type(lines_field(2), "a=2; Domain=example.com")
  expect tab.texts(css(".fates li")) == ["1 a Replaced by #2", "2 a Accepted"]

  tab.click("Remove response 1")
  expect tab.value("Response from") == "https://app.example.com/"
  expect tab.value("Set-Cookie lines") == "a=2; Domain=example.com"
  expect card_titles(tab) == ["a=2"]
  expect not tab.is_visible("Remove response 1")
}

test "lines wait for an address that can be read" {
  tab = tab_with(["a=1"], from: "ftp://example.com")
  expect tab.is_visible("Cookies only travel over http, https, ws and wss.")
  expect tab.is_visible("These lines are left out until you give the address that sent them.")
  expect tab.count(css(".cookie")) == 0

  tab.type("Response from", "example.com")
  expect tab.is_visible("This has no scheme, so it’s taken to be https.")
  tab.click(css(".fates button"))
  expect tab.is_focused(css("#cookie-1"))
}

test "skipped lines and responses that no redirect joins are pointed out" {
  tab = tab_with(["HTTP/2 201", "location: /?a=b", "set-cookie: a=1", "", "HTTP/2 200"])
  expect tab.texts(css(".skipped")) == ["Found no Set-Cookie on lines 1–2, 5."]
  expect tab.has_text(css(".response .caution"), "This holds 2 responses.")
  expect tab.texts(css(".cookie footer")) == ["Line 3 from https://www.example.com/auth/login"]
}

test "an embedded response loses the cookies that aren't SameSite=None" {
  tab = tab_with(["a=1", "b=1; SameSite=None; Secure"])
  tab.click("This answered a fetch or a frame on another site")
  expect tab.texts(css(".fates li")) == ["1 a Rejected", "2 b Accepted"]
}

test "a response's Remove button is in its top right corner" {
  tab = tab_with([])
  tab.click("Add a later response")
  (button, field) = (tab.bounding_box("Remove response 1"), tab.bounding_box(css("#sender-0")))
  expect button.x > field.x + field.width / 2 and button.y + button.height <= field.y
}

const login_page: List<Text> = [
  "HTTP/1.1 200 OK",
  "Set-Cookie: s=1; Path=/",
  "Content-Type: text/html",
  "",
  "<script>",
  "  window.dataLayer = window.dataLayer || [];",
  "  s = document.createElement('script');",
  "</script>",
  "<meta",
  `  name="viewport"`,
  `  content="width=device-width"`,
  "/>",
]

test "a response's body isn't taken for cookies" {
  set_time_limit(120s)
  tab = round_trip(login_page)
  expect card_titles(tab) == ["s=1"] and verdicts(tab) == ["Accepted"]
  expect tab.is_visible("Cookie: s=1")
  expect tab.is_visible("Found no Set-Cookie on lines 1, 3, 5–12.")
}

test "nothing around curl's headers is taken for a cookie" {
  lines: List<Text> = [
    "TOKEN=xyz",
    "> GET / HTTP/2",
    "< HTTP/2 200",
    "< set-cookie: session=abc; Path=/",
    "<",
    "access_token=abc&scope=repo",
  ]
  tab = round_trip([])
  tab.paste("Set-Cookie lines", lines.join(each("\n", "\r\n")))
  expect card_titles(tab) == ["session=abc"] and tab.is_visible("Cookie: session=abc")
}

test "a response with no Set-Cookie gets no card" {
  tab = round_trip(["HTTP/1.1 200 OK", "", "session=abc"])
  expect card_titles(tab) == []
  expect tab.is_visible("Found no Set-Cookie on lines 1, 3.")
  expect tab.is_visible("The browser has no cookies to send")
}

test "a body deletes nothing, and a labeled line counts after a blank one" {
  tab = round_trip([
    "HTTP/1.1 302 Found", "Set-Cookie: a=1", "", "a=; Max-Age=0", "HTTP/1.1 200 OK", "",
    "Set-Cookie: b=2",
  ])
  expect verdicts(tab) == ["Accepted", "Accepted"]
  expect tab.is_visible("Cookie: a=1; b=2")
  expect tab.has_text(css(".response .caution"), "This holds 2 responses.")
}

test "a whole response may have a label above its value" {
  expect round_trip(["HTTP/2 200", "set-cookie", "a=1"]).is_visible("Cookie: a=1")
}

test "a status line in one box leaves the bare cookies in another" {
  set_time_limit(120s)
  tab = round_trip(login_page)
  tab.click("Add a later response")
  tab.type(lines_field(2), "Set-Cookie: a=1\n\nb=2")
  expect card_titles(tab) == ["s=1", "a=1", "b=2"] and tab.is_visible("Cookie: s=1; a=1; b=2")
}

test "a cookie's value isn't a status line" {
  tab = round_trip(["proto=HTTP/1.1 200", "b=2"])
  expect card_titles(tab) == ["proto=HTTP/1.1 200", "b=2"]
  expect tab.is_visible("Cookie: proto=HTTP/1.1 200; b=2")
}

test "the request's own Cookie header, in a copy from DevTools, replaces nothing" {
  tab = round_trip(["set-cookie", "session=new", ":scheme", "https", "cookie", "session=old"])
  expect card_titles(tab) == ["session=new"] and tab.is_visible("Cookie: session=new")
  expect tab.is_visible("Found no Set-Cookie on lines 3–6.")
}
