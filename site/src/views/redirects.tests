// What the page makes of a chain of redirects.
import test_tabs { css }
import ../rules/helpers as rule_helpers { response }
import ./helpers {
  add_second_box, box_cautions, card_titles, round_trip, sign_in, step_addresses, step_codes,
  tab_with, verdicts,
}

with test_tabs

test "the cards, the tree and the answer credit each cookie to the address that sent it" {
  set_time_limit(120s)
  tab = tab_with(sign_in(), from: "https://example.com/login")
  tab.type("Request to", "https://id.example.com/auth/x")
  expect tab.texts(css(".cookie footer")) == [
    "Line 3 from https://example.com/login",
    "Line 7 from https://id.example.com/auth/start",
    "Line 11 from https://id.example.com/auth/done",
    "Line 12 from https://id.example.com/auth/done",
  ]
  expect tab.texts(css(".place:has(.asked) .reached")) == ["2", "3", "4"]
  expect tab.is_visible("Cookie: sso=2; session=3; user=4") and box_cautions(tab) == []

  tab.click("Add a later response")
  expect tab.value(css("#sender-1")) == "https://example.com/login"
}

const stop =
  "The chain stops at myapp://done, which isn’t an http or https address that this page can read."

test "a Location that can't be read stops the chain, and no other box" {
  set_time_limit(120s)
  tab = round_trip([
    response(302, "myapp://done", ["a=1; Path=/"]),
    response(200, cookies: ["b=2; Path=/"]),
  ])
  tab.type("Response from", "https://example.com/auth/login")
  add_second_box(tab, ["Set-Cookie: c=3"])
  expect box_cautions(tab) == ["{stop} Cookies in later responses get no cards: b on line 6."]
  expect card_titles(tab) == ["a=1", "c=3"] and tab.is_visible("Cookie: a=1; c=3")
  expect tab.count(css(".step")) == 1
}

test "the box's address isn't blamed for lines that are beyond a dead end" {
  tab = round_trip([response(302, "myapp://done"), response(200, cookies: ["b=2", "nameless"])])
  expect box_cautions(tab)
    == ["{stop} Cookies in later responses get no cards: b on line 5, one with no name on line 6."]
  tab.type("Response from", "")
  expect box_cautions(tab)
    == ["These lines are left out until you give the address that sent them."]
  expect tab.count(css(".trail")) == 0
}

test "below its label, a Location may look like a cookie, but not like a header" {
  set_time_limit(120s)
  tab = round_trip(["HTTP/1.1 302 Found", "Location: mailto:ann"])
  expect step_addresses(tab) == ["https://example.com/"]
  expect box_cautions(tab) == [stop.replace("myapp://done", "mailto:ann")]
  tab.type("Set-Cookie lines", "HTTP/1.1 302 Found\nLocation:\nmailto:ann")
  expect tab.count(css(".trail")) == 0 and tab.count(css(".caution")) == 0
  tab.type("Set-Cookie lines", "HTTP/1.1 302 Found\nLocation:\na=1")
  expect step_addresses(tab) == ["https://example.com/", "https://example.com/a=1"]
}

test "responses that aren't redirects keep the box's address, with a caution" {
  set_time_limit(120s)
  tab = round_trip([
    response(201, "https://example.org/", ["a=1"]),
    response(302, cookies: ["b=2"]),
    response(200, "https://example.org/", ["c=3"]),
  ])
  expect box_cautions(tab)
    == ["This holds 3 responses. If they came from different addresses, add each as its own."]
  expect tab.is_visible("Cookie: a=1; b=2; c=3") and tab.count(css(".trail")) == 0
}

test "a redirect is followed though curl's progress meter runs into it" {
  set_time_limit(120s)
  tab = tab_with([], from: "https://login.example.com/")
  meter = "  0     0    0     0    0     0      0      0 --:--:-- --:--:-- --:--:--     0"
  responses = [
    response(302, "https://app.example.com/home"),
    response(200, cookies: ["session=abc; Path=/"]),
  ]
  tab.paste("Set-Cookie lines", "{meter}{responses.join("\n")}")
  tab.type("Request to", "https://app.example.com/home")
  expect step_addresses(tab) == ["https://login.example.com/", "https://app.example.com/home"]
  expect tab.is_visible("Cookie: session=abc") and box_cautions(tab) == []
}

test "a response has its own Date though a body runs into it" {
  set_time_limit(120s)
  tab = round_trip([
    "HTTP/1.1 200 OK",
    "Date: Mon, 01 Jan 2024 10:00:00 GMT",
    "Set-Cookie: s=1",
    "",
    `{"ok":true}HTTP/1.1 200 OK`,
    "Date: Mon, 01 Jan 2024 10:05:00 GMT",
    "Set-Cookie: s=; Expires=Mon, 01 Jan 2024 10:04:59 GMT",
  ])
  expect verdicts(tab) == ["Deleted by #2", "Deletes #1"]
  expect tab.is_visible("The request has no Cookie header.")
  expect box_cautions(tab)
    == ["This holds 2 responses. If they came from different addresses, add each as its own."]
}

test "a status line in a header's value begins no response" {
  set_time_limit(120s)
  tab = round_trip([
    "HTTP/1.1 200 OK",
    "X-Upstream:HTTP/1.1 302 Found",
    "Location: /x",
    "Set-Cookie: a=HTTP/1.1 200 OK",
    "Set-Cookie: b=2",
  ])
  expect tab.is_visible("Cookie: a=HTTP/1.1 200 OK; b=2")
  expect tab.count(css(".trail")) == 0 and tab.count(css(".caution")) == 0
}

test "a status line in a body begins a response, unless its line begins as a header does" {
  set_time_limit(120s)
  tab = round_trip(["HTTP/1.1 200 OK", "", "<pre>HTTP/1.1 302 Found", "Location: /x"])
  expect box_cautions(tab)
    == ["This holds 2 responses. If they came from different addresses, add each as its own."]
  expect step_addresses(tab) == ["https://example.com/", "https://example.com/x"]
  expect step_codes(tab)[0] == "200, 302"
  tab.type("Set-Cookie lines", "HTTP/1.1 200 OK\n\nerror: 1HTTP/1.1 302 Found\nLocation: /x")
  expect tab.count(css(".trail")) == 0 and tab.count(css(".caution")) == 0
}
