// What the page makes of a response's Date. The tests' own clock is in 2027.
import test_tabs { BrowserTab, css }
import ./helpers { add_second_box, round_trip, verdicts, why_not }

with test_tabs

const ten = "Mon, 01 Jan 2024 10:00:00 GMT"
const eleven = "Mon, 01 Jan 2024 11:00:00 GMT"
const by_date = "Expires says 1 Jan 2024, 11:00 UTC. That’s counted from the response’s Date, 1 Jan 2024, 10:00 UTC."
const by_clock = "Expires says 1 Jan 2024, 11:00 UTC. That’s counted by your clock, since no usable Date header came with it."

fn lifetimes(tab: BrowserTab) -> List<Text> { tab.texts(css(".lifetime strong")) }
fn sources(tab: BrowserTab) -> List<Text> { tab.texts(css(".lifetime small")) }

test "an old capture of a sign-in replaces the session, which lasts for its hour" {
  tab = round_trip(["Set-Cookie: s=old"])
  add_second_box(tab, ["HTTP/1.1 200 OK", "Date: {ten}", "Set-Cookie: s=new; Expires={eleven}"])
  expect verdicts(tab) == ["Replaced by #2", "Accepted"]
  expect lifetimes(tab) == ["Until the browser closes", "1 hour"] and sources(tab)[1] == by_date
  expect tab.texts(css(".lane.reached")) == ["2"]
  expect tab.is_visible("Cookie: s=new")

  tab.type("When it’s made", "30 minutes later")
  expect tab.is_visible("Cookie: s=new")
  tab.type("When it’s made", "1 hour later")
  expect why_not(tab) == ["It expired 1 hour after it arrived."]
}

test "a copy from DevTools may have its Date below the cookie" {
  tab = round_trip(["set-cookie", "s=new; Expires={eleven}", "date", ten])
  expect verdicts(tab) == ["Accepted"] and lifetimes(tab) == ["1 hour"]
}

test "a response doesn't borrow the Date of the redirect before it" {
  set_time_limit(120s)
  tab = round_trip([
    "HTTP/1.1 302 Found",
    "Date: {ten}",
    "Set-Cookie: a=1; Expires={eleven}",
    "",
    "HTTP/1.1 200 OK",
    "Set-Cookie: b=2; Expires={eleven}",
  ])
  expect verdicts(tab) == ["Accepted", "Already expired"] and tab.is_visible("Cookie: a=1")
  expect sources(tab) == [by_date, by_clock]
}

test "an Expires that equals the Date has passed, and Max-Age still wins" {
  set_time_limit(120s)
  tab = round_trip([
    "< HTTP/2 200",
    "< date: Fri, 01 Jan 2100 10:00:00 GMT",
    "< set-cookie: a=1; Expires=Fri, 01 Jan 2100 10:00:00 GMT",
    "< set-cookie: b=2; Max-Age=3600; Expires=Fri, 01 Jan 2100 09:00:00 GMT",
  ])
  expect verdicts(tab) == ["Already expired", "Accepted"]
  expect lifetimes(tab) == ["Already over", "1 hour"] and tab.is_visible("Cookie: b=2")
  expect sources(tab) == [
    "Expires says 1 Jan 2100, 10:00 UTC. That’s counted from the response’s Date, 1 Jan 2100, 10:00 UTC.",
    "Max-Age beats Expires, which says 1 Jan 2100, 09:00 UTC.",
  ]
}

test "a Date that can't be read leaves Expires to the user's clock" {
  tab = round_trip(["HTTP/1.1 200 OK", "Date: soon", "Set-Cookie: s=new; Expires={eleven}"])
  expect verdicts(tab) == ["Already expired"] and sources(tab) == [by_clock]
}

test "a Date that begins with its time of day counts beside its label, but not below it" {
  set_time_limit(120s)
  (date, cookie) = ("10:00:00 01 Jan 2024", "Set-Cookie: a=1; Expires={eleven}")
  tab = round_trip(["HTTP/1.1 200 OK", "Date: {date}", cookie])
  expect verdicts(tab) == ["Accepted"] and tab.is_visible("Cookie: a=1")
  tab.type("Set-Cookie lines", "HTTP/1.1 200 OK\nDate:\n{date}\n{cookie}")
  expect verdicts(tab) == ["Already expired"]
}

test "the first Date counts, for the cookie and for the line that's suggested" {
  set_time_limit(120s)
  tab = round_trip([
    "HTTP/1.1 200 OK",
    "Date: {ten}",
    "Set-Cookie: s=new; Expires={eleven}",
    "",
    "Date: Mon, 01 Jan 2024 12:00:00 GMT",
  ])
  expect verdicts(tab) == ["Accepted"] and lifetimes(tab) == ["1 hour"]

  tab.type("Request to", "https://app.example.com/")
  expect why_not(tab)
    == ["It has no Domain, so it stays on example.com and never reaches a subdomain."]
  tab.click("A line that would get there")
  expect tab.is_visible("Set-Cookie: s=new; Expires={eleven}; Domain=example.com")
}
