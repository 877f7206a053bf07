import test_tabs { css }
import ../words/labels
import ./helpers { round_trip, sent_names, tab_with, why_not }

with test_tabs

test "a subdomain and a lookalike path each get their reason" {
  set_time_limit(120s)
  tab = tab_with(
    [
      "host=1",
      "id=root; Domain=example.com",
      "id=app; Domain=example.com; Path=/app",
      "bad=1; Partitioned",
    ],
    from: "https://example.com/",
  )
  tab.type("Request to", "https://app.example.com/apple")
  expect tab.is_visible("1 of 3 cookies would be sent") and tab.is_visible("Cookie: id=root")
  expect why_not(tab) == [
    "It has no Domain, so it stays on example.com and never reaches a subdomain.",
    "/apple isn’t under its path, /app. Paths only match at a slash.",
  ]
  expect tab.texts(css("#not-kept .title")) == ["4 bad Rejected"]
  expect tab.texts(css("#same-site"))
    == ["The same site is any https page on example.com or a subdomain."]

  tab.type("Request to", "https://example.com/app/inbox")
  expect tab.is_visible("3 of 3 cookies would be sent") and why_not(tab) == []
  expect tab.has_text(css(".answer .caution"), "id is sent 2 times.")
  tab.click(css("#cookie-header button"))
  expect tab.copied() == "Cookie: id=app; host=1; id=root"
}

test "each kind of request from another site carries fewer cookies" {
  tab = tab_with([
    "strict=1; SameSite=Strict",
    "lax=1; SameSite=Lax",
    "unset=1",
    "none=1; SameSite=None; Secure",
  ])
  tab.type("Request to", "https://www.example.com/auth")
  expect sent_names(tab) == ["strict", "lax", "unset", "none"]
  expect tab.is_visible(css("#credentials"))
  tab.click("Another site, by a link")
  expect not tab.is_visible(css("#credentials"))
  expect sent_names(tab) == ["lax", "unset", "none"]
  tab.click("Another site, by a POST form")
  expect sent_names(tab) == ["unset", "none"]
  expect tab.is_visible("#3 has no SameSite, so Chrome only sends it here for its first 2 minutes.")

  tab.click("Another site, by a fetch, an image or a frame")
  expect sent_names(tab) == ["none"]
  expect why_not(tab) == [
    "SameSite=Strict keeps it off every request from another site.",
    "SameSite=Lax keeps it off other sites’ fetches, images and frames.",
    "It has no SameSite, so Chrome treats it as Lax and keeps it off other sites’ fetches, images and frames.",
  ]

  tab.click("Third-party cookies are blocked")
  expect sent_names(tab) == [] and tab.is_visible("The request has no Cookie header.")
  tab.click("The same site, or the address bar")
  expect sent_names(tab).size == 4
}

test "time, a restart and plain http each leave cookies behind" {
  set_time_limit(120s)
  tab = tab_with([
    "hour=1; Max-Age=3600; Expires=1 Jan 2100 00:00:00",
    "session=1",
    "safe=1; Secure; Max-Age=9999",
  ])
  tab.type("Request to", "https://www.example.com/auth")
  tab.type("When it’s made", "30 minutes later")
  expect sent_names(tab) == ["hour", "session", "safe"]

  tab.type("When it’s made", "1 hour later")
  tab.click("After a browser restart")
  tab.type("Request to", "http://www.example.com/auth")
  expect why_not(tab) == [
    "It expired 1 hour after it arrived.",
    "It was a session cookie, and went when the browser closed.",
    "It’s Secure, and this request is over plain http.",
  ]
}

test "a broken request address takes the old answer away" {
  tab = tab_with([])
  tab.type("Request to", "https://example.com")
  expect tab.is_visible("The browser has no cookies to send")
  tab.type("Request to", "https://")
  expect tab.is_visible("That doesn’t have a valid host name.") and tab.count(css(".answer")) == 0
}

test "a suggested line gets there when it's pasted back" {
  set_time_limit(120s)
  tab = tab_with(["session=1; Path=/; Secure", "__Host-a=1; Path=/; Secure"])
  tab.type("Request to", "https://shop.example.com/")
  tab.click("A line that would get there")
  expect tab.has_text(css("details small"), "Every subdomain of example.com would receive it.")
  tab.click(css("details button"))
  suggested = "Set-Cookie: session=1; Path=/; Secure; Domain=example.com"
  expect tab.copied() == suggested

  tab.type("Set-Cookie lines", suggested)
  expect sent_names(tab) == ["session"]
}

test "a suggested line comes with what each of its changes would cost" {
  set_time_limit(120s)
  tab = round_trip(["a=1; Path=/app; SameSite=Strict"])
  tab.type("Request to", "https://app.example.com/home")
  tab.click("Another site, by a link")
  tab.click("A line that would get there")
  expect tab.is_visible("Set-Cookie: a=1; Domain=example.com; Path=/; SameSite=Lax")
  expect tab.texts(css("details small")) == [
    "Every subdomain of example.com would receive it. Every path under / would receive it. Any site’s links would carry it. It doesn’t replace the old cookie, so expire that one too.",
  ]
}

test "a suggested line that only changes SameSite leaves no old cookie to expire" {
  set_time_limit(120s)
  tab = round_trip(["a=1; SameSite=Lax"])
  tab.click("Another site, by a POST form")
  tab.click("A line that would get there")
  expect tab.is_visible("Set-Cookie: a=1; SameSite=None; Secure")
  expect tab.texts(css("details small"))
    == ["Any site’s requests would carry it, so guard against forged ones."]
}

test "an attribute that's ignored gets a warning, and nothing on the page says that it's missing" {
  set_time_limit(120s)
  names = ["Domain", "Path", "Max-Age", "Expires", "SameSite"]
  value = each("", "=", "={"x".repeat(1025)}")
  tab = tab_with([])
  tab.paste("Set-Cookie lines", "a=1; {names.map(name => "{name}{value}").join("; ")}")
  expect tab.count(css(".cookie .caution")) == names.size

  for host in ["www", "shop"] {
    tab.type("Request to", "https://{host}.example.com/auth")
    for origin in request.Origin.all {
      tab.click(labels.origin_label(origin))
      said = tab.screen().lower_ascii()
      expect names.filter(name => said.contains("no {name.lower_ascii()}")) == []
    }
  }
}
