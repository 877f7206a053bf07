import test_tabs { css }
import ./helpers { card_titles, round_trip, tab_with, verdicts, why_not }

with test_tabs

test "a card explains the domain, path, lifetime and restrictions" {
  set_time_limit(120s)
  tab = tab_with([
    "Set-Cookie: plain=1",
    "full=2; Domain=.example.com; Path=/app; Max-Age=5400; Secure; HttpOnly; SameSite=Strict;"
      + " Expires=Thu, 01 Jan 1970 00:00:00 GMT",
    "long=3; Path=/app/; Expires=1 Jan 2100 00:00:00; SameSite=None; Secure; Partitioned",
  ])
  expect card_titles(tab) == ["plain=1", "full=2", "long=3"]
  expect tab.texts(css(".domain strong"))
    == ["Only www.example.com", "example.com and its subdomains", "Only www.example.com"]
  expect tab.texts(css(".path strong")) == ["/auth and below", "/app and below", "/app/ and below"]
  expect tab.is_visible("That includes /app/x, but not /appx.")
  expect tab.is_visible("The last slash leaves out /app itself.")
  expect tab.texts(css(".lifetime strong"))
    == ["Until the browser closes", "1 hour 30 minutes", "400 days"]
  expect tab.is_visible("Max-Age beats Expires, which says 1 Jan 1970, 00:00 UTC.")
  expect tab.texts(css("#cookie-1 .limit strong")) == ["No SameSite", "Not Secure"]
  expect tab.texts(css("#cookie-2 .limit strong")) == ["SameSite=Strict", "Secure", "HttpOnly"]
  expect tab.texts(css("#cookie-3 .limit strong")) == ["SameSite=None", "Secure", "Partitioned"]
}

test "cards say which lines replace, delete and miss each other" {
  tab = tab_with([
    "a=1; Path=/", "a=2; Path=/", "a=3; Path=/app", "a=; Max-Age=0", "b=1", "b=; Max-Age=0",
  ])
  expect verdicts(tab)
    == ["Replaced by #2", "Accepted", "Accepted", "Already expired", "Deleted by #6", "Deletes #5"]
  expect tab.texts(css("#cookie-2 .relation")) == [
    "Replaces #1, which has the same name, domain and path.",
    "Stays separate from #3, because their paths differ.",
  ]
  expect tab.texts(css("#cookie-4 .relation")) == [
    "Doesn’t delete #2, because their paths differ.",
    "Doesn’t delete #3, because their paths differ.",
  ]
}

test "a rejected line gives every reason, and a slip is pointed out" {
  tab = tab_with(["a=<b>; Domain=com; SameSite=None", "b=1; MaxAge=60"])
  expect verdicts(tab) == ["Rejected", "Accepted"]
  expect tab.texts(css(".cookie .rejection")) == [
    "Domain=com would reach other people’s sites. The widest that’s allowed here is example.com.",
    "SameSite=None is only accepted together with Secure.",
  ]
  expect tab.texts(css(".cookie .caution")) == ["MaxAge isn’t a cookie attribute, so it’s ignored."]
}

test "a card doesn't deny or misquote what its line says" {
  tab = tab_with(["a=1; SameSite=Non; Domain=", "b=1; Domain=..example.com"])
  expect tab.texts(css("#cookie-1 .limit strong")) == ["No usable SameSite", "Not Secure"]
  expect tab.is_visible("It has no usable Domain, so it never reaches a subdomain.")
  expect tab.has_text(css("#cookie-2 .rejection"), "can’t set Domain=..example.com.")
}

test "an international Domain isn't judged, unless the line has another fault" {
  tab = tab_with(
    [
      "a=1; Domain=münchen.de",
      "b=2; Domain=xn--mnchen-3ya.de",
      "c=3; Domain=münchen.de; SameSite=None",
    ],
    from: "https://xn--mnchen-3ya.de/",
  )
  tab.type("Request to", "https://www.xn--mnchen-3ya.de/")
  expect verdicts(tab) == ["Not judged", "Accepted", "Rejected"]
  expect tab.texts(css(".cookie .rejection"))
    == ["SameSite=None is only accepted together with Secure."]
  expect tab.is_visible("Cookie: b=2")

  doubt = "This page can’t tell whether Chrome accepts Domain=münchen.de, which has a character outside ASCII. Write it in its xn-- form to have it judged."
  expect tab.texts(css(".cookie .caution")) == [doubt]

  // The answer doesn't say that the browser lacks it.
  expect tab.texts(css("#not-kept .title")) == ["3 c Rejected"]
  expect tab.texts(css("#unjudged .title")) == ["1 a Not judged"]
  expect tab.texts(css("#unjudged .reason")) == [doubt]
}

test "a backtick is shown as it was pasted" {
  set_time_limit(120s)
  tab = round_trip(["a=1; Path=/`x", "b=1; Domain=a`b.test"])
  expect tab.texts(css(".path strong code")) == ["/`x"]
  expect why_not(tab) == ["/ isn’t under its path, /`x."]
  expect tab.texts(css(".rejection code")) == ["example.com", "Domain=a`b.test"]
  expect not tab.screen().contains("\u{02cb}")
}
