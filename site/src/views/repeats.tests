// What the page makes of a line that comes more than once.
import test_tabs { BrowserTab, css }
import ../rules/helpers as rule_helpers { response }
import ../rules/paste_box { PasteBox }
import ./helpers { add_second_box, round_trip, tab_showing, tab_with, verdicts }

with test_tabs

fn numbered_verdicts(tab: BrowserTab) -> List<Text> {
  (numbers, labels) = (tab.texts(css(".cookie .token")), verdicts(tab))
  List.filled_by(numbers.size, at => "{numbers[at]} {labels[at]}")
}

fn counts(tab: BrowserTab) -> List<Text> { tab.texts(css(".copies strong")) }

fn copies_on(tab: BrowserTab, card: Int) -> List<Text> {
  tab.texts(css("#cookie-{card} .copies li"))
}

fn leads_to(tab: BrowserTab, link: Str, card: Int) -> Bool {
  tab.click(css("{link} .cookie-link"))
  tab.is_focused(css("#cookie-{card}"))
}

test "a repeated line has its last copy's card, to which the others lead" {
  set_time_limit(120s)
  tab = round_trip(["a=1", "b=2", "a=1", "a=1"])
  expect numbered_verdicts(tab) == ["2 Accepted", "4 Accepted"]
    and counts(tab) == ["This line came 3 times."]
  expect copies_on(tab, 4)
    == ["#1 on line 1 from https://example.com/", "#3 on line 3 from https://example.com/"]
  expect tab.texts(css(".relation")) == []
  expect tab.texts(css(".fates li"))
    == ["1 a Repeated as #4", "2 b Accepted", "3 a Repeated as #4", "4 a Accepted"]
  expect leads_to(tab, ".fates li:nth-child(1)", 4) and leads_to(tab, ".fates li:nth-child(3)", 4)
  expect tab.is_visible("Cookie: a=1; b=2") and tab.texts(css(".answer h4")) == []
}

test "a sign-in that sends three lines eight times has three cards" {
  set_time_limit(120s)
  lines: List<Text> = ["session=abc; Path=/", "csrf=9f2; Path=/", "lb=node3; Path=/"]
  responses =
    List.filled_by(7, i => response(302, "/s{i + 1}", lines)) + [response(200, cookies: lines)]
  tab = round_trip([])
  tab.paste("Set-Cookie lines", responses.join("\n"))
  expect numbered_verdicts(tab) == ["22 Accepted", "23 Accepted", "24 Accepted"]
  expect counts(tab) == List.filled(3, Text("This line came 8 times."))
  expect tab.texts(css(".step:nth-child(1) .fates li"))
    == ["1 session Repeated as #22", "2 csrf Repeated as #23", "3 lb Repeated as #24"]
  expect tab.texts(css(".step:nth-child(2) .going li")) == ["1 session", "2 csrf", "3 lb"]
  expect tab.texts(css(".step:nth-child(2) .cookie-header"))
    == ["Cookie: session=abc; csrf=9f2; lb=node3"]
  expect leads_to(tab, ".step:nth-child(2) .going li:nth-child(2)", 23)
  expect tab.is_visible("3 of 3 cookies would be sent") and tab.texts(css(".answer h4")) == []
  expect tab.texts(css("#sent li")) == ["22 session", "23 csrf", "24 lb"]

  expect not tab.is_visible(css("#cookie-23 .copies ul"))
  tab.click(css("#cookie-23 summary"))
  expect tab.is_visible(css("#cookie-23 .copies ul"))
  expect copies_on(tab, 23) == List.filled_by(7, i => {
    "#{3 * i + 2} on line {6 * i + 4} from https://example.com/{if i > 0 { "s{i}" } else { "" }}"
  })
}

test "copies in two boxes share a card for as long as both are there" {
  set_time_limit(120s)
  tab = round_trip(["Set-Cookie: s=1; Path=/"])
  add_second_box(tab, ["    s=1; Path=/"])
  expect numbered_verdicts(tab) == ["2 Accepted"] and counts(tab) == ["This line came 2 times."]
  tab.click("Remove response 2")
  expect numbered_verdicts(tab) == ["1 Accepted"] and counts(tab) == []
  tab.click("Undo")
  expect numbered_verdicts(tab) == ["2 Accepted"] and counts(tab) == ["This line came 2 times."]
}

test "a shared card says what its first copy replaced" {
  set_time_limit(120s)
  tab = round_trip(["s=old", "s=new", "s=new", "s=; Max-Age=0"])
  expect numbered_verdicts(tab) == ["1 Replaced by #2", "3 Deleted by #4", "4 Deletes #3"]
  expect counts(tab) == ["This line came 2 times."]
  expect copies_on(tab, 3) == ["#2 on line 2 from https://example.com/"]
  expect tab.texts(css("#cookie-3 .relation")) == [
    "Replaces #1, which has the same name, domain and path.",
    "#4 came later with the same name, domain and path.",
  ]
  expect tab.texts(css("#not-kept .token")) == ["1", "3", "4"]
  expect tab.is_visible("The request has no Cookie header.")
}

test "a line that's left out twice is listed once, with its reason" {
  set_time_limit(120s)
  tab = round_trip(["a=1; SameSite=None", "a=1; SameSite=None"])
  expect numbered_verdicts(tab) == ["2 Rejected"] and counts(tab) == ["This line came 2 times."]
  expect tab.texts(css(".cookie .rejection"))
    == ["SameSite=None is only accepted together with Secure."]
  expect copies_on(tab, 2) == ["#1 on line 1 from https://example.com/"]
  expect tab.texts(css("#not-kept .title")) == ["2 a Rejected"]

  add_second_box(tab, ["b=1; Domain=köln.de", "b=1; Domain=köln.de"])
  expect tab.texts(css("#unjudged .title")) == ["4 b Not judged"]
}

test "lines that differ at all keep their cards" {
  set_time_limit(120s)
  tab = round_trip(["a=1; Path=/", "a=1; path=/", "a=2; Path=/"])
  expect numbered_verdicts(tab) == ["1 Replaced by #2", "2 Replaced by #3", "3 Accepted"]
    and counts(tab) == []
}

test "a copy that a step left behind leads to the shared card" {
  set_time_limit(120s)
  tab = round_trip([
    response(302, "/x", ["a=1; Path=/app"]),
    response(200, cookies: ["a=1; Path=/app"]),
  ])
  tab.click(css(".leaves summary"))
  expect test_tabs.becomes_true(5s, () => tab.texts(css(".leaves .cookie-link")) == ["1 a"])
  expect leads_to(tab, ".leaves", 2)
}

test "a cookie that's still in the browser keeps its card, though its line came again" {
  set_time_limit(120s)
  tab = round_trip(["s=1; Secure", "s=1; Secure"])
  add_second_box(tab, ["s=1; Secure"], from: "https://id.example.com/")
  expect numbered_verdicts(tab) == ["2 Accepted", "3 Accepted"]
  expect counts(tab) == ["This line came 3 times.", "This line came 3 times."]
  expect tab.texts(css("#sent li")) == ["2 s"] and tab.texts(css("#left-behind button")) == ["3 s"]

  tab.type(css("#sender-1"), "http://example.com/")
  expect numbered_verdicts(tab) == ["2 Accepted", "3 Rejected"] and leads_to(tab, "#sent", 2)
}

fn rest_on(tab: BrowserTab, card: Int) -> List<Text> {
  tab.texts(css("#cookie-{card} .copies .rest"))
}

test "a line that two hosts each sent twice came four times, on both of its cards" {
  set_time_limit(120s)
  tab = tab_with(["lb=1", "lb=1"], from: "https://login.example.com/")
  add_second_box(tab, ["lb=1", "lb=1"], from: "https://app.example.com/")
  expect numbered_verdicts(tab) == ["2 Accepted", "4 Accepted"]
  expect counts(tab) == ["This line came 4 times.", "This line came 4 times."]
  expect copies_on(tab, 2) == ["#1 on line 1 from https://login.example.com/"]
  expect copies_on(tab, 4) == ["#3 on line 1 from https://app.example.com/"]
  expect rest_on(tab, 2) == ["Card #4 has the rest."]
    and rest_on(tab, 4) == ["Card #2 has the rest."]
}

test "a card that lists no copy still counts those on other cards" {
  set_time_limit(120s)
  hosts = ["example.com", "id.example.com", "example.com"]
  tab = tab_showing(hosts.map(address => PasteBox { address, lines: "s=1; Path=/" }))
  expect numbered_verdicts(tab) == ["2 Accepted", "3 Accepted"]
  expect counts(tab) == ["This line came 3 times.", "This line came 3 times."]
  expect copies_on(tab, 2) == [] and copies_on(tab, 3) == ["#1 on line 1 from https://example.com/"]
  expect rest_on(tab, 2) == ["Card #3 has the rest."]
    and rest_on(tab, 3) == ["Card #2 has the rest."]

  tab.type(css("#sender-2"), "app.example.com")
  expect rest_on(tab, 2) == ["Cards #1 and #3 have the rest."]
  tab.type(css("#sender-1"), "example.com")
  tab.type(css("#sender-2"), "example.com")
  expect counts(tab) == ["This line came 3 times."] and rest_on(tab, 3) == []
}
