// The cautions for a site that has more cookies, or larger ones, than Chrome keeps.
import test_tabs { BrowserTab, css }
import ../rules/paste_box { PasteBox }
import ./helpers {
  add_second_box, answer_cautions, in_box, lines_field, round_trip, tab_showing, verdicts,
}

with test_tabs

fn cookies(first: Int, last: Int) -> List<Text> {
  List.filled_by(last - first + 1, index => "c{first + index}=1")
}

fn caution_for(site: Str, count: Int) -> Text {
  "{site} has {count} cookies, which is over Chrome’s limit of 180 for a site. Chrome may have dropped some, though this answer drops none."
}

test "a site's 181st cookie brings a caution, and changes nothing else" {
  set_time_limit(120s)
  tab = round_trip([])
  add_second_box(tab, cookies(101, 181), from: "https://app.example.com/")
  tab.paste(lines_field(1), cookies(1, 100).join("\n"))
  expect answer_cautions(tab) == [caution_for("example.com", 181)]
  expect tab.is_visible("Cookie: {cookies(1, 100).join("; ")}")
  expect verdicts(tab).count(verdict => verdict == "Accepted") == 181

  tab.type(css("#sender-1"), "https://example.org/")
  expect answer_cautions(tab) == []
  tab.type(css("#sender-1"), "https://app.example.com/")
  for _ in "\nc181=1".chars { tab.press_in(lines_field(2), "backspace") }

  expect answer_cautions(tab) == [] and tab.is_visible("100 of 180 cookies would be sent")
}

test "each site that has over 180 Accepted cookies is named, whatever the request" {
  set_time_limit(5m)

  // Two hosts, and what they count under if they count together.
  senders: List<(Text, Text, Text?)> = [
    ("a.example.co.uk", "b.a.example.co.uk", "example.co.uk"),
    ("ada.github.io", "bob.github.io", none),
    ("github.io", "ada.github.io", none),
    ("amazonaws.com", "x.s3.amazonaws.com", none),
    ("localhost:3000", "http://localhost:4000", "localhost"),
    ("10.0.0.1", "10.0.0.1", "10.0.0.1"),
    ("10.0.0.1", "10.0.0.2", none),
  ]

  tab = round_trip([])
  add_second_box(tab, ["last=1; Max-Age=60"])
  tab.type("When it’s made", "1 hour later")

  // None of these three stays Accepted.
  tab.paste(lines_field(1), "c1=old\nbad=1; Partitioned\ngone=; Max-Age=0\n")
  tab.paste(lines_field(1), cookies(1, 180).join("\n"))
  for (first, second, shared) in senders {
    replace_text(tab, css("#sender-0"), first)
    replace_text(tab, css("#sender-1"), second)
    expect tab.is_visible("The request has no Cookie header.")
    expect answer_cautions(tab) == [shared].filter_map(site => caution_for(try site, 181))
  }

  replace_text(tab, lines_field(1), cookies(1, 181).join("\n"))
  replace_text(tab, lines_field(2), cookies(1, 182).join("\n"))
  expect answer_cautions(tab) == [caution_for("10.0.0.1", 181), caution_for("10.0.0.2", 182)]
}

// Typing would redraw every card for each character.
fn replace_text(tab: BrowserTab, field: Str, text: Str) {
  tab.press_in(field, "ctrl+a")
  tab.paste(field, text)
}

fn chunk(name: Str, letters: Int) -> Text {
  "{name}={"x".repeat(letters)}; Secure; SameSite=None; Partitioned; Path=/"
}

const too_large: Text = "example.com has 10,241 bytes of names and values in Partitioned cookies, which is over Chrome’s limit of 10,240 for a site in one partition. Chrome may have dropped some, though this answer drops none."

test "a partition's 10,241st byte brings a caution, and changes nothing else" {
  set_time_limit(120s)
  lines = [chunk("s0", 3411), chunk("s1", 3412), chunk("s2", 3412)]
  tab = round_trip([])
  tab.paste(lines_field(1), lines.join("\n"))
  expect answer_cautions(tab) == [too_large] and tab.is_visible("3 of 3 cookies would be sent")
  expect verdicts(tab) == ["Accepted", "Accepted", "Accepted"]

  replace_text(tab, lines_field(1), [lines[0], lines[1], chunk("s2", 3411)].join("\n"))
  expect answer_cautions(tab) == [] and tab.is_visible("3 of 3 cookies would be sent")
  replace_text(tab, lines_field(1), lines.join("\n").replace("; Partitioned", ""))
  expect answer_cautions(tab) == [] and tab.is_visible("3 of 3 cookies would be sent")

  replace_text(tab, lines_field(1), lines[..2].join("\n"))
  add_second_box(tab, [lines[2]])
  expect answer_cautions(tab) == [too_large]
  tab.click(in_box(2, "[type=checkbox]"))
  expect answer_cautions(tab) == [] and tab.is_visible("2 of 3 cookies would be sent")
}

test "subdomains count toward a partition's size" {
  set_time_limit(120s)
  tab = tab_showing([
    PasteBox { address: "a.example.com", lines: chunk("s0", 3411) },
    PasteBox { address: "b.example.com", lines: chunk("s1", 3412) },
    PasteBox { address: "c.example.com", lines: chunk("s2", 3412) },
  ])
  expect answer_cautions(tab) == [too_large]
}
