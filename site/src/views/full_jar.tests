// The caution for a site that has more cookies than Chrome keeps.
import test_tabs { BrowserTab, css }
import ./helpers { add_second_box, round_trip }

with test_tabs

fn cookies(first: Int, last: Int) -> List<Text> {
  List.filled_by(last - first + 1, index => "c{first + index}=1")
}

fn cautions(tab: BrowserTab) -> List<Text> { tab.texts(css(".answer .caution")) }

fn caution_for(site: Str, count: Int) -> Text {
  "{site} has {count} cookies, which is over Chrome’s limit of 180 for a site. Chrome may have dropped some, though this answer drops none."
}

test "a site's 181st cookie brings a caution, and changes nothing else" {
  set_time_limit(120s)
  tab = round_trip([])
  add_second_box(tab, cookies(101, 181), from: "https://app.example.com/")
  tab.paste(css("[aria-label='Response 1'] textarea"), cookies(1, 100).join("\n"))
  expect cautions(tab) == [caution_for("example.com", 181)]
  expect tab.is_visible("Cookie: {cookies(1, 100).join("; ")}")
  expect tab.texts(css(".cookie .badge")).count(verdict => verdict == "Accepted") == 181

  tab.type(css("#sender-1"), "https://example.org/")
  expect cautions(tab) == []
  tab.type(css("#sender-1"), "https://app.example.com/")
  for _ in "\nc181=1".chars {
    tab.press_in(css(".response + .response textarea"), "backspace")
  }

  expect cautions(tab) == [] and tab.is_visible("100 of 180 cookies would be sent")
}
