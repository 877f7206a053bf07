// What the page tests share: ways to fill in the page, and to read back what it shows.
import json
import test_tabs { BrowserTab, css, open_tab }
import ../examples { Scenario }
import ../rules/helpers as rule_helpers { response }
import ../rules/paste_box { PasteBox }
import ../rules/question { Question }

pub fn tab_with(lines: [Text], from: Str = "https://www.example.com/auth/login") -> BrowserTab {
  tab = open_tab("/")
  tab.click("Start with your own")
  tab.type("Response from", from)
  tab.type("Set-Cookie lines", lines.join("\n"))
  tab
}

// The request goes to the address that sent the lines.
pub fn round_trip(lines: [Text]) -> BrowserTab {
  tab = tab_with(lines, from: "https://example.com/")
  tab.type("Request to", "https://example.com/")
  tab
}

pub fn add_second_box(tab: BrowserTab, lines: [Text], from: Str = "https://example.com/") {
  tab.click("Add a later response")
  tab.type(css("#sender-1"), from)
  tab.paste(lines_field(2), lines.join("\n"))
}

// Loads the boxes from storage, which is quicker than typing them.
pub fn tab_showing(
  boxes: [PasteBox],
  question: Question = Question { address: "https://example.com/" },
) -> BrowserTab {
  tab = open_tab("/")
  tab.store(:session, "scenario", json.encode(Scenario { boxes, question }))
  tab.reload()
  tab
}

pub fn open_example(tab: BrowserTab, title: Str) {
  tab.click("Examples")
  tab.click(title)
}

// Four responses, which lead from example.com through id.example.com to app.example.com.
pub fn sign_in() -> List<Text> {
  [
    response(302, "https://id.example.com/auth/start", ["state=1"]),
    response(302, "done", ["sso=2"]),
    response(302, "//app.example.com/home", [
      "session=3; Path=/",
      "user=4; Domain=example.com; Path=/",
    ]),
    response(200),
  ]
}

// Boxes are numbered from 1, as they are on the page.
pub fn in_box(number: Int, selector: Str) -> Text {
  css("[aria-label='Response {number}'] {selector}")
}

pub fn lines_field(box_number: Int) -> Text { in_box(box_number, "textarea") }

// A box's cautions include those in its trail.
pub fn box_cautions(tab: BrowserTab) -> List<Text> { tab.texts(css(".response .caution")) }

pub fn step_addresses(tab: BrowserTab) -> List<Text> { tab.texts(css(".step h4")) }
pub fn step_codes(tab: BrowserTab) -> List<Text> { tab.texts(css(".step .codes")) }

// The value of each step's Cookie header, or the words that say it has none.
pub fn step_headers(tab: BrowserTab) -> List<Text> {
  tab.texts(css(".sends > .cookie-header, .sends > .muted"))
    .map(text => text.replace("Cookie: ", ""))
}

pub fn card_titles(tab: BrowserTab) -> List<Text> { tab.texts(css(".cookie h3")) }
pub fn verdicts(tab: BrowserTab) -> List<Text> { tab.texts(css(".cookie .badge")) }

pub fn sent_names(tab: BrowserTab) -> List<Text> { tab.texts(css("#sent b")) }
pub fn why_not(tab: BrowserTab) -> List<Text> { tab.texts(css("#left-behind .reason")) }
pub fn answer_cautions(tab: BrowserTab) -> List<Text> { tab.texts(css(".answer .caution")) }
