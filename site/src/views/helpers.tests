import json
import test_tabs { BrowserTab, css, open_tab }
import ../examples { Scenario }
import ../rules/history { Response }
import ../rules/question { Question }

pub fn tab_with(lines: [Text], from: Str = "https://www.example.com/auth/login") -> BrowserTab {
  tab = open_tab("/")
  tab.click("Start with your own")
  tab.type("Response from", from)
  tab.type("Set-Cookie lines", lines.join("\n"))
  tab
}

// The request goes to the address that sent the lines.
pub fn round_trip(lines: [Text]) -> BrowserTab {
  tab = tab_with(lines, from: "https://example.com/")
  tab.type("Request to", "https://example.com/")
  tab
}

pub fn add_second_box(tab: BrowserTab, lines: [Text], from: Str = "https://example.com/") {
  tab.click("Add a later response")
  tab.type(css("#sender-1"), from)
  tab.paste(css(".response + .response textarea"), lines.join("\n"))
}

// Loads the boxes from storage, which is quicker than typing them.
pub fn tab_showing(
  responses: [Response],
  question: Question = Question { address: "https://example.com/" },
) -> BrowserTab {
  tab = open_tab("/")
  tab.store(:session, "scenario", json.encode(Scenario { responses, question }))
  tab.reload()
  tab
}
