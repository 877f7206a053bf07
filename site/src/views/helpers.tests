import test_tabs { BrowserTab, css, open_tab }

pub fn tab_with(lines: [Text], from: Str = "https://www.example.com/auth/login") -> BrowserTab {
  tab = open_tab("/")
  tab.click("Start with your own")
  tab.type("Response from", from)
  tab.type("Set-Cookie lines", lines.join("\n"))
  tab
}

// The request goes to the address that sent the lines.
pub fn round_trip(lines: [Text]) -> BrowserTab {
  tab = tab_with(lines, from: "https://example.com/")
  tab.type("Request to", "https://example.com/")
  tab
}

pub fn add_second_box(tab: BrowserTab, lines: [Text], from: Str = "https://example.com/") {
  tab.click("Add a later response")
  tab.type(css("#sender-1"), from)
  tab.paste(css(".response + .response textarea"), lines.join("\n"))
}
