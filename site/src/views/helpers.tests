import test_tabs { BrowserTab, open_tab }

pub fn tab_with(lines: [Text], from: Str = "https://www.example.com/auth/login") -> BrowserTab {
  tab = open_tab("/")
  tab.click("Start with your own")
  tab.type("Response from", from)
  tab.type("Set-Cookie lines", lines.join("\n"))
  tab
}
