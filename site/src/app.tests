import test_tabs { css, open_tab }

test "an empty page says where the cards will go" with test_tabs {
  tab = open_tab("/")
  expect tab.count(css(".cookie")) == 0
  expect tab.is_visible("Each Set-Cookie line that you paste gets a card here.")
}
