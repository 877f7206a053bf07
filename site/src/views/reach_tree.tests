import test_tabs { BrowserTab, css }
import ./helpers { lines_field, tab_with }

with test_tabs

// Reads each row as its label and its lanes, with a dot for a cookie that doesn't reach it.
fn drawing(tab: BrowserTab) -> List<Text> {
  width = tab.count(css(".names button"))
  lanes = tab.texts(css(".lane")).map(lane => if lane.is_empty() { "." } else { lane })
  labels = tab.texts(css(".place .name"))
  List.filled_by(labels.size, row => "{labels[row]} {lanes.chunk(row, width).join("")}")
}

test "each lane covers the rows that its cookie reaches" {
  tab = tab_with(
    ["host=0", "host=1", "wide=1; Domain=example.com", "app=1; Domain=example.com; Path=/app"],
    from: "https://example.com/",
  )
  expect tab.texts(css(".names button")) == ["2 host", "3 wide", "4 app"]
  expect drawing(tab) == ["example.com 23.", "/app 234", "sub.example.com .3.", "/app .34"]

  tab.type("Request to", "https://shop.example.com/apple")
  expect drawing(tab)
    == ["example.com 23.", "/app 234", "shop.example.com .3.", "/app .34", "/apple .3."]
  expect tab.texts(css(".asked .name")) == ["/apple"]
}

test "picking a row sends the request there, with the scheme and port that it had" {
  tab = tab_with(["a=1"])
  tab.click(css(".name", text: "/auth"))
  expect tab.value("Request to") == "https://www.example.com/auth"
  expect tab.is_visible("1 of 1 cookie would be sent")

  tab.type("Request to", "http://example.com:8080/x")
  tab.click(css(".name", text: "sub.www.example.com"))
  expect tab.value("Request to") == "http://sub.www.example.com:8080/"
  expect tab.is_visible("0 of 1 cookie would be sent")
}

test "a row that gains children shows them" {
  tab = tab_with(["a=1; Path=/a"], from: "http://10.0.0.1/")
  expect drawing(tab) == ["10.0.0.1 .", "/a 1"]
  tab.type("Set-Cookie lines", "a=1; Path=/a\nb=1; Path=/a/b")
  expect drawing(tab) == ["10.0.0.1 ..", "/a 1.", "/a/b 12"]
  tab.type("Set-Cookie lines", "")
  expect tab.is_visible("Once a cookie is accepted, its hosts and paths are drawn here.")
}

test "the rows stay put while they're picked, so that the typed address can be picked again" {
  tab = tab_with(["a=1"])
  tab.type("Request to", "https://shop.example.com/cart")
  before = drawing(tab)
  tab.click(css(".name", text: "/auth"))
  tab.click(css(".name", text: "example.com"))
  expect drawing(tab) == before and tab.texts(css(".asked .name")) == ["example.com"]
  tab.click(css(".name", text: "/cart"))
  expect tab.value("Request to") == "https://shop.example.com/cart"
}

test "the tree doesn't scroll the page away from what's being typed" {
  tab = tab_with(["a=1"])
  tab.resize(390, 500)
  tab.click(css(".name", text: "/auth"))
  tab.click("Request to")
  before = tab.bounding_box("Request to")
  tab.type("Request to", "https://shop.example.com/cart")
  test_tabs.wait(1s)
  expect tab.bounding_box("Request to") == before
}

test "the request keeps its row when the cookie that it was picked from changes" {
  tab = tab_with(["a=1; Path=/app"])
  tab.click(css(".name", text: "/app"))
  tab.click("Add a later response")
  tab.paste(lines_field(2), "b=1; Path=/\na=; Path=/app; Max-Age=0")
  expect tab.texts(css(".asked .name")) == ["/app"]
}
