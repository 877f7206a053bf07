// The caution for a Clear-Site-Data header that makes Chrome delete cookies.
import test_tabs { css }
import ../rules/helpers as rule_helpers { response }
import ../rules/paste_box { PasteBox }
import ./helpers { add_second_box, answer_cautions, lines_field, tab_showing, tab_with, verdicts }

with test_tabs

fn caution_for(line: Int, from: Str, site: Str) -> Text {
  "Line {line} from {from} has Clear-Site-Data, so Chrome deletes all of {site}’s cookies there, including its subdomains’ and that response’s own. This page still shows them."
}

test "a sign-out that clears the site's cookies brings a caution, and changes nothing else" {
  set_time_limit(120s)
  logout = "https://www.example.com/logout"
  tab = tab_with(["session=1; Path=/"], from: "https://app.example.com/home")
  tab.type("Request to", "https://app.example.com/home")
  add_second_box(tab, ["HTTP/1.1 200 OK", `Clear-Site-Data: "cache", "cookies"`], from: logout)
  expect answer_cautions(tab) == [caution_for(2, logout, "example.com")]
  expect tab.is_visible("Cookie: session=1") and verdicts(tab) == ["Accepted"]

  for (list, count) in [(`"cache"`, 0), ("cookies", 0), (`"*"`, 1)] {
    tab.type(lines_field(2), "HTTP/1.1 200 OK\nClear-Site-Data: {list}")
    expect answer_cautions(tab) == List.filled(count, caution_for(2, logout, "example.com"))
  }

  tab.type(css("#sender-1"), "http://www.example.com/logout")
  expect answer_cautions(tab) == [] and tab.is_visible("Cookie: session=1")
}

test "each clearing in a chain has its own address, though there's no cookie to send" {
  set_time_limit(120s)
  header = `Clear-Site-Data: "cookies"`
  lines = [response(302, "http://localhost:3000/out"), header, response(200), header].join("\n")
  expect answer_cautions(tab_showing([PasteBox { address: "a.ada.github.io", lines }])) == [
    caution_for(4, "https://a.ada.github.io/", "ada.github.io"),
    "Line 7 from http://localhost:3000/out has Clear-Site-Data, so Chrome deletes all of localhost’s cookies there, including that response’s own. This page still shows them.",
  ]
}
