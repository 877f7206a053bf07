// Which cautions appear together, where, and in what order.
import test_tabs { css }
import ../rules/paste_box { PasteBox }
import ../rules/question { Question }
import ./helpers {
  answer_cautions, box_cautions, round_trip, sent_names, step_headers, tab_showing,
}

with test_tabs

const sent_twice: Text =
  "s is sent 2 times. The server isn’t told which is which, and may read the wrong one."

fn cleared(line: Int, from: Str) -> Text {
  "Line {line} from {from} has Clear-Site-Data, so Chrome deletes all of example.com’s cookies there, including its subdomains’ and that response’s own. This page still shows them."
}

test "the answer cautions about the jar first, and then about what's sent" {
  set_time_limit(120s)
  large = List.filled_by(3, i => {
    "s{i}={"x".repeat(3500)}; Secure; SameSite=None; Partitioned; Path=/"
  })

  logout = "https://example.com/logout"
  tab = tab_showing(
    [
      PasteBox {
        address: "https://example.com/",
        lines: "s=1; Path=/\ns=2; Domain=example.com\n{large.join("\n")}",
      },
      PasteBox { address: logout, lines: "HTTP/1.1 200 OK\nClear-Site-Data: \"cookies\"" },
    ],
    question: Question { address: "https://example.com/", origin: :form_post },
  )
  expect sent_names(tab) == ["s", "s", "s0", "s1", "s2"]
  expect answer_cautions(tab) == [
    cleared(2, logout),
    "example.com has 10,506 bytes of names and values in Partitioned cookies, which is over Chrome’s limit of 10,240 for a site in one partition. Chrome may have dropped some, though this answer drops none.",
    sent_twice,
    "#1 has no SameSite, so Chrome only sends it here for its first 2 minutes.",
    "#2 has no SameSite, so Chrome only sends it here for its first 2 minutes.",
  ]
  expect tab.texts(css("#cookie-header ~ .caution")) == answer_cautions(tab)[2..]
}

test "a step has no caution for Clear-Site-Data, or for a name that's sent twice" {
  set_time_limit(120s)
  tab = round_trip([
    "HTTP/1.1 302 Found",
    "Location: /home",
    "Set-Cookie: s=1",
    "Set-Cookie: s=2; Domain=example.com",
    `Clear-Site-Data: "*"`,
  ])
  expect step_headers(tab) == ["No Cookie header", "s=1; s=2"] and box_cautions(tab) == []
  expect answer_cautions(tab) == [cleared(5, "https://example.com/"), sent_twice]
}

test "two cookies with no name aren't a name that's sent twice" {
  set_time_limit(120s)
  tab = round_trip(["Set-Cookie: x", "Set-Cookie: y; Domain=example.com"])
  expect tab.is_visible("Cookie: x; y") and sent_names(tab) == ["(no name)", "(no name)"]
  expect answer_cautions(tab) == []
  for number in 1..=2 {
    expect tab.texts(css("#cookie-{number} .caution"))
      == ["It has no name, which browsers don’t all handle alike."]
  }
}
