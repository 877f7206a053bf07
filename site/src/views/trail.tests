import test_tabs { BrowserTab, becomes_true, css, open_tab }
import ../rules/chain { Start }
import ../rules/helpers as rule_helpers { response }
import ../rules/paste_box { PasteBox }
import ../rules/question { Question }
import ../rules/request { Origin }
import ./helpers {
  add_second_box, answer_cautions, box_cautions, in_box, lines_field, open_example, round_trip,
  sign_in, step_addresses, step_codes, step_headers, tab_showing, tab_with, verdicts,
}

with test_tabs

const nothing: Text = "No Cookie header"
const not_pasted: Text = "Its response wasn’t pasted."

fn step_kinds(tab: BrowserTab) -> List<Text> { tab.texts(css(".step .kind")) }

fn in_step(tab: BrowserTab, number: Int, selector: Str) -> List<Text> {
  tab.texts(css(".step:nth-child({number}) {selector}"))
}

fn open_reasons(tab: BrowserTab, number: Int) {
  tab.click(css(".step:nth-child({number}) .leaves > details > summary"))
  expect becomes_true(5s, () => not in_step(tab, number, ".reason").is_empty())
}

type Spelling = plain | location_last | verbose

fn respell(text: Text, spelling: Spelling) -> Text {
  lines = text.lines()
  match spelling {
    :plain => text
    :location_last => "{lines.sorted_by(line => line.starts_with("Location")).join("\n")}\n"
    :verbose => lines
      .map(line => "< {line}\n")
      .join("")
      .replace("Location", "location")
      .replace("Set-Cookie", "set-cookie")
  }
}

test "each step of a sign-in shows what it sent, left behind and got back" {
  set_time_limit(120s)
  spelling = each(Spelling.plain, :location_last, :verbose)
  tab = tab_with([], from: "https://example.com/login")
  tab.paste("Set-Cookie lines", sign_in().map(one => respell(one, spelling)).join("\n"))
  tab.type("Request to", "https://id.example.com/auth/x")
  expect tab.is_visible("Cookie: sso=2; session=3; user=4") and box_cautions(tab) == []
  expect tab.texts(css(".step-number")) == ["1", "2", "3", "4"]
  expect step_addresses(tab) == [
    "https://example.com/login",
    "https://id.example.com/auth/start",
    "https://id.example.com/auth/done",
    "https://app.example.com/home",
  ]
  expect step_kinds(tab) == ["Same-site", "Same-site", "Same-site", "Same-site"]
  expect step_headers(tab) == [nothing, nothing, "sso=2", "user=4"]
  expect step_codes(tab) == ["302", "302", "302", "200"]
  expect in_step(tab, 3, ".fates li") == ["3 session Accepted", "4 user Accepted"]
  expect tab.texts(css(".leaves summary"))
    == ["#1 state", "#1 state", "#1 state, #2 sso, #3 session"]

  open_reasons(tab, 4)
  expect in_step(tab, 4, "li:last-child .reason")
    == ["It has no Domain, so it only goes back to id.example.com."]
  tab.click(css(".step li:last-child summary"))
  expect tab.is_visible("Set-Cookie: session=3; Path=/; Domain=example.com")
}

test "a step sees the cookies as they stood then, whatever the request's form says" {
  set_time_limit(120s)
  tab = round_trip(["Set-Cookie: s=old"])
  responses = [response(302, "/b", ["s=new"]), response(302, "/c", ["s=; Max-Age=0"])]
  add_second_box(tab, responses, from: "https://example.com/a")
  expect step_headers(tab) == ["s=old", "s=new", nothing]
    and step_codes(tab) == ["302", "302", not_pasted]
  expect verdicts(tab) == ["Replaced by #2", "Deleted by #3", "Deletes #2"]

  trails = tab.texts(css(".trail"))
  tab.click("After a browser restart")
  expect trails.size == 1 and tab.texts(css(".trail")) == trails
}

test "a step's suggestion goes by the cookies that were there then" {
  set_time_limit(120s)
  tab = round_trip([
    response(302, "/x", ["id=admin; Path=/admin"]),
    response(302, "/y", ["id=user"]),
    response(200, cookies: ["id=; Path=/admin; Max-Age=0"]),
  ])
  open_reasons(tab, 2)
  open_reasons(tab, 3)
  expect in_step(tab, 2, "li summary") == ["A line that would get there"]
  expect in_step(tab, 3, ".reason") == ["/y isn’t under its path, /admin."]
  expect in_step(tab, 3, "li summary") == []
}

test "a relative Location is resolved against the address that redirected" {
  set_time_limit(120s)
  tab = tab_with([response(302, "../x")], from: "https://example.com/auth/login")
  expect step_addresses(tab)[1] == "https://example.com/x"
  tab.type("Set-Cookie lines", response(302, "app.example.com/home"))
  expect step_addresses(tab)[1] == "https://example.com/auth/app.example.com/home"
  tab.type("Set-Cookie lines", response(302, "?next=https://example.org/"))
  expect step_addresses(tab)[1] == "https://example.com/auth/login"
  tab.type("Set-Cookie lines", response(302, "myapp://done"))
  expect step_codes(tab) == ["302"] and tab.texts(css(".caution code")) == ["myapp://done"]
}

test "a 1xx belongs to the step of the response that follows it" {
  tab = round_trip([response(100), response(302, "/x"), response(200)])
  expect step_codes(tab) == ["100, 302", "200"] and box_cautions(tab) == []
}

test "a loop is judged to its end, with a caution from 20 redirects on" {
  set_time_limit(120s)
  count = each(19, 20, 50)
  tab = round_trip([])
  responses = List.filled_by(count, i => response(302, "/", ["n={i + 1}"]))
  tab.paste("Set-Cookie lines", responses.join("\n"))
  expect step_headers(tab) == [nothing] + List.filled_by(count, i => "n={i + 1}")
  if count == 19 {
    expect box_cautions(tab) == []
  } else {
    expect box_cautions(tab)
      == ["Chrome gives up at about 20 redirects, though every step is judged here."]
  }
}

test "the example loses its Strict session, unless it's begun from the address bar" {
  set_time_limit(120s)
  tab = open_tab("/")
  open_example(tab, "A session lost between redirects")
  expect step_kinds(tab) == ["Same-site", "Another site’s link", "Another site’s link"]
  expect step_headers(tab)[2] == "seen=2" and in_step(tab, 3, "summary") == ["#1 session"]
  open_reasons(tab, 3)
  expect in_step(tab, 3, ".reason")
    == ["SameSite=Strict keeps it off every request from another site."]

  tab.type("How it began", "The address bar")
  expect step_headers(tab)[2] == "session=1; seen=2"
  tab.reload()
  expect step_headers(tab)[2] == "session=1; seen=2" and tab.value("How it began") == "address_bar"
  tab.click("Start with your own")
  tab.click("Undo")
  expect step_headers(tab)[2] == "session=1; seen=2" and tab.value("How it began") == "address_bar"
}

test "a chain is same-site again after a detour, but not with another scheme" {
  set_time_limit(120s)
  tab = open_tab("/")
  open_example(tab, "A session lost between redirects")
  detour = response(302, "https://id.example.org/password")
  tab.type("Set-Cookie lines", "{detour}\n{tab.value("Set-Cookie lines")}")
  tab.type("Response from", "http://www.example.com/login")
  expect step_headers(tab)[3] == "seen=2"
  tab.type("Response from", "https://www.example.com/login")
  expect step_headers(tab)[3] == "session=1; seen=2"
  tab.type("How it began", "Another site’s link")
  expect step_headers(tab)[3] == "seen=2"
}

test "a POST lasts through a 307 and ends at a 303, and a fetch never ends" {
  set_time_limit(120s)
  tab = round_trip([
    "Set-Cookie: lax=1; SameSite=Lax",
    "Set-Cookie: plain=2",
    "Set-Cookie: strict=3; SameSite=Strict",
    "Set-Cookie: none=4; SameSite=None; Secure",
  ])
  responses = [response(307, "/a"), response(303, "/b"), response(307, "/c", ["late=5"])]
  add_second_box(tab, responses, from: "https://example.com/paid")
  tab.type("How it began", "Another site’s POST form")
  expect step_kinds(tab)[1] == "Another site’s POST form"
    and step_kinds(tab)[2] == "Another site’s link"
  posted: List<Text> = [
    "plain=2; none=4",
    "plain=2; none=4",
    "lax=1; plain=2; none=4",
    "lax=1; plain=2; none=4; late=5",
  ]
  expect step_headers(tab) == posted
  tab.type("When it’s made", "1 hour later")
  expect step_headers(tab) == posted

  tab.click(in_box(2, "[type=checkbox]"))
  tab.click("Another site, by a fetch, an image or a frame")
  tab.click("Third-party cookies are blocked")
  expect step_headers(tab) == ["none=4", "none=4", "none=4", "none=4"]
  expect step_kinds(tab)[3] == "Another site’s fetch" and not tab.is_visible("How it began")
  expect in_step(tab, 3, ".fates li") == ["5 late Rejected"]
}

test "a box that was saved before there were trails begins the default way" {
  tab = open_tab("/")
  box =
    `{"address":"example.com","lines":"HTTP/2 302\nlocation: //example.org","is_embedded":false}`
  tab.store(:session, "scenario", "\{\"responses\":[{box}]}")
  tab.reload()
  expect step_kinds(tab) == ["Same-site", "Another site’s link"]
}

test "on a phone, a long token doesn't hide which cookies a step sent" {
  set_time_limit(120s)
  token = "t".repeat(600)
  tab = round_trip([])
  tab.resize(390, 800)
  tab.paste("Set-Cookie lines", response(302, "/app/home", [
    "token={token}",
    "csrf=9f2",
    "tab=1; Path=/app",
  ]))
  expect in_step(tab, 2, ".going li") == ["3 tab", "1 token", "2 csrf"]
  expect not tab.overflows_horizontally(css("html"))
    and not tab.overflows_horizontally(css(".going"))

  expect not tab.is_visible(css(".cookie-header"))
  tab.click("The whole Cookie header")
  expect tab.is_visible(css(".cookie-header"))
  expect in_step(tab, 2, ".cookie-header") == ["Cookie: tab=1; token={token}; csrf=9f2"]
  expect not tab.overflows_horizontally(css(".cookie-header"))
}

test "a step that's far into a huge chain still names its cookies, and has links once it's opened" {
  set_time_limit(120s)
  tab = round_trip([])
  responses = List.filled_by(60, i => response(302, "/", ["c{i + 1}=1"]))
  tab.paste("Set-Cookie lines", responses.join("\n"))
  expect in_step(tab, 60, ".going li") == List.filled_by(59, i => "{i + 1} c{i + 1}")
  expect in_step(tab, 61, ".going li") == []

  tab.click(css(".many summary"))
  expect tab.texts(css(".many summary"))
    == [List.filled_by(60, i => "#{i + 1} c{i + 1}").join(", ")]
  expect becomes_true(5s, () => {
    in_step(tab, 61, ".going li") == List.filled_by(60, i => "{i + 1} c{i + 1}")
  })
}

test "ten long steps don't push the page past a phone's edge" {
  set_time_limit(120s)
  tab = round_trip([])
  tab.resize(320, 800)
  long = "x".repeat(60)
  responses =
    List.filled_by(9, i => response(302, "//{long}.example.com/{long}{i}", ["{long}{i}={long}"]))
  tab.paste("Set-Cookie lines", responses.join("\n"))
  open_reasons(tab, 10)
  tab.click(css(".step li summary"))
  expect not tab.overflows_horizontally(css("html"))
    and not tab.overflows_horizontally(css(".trail"))
}

test "a step warns that another site's POST only gets the session for 2 minutes" {
  set_time_limit(120s)
  caution: Text = "#1 has no SameSite, so Chrome only sends it here for its first 2 minutes."
  tab = round_trip(["session=1; Secure"])
  add_second_box(tab, [response(302, "/thanks")], from: "https://example.com/paid")
  tab.type("How it began", "Another site’s POST form")
  expect step_headers(tab) == ["session=1", "session=1"] and tab.is_visible(css(".step .caution"))
  expect in_step(tab, 1, ".caution") == [caution] and in_step(tab, 2, ".caution") == []

  tab.type(lines_field(2), response(307, "/thanks"))
  expect in_step(tab, 1, ".caution") == [caution] and in_step(tab, 2, ".caution") == [caution]

  tab.type(lines_field(1), "session=1; Secure; SameSite=None")
  expect step_headers(tab) == ["session=1", "session=1"] and box_cautions(tab) == []

  tab.type(lines_field(1), "a=1\nb=1; SameSite=Non\nc=1")
  expect in_step(tab, 1, ".caution") == [
    "#1 and #3 have no SameSite, so Chrome only sends them here for their first 2 minutes.",
    "#2 has no usable SameSite, so Chrome only sends it here for its first 2 minutes.",
  ]
}

// The cookies that the two-minute cautions name.
fn on_borrowed_time(texts: [Text]) -> List<Int> {
  about_time = texts.filter(text => text.contains("2 minutes")).join(" ").replace(",", "")
  about_time.words().list().filter_map(word => (try word.strip_prefix("#")).to_int()).sorted()
}

test "each step gives the two-minute caution for the same cookies as the answer would" {
  set_time_limit(5m)
  (start, origins) = each(
    (Start.other_form, [Origin.form_post, :form_post, :link]),
    (Start.other_link, [Origin.link, :link, :link]),
    (Start.own_link, [Origin.same_site, :same_site, :same_site]),
  )
  rules = ["", "SameSite=Non", "SameSite=Lax", "SameSite=Strict", "SameSite=None; Secure"]
  lines = List.filled_by(10, i => "c{i}=1; Path={["/", "/b"][i / 5]}; {rules[i % 5]}")
  hops = [
    ("example.com/a", response(307, "/b", ["c0=2", "new=1"])),
    ("example.com/b", response(303, "/c", ["c1=; Max-Age=0"])),
    ("example.com/c", response(200, cookies: ["c0=3; SameSite=Lax"])),
  ]

  var boxes: List<PasteBox> = [PasteBox { address: "example.com", lines: lines.join("\n") }]
  whole = PasteBox { address: hops[0].0, lines: hops.map(hop => hop.1).join("\n"), start }
  tab = tab_showing(boxes + [whole])
  for at, (address, text) in hops {
    answer = tab_showing(boxes, question: Question { address, origin: origins[at] })
    expected = on_borrowed_time(answer_cautions(answer))
    expect expected.is_empty() == (origins[at] != :form_post)
    expect on_borrowed_time(in_step(tab, at + 1, ".caution")) == expected
    boxes.push(PasteBox { address, lines: text })
  }
}
