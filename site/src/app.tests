import test_tabs { BrowserTab, css, open_tab }
import ./views/helpers { lines_field, open_example, tab_with, verdicts, why_not }

with test_tabs

test "the first screen shows a session that misses a subdomain" {
  tab = open_tab("/")
  expect tab.is_visible("Cookie: cart=3; theme=dark")
  expect tab.texts(css("#left-behind b")) == ["session", "cart"]
}

test "the example in README.md works as it's shown" {
  set_time_limit(120s)
  tab = tab_with(
    [
      "Set-Cookie: session=abc; Path=/; Secure",
      "Set-Cookie: theme=dark; Domain=example.com; Path=/",
    ],
    from: "https://example.com/login",
  )
  tab.type("Request to", "https://shop.example.com/cart")
  expect tab.is_visible("1 of 2 cookies would be sent") and tab.is_visible("Cookie: theme=dark")
  expect tab.texts(css("#left-behind b")) == ["session"]
  expect why_not(tab)
    == ["It has no Domain, so it stays on example.com and never reaches a subdomain."]
  tab.click("A line that would get there")
  expect tab.is_visible("Set-Cookie: session=abc; Path=/; Secure; Domain=example.com")
}

test "each example shows the trouble that its title names" {
  tab = open_tab("/")
  open_example(tab, "Signing out doesn’t work")
  expect tab.is_visible("Cookie: session=8f2c1e")
  expect tab.is_visible("Doesn’t delete #1, because their domains differ.")
  open_example(tab, "An old session hides the new one")
  expect tab.is_visible("Cookie: session=old; session=new")
  open_example(tab, "/app isn’t /apple")
  expect tab.is_visible("Cookie: everywhere=1")
  open_example(tab, "Signed out after paying")
  expect tab.is_visible("Cookie: order=1042") and tab.is_checked("Another site, by a POST form")
  open_example(tab, "A widget on someone else’s site")
  expect tab.is_visible("Cookie: __Host-chat=c7")
}

test "starting over empties the page, and can be undone even after a second press" {
  tab = open_tab("/")
  tab.type("Set-Cookie lines", "mine=1")
  tab.click("Start with your own")
  tab.click("Start with your own")
  expect tab.is_focused("Response from") and tab.count(css(".cookie")) == 0
  expect tab.is_visible("Each Set-Cookie line that you paste gets a card here.")
  expect tab.is_visible("Give the request’s address to see which cookies go with it.")
  tab.click("Undo")
  expect tab.value("Set-Cookie lines") == "mine=1" and tab.is_disabled("Undo")
}

test "Redo brings back the newer work that Undo took away" {
  tab = open_tab("/")
  tab.click("Start with your own")
  expect tab.is_visible("Undo")
  tab.type("Set-Cookie lines", "mine=1")
  tab.click("Undo")
  expect tab.is_visible("Cookie: cart=3; theme=dark")
  tab.click("Redo")
  expect tab.value("Set-Cookie lines") == "mine=1" and tab.is_disabled("Redo")
}

test "a paste can be brought back after two examples have been tried" {
  tab = open_tab("/")
  tab.type("Set-Cookie lines", "mine=1")
  open_example(tab, "/app isn’t /apple")
  if each(false, true) { tab.click("Another site, by a link") }
  open_example(tab, "Signed out after paying")
  tab.click("Undo")
  tab.click("Undo")
  expect tab.value("Set-Cookie lines") == "mine=1"
}

type Step = paste | ask | add_box | remove_box | example | start_blank

fn take_step(tab: BrowserTab, step: Step, index: Int) {
  match step {
    :paste => tab.type(lines_field(1), "mine={index}")
    :ask => tab.type("Request to", "example.com/{index}")
    :add_box => tab.click("Add a later response")
    :remove_box => if tab.count(css(".response")) > 1 { tab.click("Remove response 1") }
    :example => open_example(tab, "Signing out doesn’t work")
    :start_blank => tab.click("Start with your own")
  }
}

// The pasted lines and the request's address.
fn work(tab: BrowserTab) -> List<Text> {
  boxes =
    List.filled_by(tab.count(css(".response")), index => { tab.value(lines_field(index + 1)) })

  boxes + [tab.value("Request to")]
}

// One session has each kind of step straight after each other kind.
test "Undo brings back everything that any button took away" {
  set_time_limit(5m)
  steps = Step.all.flat_map(first => Step.all.flat_map(second => [first, second].list()))
  tab = open_tab("/")
  var taken_away = List<List<Text>>()
  for index, step in steps {
    before = work(tab)
    take_step(tab, step, index)
    if step is :remove_box | :example | :start_blank and work(tab) != before {
      taken_away.push(before)
    }
  }

  for before in reverse taken_away {
    tab.click("Undo")
    expect work(tab) == before
  }
}

test "work survives a reload, but isn't shared with another tab" {
  tab = open_tab("/")
  tab.type("Set-Cookie lines", "mine=1")
  tab.click("Another site, by a link")
  tab.reload()
  expect tab.value("Set-Cookie lines") == "mine=1" and tab.is_checked("Another site, by a link")
  expect open_tab("/").is_visible("Cookie: cart=3; theme=dark")
}

// Tabs that are open keep this text, so its names have to outlast those in the code.
const saved: Text = `{"responses":[{"address":"a.test","lines":"a=1","is_embedded":true,"start":"other_form"}],"question":{"address":"b.test","origin":"embedded","delay":"hour","is_after_restart":true,"blocks_third_parties":true}}`

test "a saved tab keeps its format" {
  expect json.encode(json.decode<Scenario>(saved)) == saved
  tab = open_tab("/")
  tab.store(:session, "scenario", saved)
  tab.reload()
  expect work(tab) == ["a=1", "b.test"] and verdicts(tab) == ["Rejected"]
}

const not_saved =
  "This tab’s storage is full or blocked, so a reload would lose your latest changes."

test "the page says when a paste couldn't be saved" {
  tab = open_tab("/")
  tab.set_storage_full(true)
  tab.type("Set-Cookie lines", "mine=1")
  expect tab.is_visible(not_saved)
}

test "every kind of change is warned of until it's saved, and then survives a reload" {
  set_time_limit(120s)
  tab = open_tab("/")
  tab.click("Add a later response")
  tab.set_storage_full(true)
  take_step(tab, Step.all[each(0..Step.all.size)], 1)
  expect tab.is_visible(not_saved)

  tab.set_storage_full(false)
  tab.click("Another site, by a link")
  expect not tab.is_visible(not_saved)
  before = work(tab)
  tab.reload()
  expect work(tab) == before
}

test "saved text that can't be read gives the first example" {
  tab = open_tab("/")
  tab.store(:session, "scenario", "[broken")
  tab.reload()
  expect tab.is_visible("Cookie: cart=3; theme=dark")
}

// The tests' clock starts at 09:00 on 1 March 2027.
test "an Expires date passes while the page is open" {
  tab = open_tab("/")
  tab.type("Set-Cookie lines", "a=1; Expires=Mon, 01 Mar 2027 09:02:00 GMT")
  expect verdicts(tab) == ["Accepted"]
  test_tabs.wait(3m)
  expect verdicts(tab) == ["Already expired"]
}

test "many long cookies don't push the page past a phone's edge" {
  set_time_limit(120s)
  tab = open_tab("/")
  tab.resize(360, 800)
  long = "x".repeat(150)
  tab.type("Request to", "https://example.com/{long}1")
  lines = List.filled_by(30, i => "{long}{i % 20}={long}; Path=/{long}{i % 3}; {long}")
  tab.type("Set-Cookie lines", "")
  tab.paste("Set-Cookie lines", "{lines.join("\n")}\n{long}=1; Domain={long}")
  expect tab.is_visible("10 of 30 cookies would be sent")
  expect not tab.overflows_horizontally(css("html"))
}

test "random use never breaks the page" {
  set_time_limit(120s)
  tab = open_tab("/")
  tab.run_random_steps(80)
  expect tab.count(css("main > section")) == 4
}
