import ./helpers { cookie_from, play }
import ./paste_box { PasteBox }
import ./question { Question }
import ./request

fn outline(all: [Place]) -> List<Text> {
  all.map(place => "{place.id()} in {place.parent(all)?.id() else "nothing"}")
}

test "hosts nest at dots, and paths at slashes" {
  cookies = [
    cookie_from("a=1; Path=/app; Domain=example.com"),
    cookie_from("b=1; Path=/app/inbox", from: "www.example.com"),
  ]
  all = places(cookies, [address.parse("other.test")], address.parse("www.example.com/apple"))
  expect outline(all) == [
    "example.com/ in nothing",
    "example.com/app in example.com/",
    "other.test/ in nothing",
    "www.example.com/ in example.com/",
    "www.example.com/app in www.example.com/",
    "www.example.com/app/inbox in www.example.com/app",
    "www.example.com/apple in www.example.com/",
    "sub.www.example.com/ in www.example.com/",
    "sub.www.example.com/app in sub.www.example.com/",
  ]
  expect all.count(place => place.is_made_up) == 2
}

test "an IP address gets no subdomain, and a path that can't be requested gets no row" {
  held = cookie_from("a=1; Path={each("/a?b", "/a b", "/a/../b")}", from: "10.0.0.1")
  expect outline(places([held], [], none)) == ["10.0.0.1/ in nothing"]
  expect places([], [], none) == []
}

table Host | written: Str {
  apex     | "example.com"
  deep     | "eu.App.example.com:8443"
  dotted   | "www.example.com."
  odd      | "_a.1.example.com"
  public   | "github.io"
  private  | "ada.github.io"
  outer    | "linode.com"
  inner    | "a.members.linode.com"
  local    | "localhost"
  v4       | "10.0.0.1"
  v6       | "[0:0::1]"
  mapped   | "[::ffff:10.0.0.1]"
}

// Paths are strung together from these.
table Scrap   | written: Str {
  slash       | "/"
  app         | "app"
  le          | "le"
  dot         | "."
  escaped_dot | "%2e"
  percent     | "%"
  colon       | ":"
  at          | "@"
  space       | " "
  query       | "?"
  backslash   | "\\"
  accent      | "é"
}

type Scraps = List<Scrap> where it.size <= 5
type Setting { from: Host, page: Scraps, has_domain: Bool, path: Scraps? }
type Settings = List<Setting> where it.size <= 5

fn spelled(path: [Scrap]) -> Text { "/{path.map(scrap => scrap.written).join("")}" }

fn Setting.box(self) -> PasteBox {
  var lines = "a=1"
  if @has_domain { lines.add("; Domain={address.parse(@from.written).host}") }
  if @path is some(path) { lines.add("; Path={spelled(path)}") }
  PasteBox { address: "{@from.written}{spelled(@page)}", lines }
}

// Picking a row writes its address into the request's field, from which it's read again.
fn pick_every_row(boxes: [PasteBox], typed: Str) {
  played = play(boxes)
  cookies = played.jar.cookies
  rows = places(cookies, played.entries.map(entry => entry.sender.address), address.parse(typed))
  expect Set.of(rows.map(row => row.id())).size == rows.size

  for row in rows {
    var picked = Question { address: typed }
    picked.aim_at(row.host, row.path)
    asked = picked.request() else panic("{picked.address} can't be read")
    expect (asked.address.host, asked.address.path) == (row.host, row.path)
    expect request.sent(cookies, asked).map(held => held.number).sorted()
      == cookies.filter(held => row.is_reached_by(held)).map(held => held.number).sorted()
  }
}

test "picking a row sends just the cookies whose lanes are lit" (
  settings: Settings,
  to: Host,
  page: Scraps,
) {
  pick_every_row(settings.map(setting => setting.box()), "{to.written}{spelled(page)}")
}

test "every row can be picked even if the host has all 253 characters" {
  host = "{"{"a".repeat(49)}.".repeat(5)}com"
  pick_every_row([PasteBox { address: host, lines: "a=1; Domain={host}" }], host)
}
