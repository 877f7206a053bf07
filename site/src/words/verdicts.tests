import ../rules/helpers { play }
import ../rules/paste_box { PasteBox }

fn played(lines: Str, from: Str = "www.example.com") -> History {
  play([PasteBox { address: from, lines }])
}

fn why_rejected(line: Str, from: Str = "www.example.com") -> List<Text> {
  rejections(played("Set-Cookie: {line}", from: from).entry(1))
}

test "a line with one fault is given that fault's sentence" {
  (line, sentence) = each(
    ("=", "It has neither a name nor a value."),
    ("a=\u{7f}", "It contains a tab or another control character, which may be invisible here."),
    ("a=1; Partitioned", "`Partitioned` is only accepted together with `Secure`."),
    ("__Secure-a=1", "Its name’s prefix requires `Secure`."),
    ("__Http-a=1; Secure", "Its name’s prefix requires `HttpOnly`."),
    ("__Host-a=1; Secure; Path=/; Domain=example.com", "A `__Host-` cookie may not have a Domain."),
    ("__Host-a=1; Secure", "A `__Host-` cookie has to say `Path=/`."),
    ("=a=1", "It has no name, and a server could mistake its value for one."),
  )
  expect why_rejected(line) == [sentence]
}

test "a rejection gives the line's own size, sender and Domain" {
  expect why_rejected("id={"é".repeat(2048)}")
    == ["Its name and value come to 4,098 bytes, and the limit is 4,096."]
  expect why_rejected("a=1; Domain=app.example.com")[0]
    .starts_with("`www.example.com` can’t set `Domain=app.example.com`.")
  expect why_rejected("a=1; Secure", from: "http://example.com")
    == ["It’s marked Secure, but came over plain http."]
}

test "a line from plain http is told which Secure cookie is in its way" {
  boxes = [
    PasteBox { address: "https://example.com", lines: "b=1; Secure\na=1; Secure" },
    PasteBox { address: "http://example.com", lines: "a=2" },
  ]
  expect rejections(play(boxes).entry(3))
    == ["It came over plain http, which may not overwrite or hide the Secure cookie #2."]
}

test "cookies with one name are told what keeps them apart" {
  (first, second, cause) = each(
    ("Path=/", "Path=/app", "their paths differ"),
    ("Domain=example.com", "Domain=www.example.com", "their domains differ"),
    ("", "Domain=www.example.com", "only one has a Domain"),
    ("Secure", "Secure; Partitioned", "their partitions differ"),
  )
  both = played("a=1; {first}\na=2; {second}")
  expect relations(both, both.entry(1)) == ["Stays separate from #2, because {cause}."]
}

test "a deletion isn't said to miss a cookie that came after it" {
  both = played("a=; Max-Age=0\na=1")
  expect relations(both, both.entry(1))
    == ["It isn’t kept, and no earlier cookie here matches it to be deleted."]
}

test "a shared card names every other line that a copy replaced, and never a copy" {
  all = played("a=0\na=1\na=1\na=2\na=1\na=3\na=1\na=1")
  expect relations(all, all.entry(8))
    == ["Replaces #1, #4 and #6, which have the same name, domain and path."]
  expect copies_on(all, 8) == [
    "#2 on line 2 from `https://www.example.com/`",
    "#3 on line 3 from `https://www.example.com/` (Replaced by #4)",
    "#5 on line 5 from `https://www.example.com/` (Replaced by #6)",
    "#7 on line 7 from `https://www.example.com/`",
  ]
}

fn copies_on(all: History, number: Int) -> List<Text> {
  card = all.entry(number)
  copies.named_on(all, card).map(one => earlier_copy(all, card, one))
}

test "a sign-out that's repeated isn't said to have deleted nothing" {
  all = played("a=1\na=; Max-Age=0\na=; Max-Age=0\na=; Max-Age=0")
  expect relations(all, all.entry(4)) == ["When it came earlier, it deleted #1."]
  expect copies_on(all, 4) == [
    "#2 on line 2 from `https://www.example.com/` (Deletes #1)",
    "#3 on line 3 from `https://www.example.com/`",
  ]
}

test "what a copy replaced on another host isn't said to have the card's domain" {
  boxes = [
    PasteBox { address: "id.example.com", lines: "a=0\na=1\na=2" },
    PasteBox { address: "example.com", lines: "a=1" },
  ]
  all = play(boxes)
  expect relations(all, all.entry(4)) == [
    "When it came earlier, it replaced #1.",
    "Stays separate from #3, because their domains differ.",
  ]
}

test "an earlier copy that was rejected for a reason of its own gives it" {
  line = each("a=1; Secure", "a=1; Secure; Domain=other.test")
  boxes = [
    PasteBox { address: "http://example.com", lines: line },
    PasteBox { address: "https://example.com", lines: line },
  ]
  expect copies_on(play(boxes), 2) == [
    "#1 on line 1 from `http://example.com/` (Rejected) It’s marked Secure, but came over plain http.",
  ]
}

table Host      | written: Str {
  international | "www.xn--mnchen-3ya.de"
  ordinary      | "example.com"
  suffix        | "github.io"
  ip            | "10.0.0.1"
}

table Spelling | written: Str {
  accented     | "münchen.de"
  dotted       | ".MÜNCHEN.de"
  cyrillic     | "рф"
  wide_dots    | "10。0。0。1"
  invisible    | "example.com\u{200b}"
}

table Pair  | written: Str {
  plain     | "a=2"
  host      | "__Host-a=2"
  http_only | "__Http-a=2"
  empty     | "="
  control   | "a=\u{1}"
}

table Extra   | written: Str {
  secure      | "; Secure"
  root        | "; Path=/"
  open        | "; SameSite=None"
  partitioned | "; Partitioned"
  deletion    | "; Max-Age=0"
  ascii       | "; Domain=other.test"
  not_ascii   | "; Domain=köln.de"
}

type Trial { host: Host, is_https: Bool, is_embedded: Bool, pair: Pair, extras: List<Extra> }

// The third line has this Domain, and the first two are there for it to replace or delete.
fn Trial.play(self, domain: Str) -> History {
  host = @host.written
  earlier = PasteBox { address: host, lines: "a=0\na=1; Domain={host}" }
  later = PasteBox {
    address: "{if @is_https { "https" } else { "http" }}://{host}",
    lines: "Set-Cookie: {@pair.written}{@extras.map(one => one.written).join("")}; Domain={domain}",
    is_embedded: @is_embedded,
  }

  play([earlier, later])
}

test "a Domain outside ASCII gets only the blame that every Domain would, and changes nothing" (
  trial: Trial,
  spelling: Spelling,
) {
  by_domain =
    [trial.host.written, "other.test", "de"].map(domain => rejections(trial.play(domain).entry(3)))
  certain = by_domain[0].filter(reason => by_domain.all(reasons => reasons.has(reason)))

  after = trial.play(spelling.written)
  expect rejections(after.entry(3)) == certain
  expect label(after.fate(after.entry(3)))
    == if certain.is_empty() { "Not judged" } else { "Rejected" }
  expect after.jar == trial.play("other.test").jar
}

test "only the Domain that counts can leave a line unjudged" {
  line = each(
    "a=1; Domain=münchen.de; Domain=example.com",
    "a=1; Domain=münchen.de; Domain=",
    "a=1; Domain={"ü".repeat(513)}",
    "ü=ü; Path=/ü",
  )
  only = played(line)
  expect label(only.fate(only.entry(1))) == "Accepted"
}
