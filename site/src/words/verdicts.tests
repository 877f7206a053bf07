import ../rules/helpers { noon }
import ../rules/history { Response, replay }

fn played(lines: Str, from: Str = "www.example.com") -> History {
  replay([Response { address: from, lines }], noon)
}

fn why_rejected(line: Str, from: Str = "www.example.com") -> List<Text> {
  rejections(played("Set-Cookie: {line}", from: from).entry(1))
}

test "a line with one fault is given that fault's sentence" {
  (line, sentence) = each(
    ("=", "It has neither a name nor a value."),
    ("a=\u{7f}", "It contains a tab or another control character, which may be invisible here."),
    ("a=1; Partitioned", "`Partitioned` is only accepted together with `Secure`."),
    ("__Secure-a=1", "Its name’s prefix requires `Secure`."),
    ("__Http-a=1; Secure", "Its name’s prefix requires `HttpOnly`."),
    ("__Host-a=1; Secure; Path=/; Domain=example.com", "A `__Host-` cookie may not have a Domain."),
    ("__Host-a=1; Secure", "A `__Host-` cookie has to say `Path=/`."),
    ("=a=1", "It has no name, and a server could mistake its value for one."),
  )
  expect why_rejected(line) == [sentence]
}

test "a rejection gives the line's own size, sender and Domain" {
  expect why_rejected("id={"é".repeat(2048)}")
    == ["Its name and value come to 4,098 bytes, and the limit is 4,096."]
  expect why_rejected("a=1; Domain=app.example.com")[0]
    .starts_with("`www.example.com` can’t set `Domain=app.example.com`.")
  expect why_rejected("a=1; Secure", from: "http://example.com")
    == ["It’s marked Secure, but came over plain http."]
}

test "a line from plain http is told which Secure cookie is in its way" {
  responses = [
    Response { address: "https://example.com", lines: "b=1; Secure\na=1; Secure" },
    Response { address: "http://example.com", lines: "a=2" },
  ]
  expect rejections(replay(responses, noon).entry(3))
    == ["It came over plain http, which may not overwrite or hide the Secure cookie #2."]
}

test "cookies with one name are told what keeps them apart" {
  (first, second, cause) = each(
    ("Path=/", "Path=/app", "their paths differ"),
    ("Domain=example.com", "Domain=www.example.com", "their domains differ"),
    ("", "Domain=www.example.com", "only one has a Domain"),
    ("Secure", "Secure; Partitioned", "their partitions differ"),
  )
  both = played("a=1; {first}\na=2; {second}")
  expect relations(both, both.entry(1)) == ["Stays separate from #2, because {cause}."]
}

test "a deletion isn't said to miss a cookie that came after it" {
  both = played("a=; Max-Age=0\na=1")
  expect relations(both, both.entry(1))
    == ["It isn’t kept, and no earlier cookie here matches it to be deleted."]
}
