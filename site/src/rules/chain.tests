import ./helpers { response }

fn senders(responses: [Text]) -> List<Text> {
  pasted = paste.read(responses.join("\n"))
  followed = follow(address.parse("a.test/"), pasted.responses)
  pasted.cookies.map(line => followed.sender_of(line.number)?.text() else "cut off")
}

test "only five codes redirect" {
  code = each(100..600)
  to: Text = if [301, 302, 303, 307, 308].has(code) { "https://b.test/" } else { "https://a.test/" }
  expect senders([response(code, "//b.test", ["a=1"]), response(200, cookies: ["b=2"])])
    == ["https://a.test/", to]
}

test "a response that no redirect leads to keeps the address before it, and not the box's" {
  expect senders([
    "Set-Cookie: a=1",
    response(302, "//b.test/x/"),
    response(103, cookies: ["b=2"]),
    response(401, cookies: ["c=3"]),
    response(302, "y", ["d=4"]),
    response(302, "myapp://done", ["e=5"]),
    response(302, "https://c.test/", ["f=6"]),
    response(200, cookies: ["g=7"]),
  ])
    == [
      "https://a.test/", "https://b.test/x/", "https://b.test/x/", "https://b.test/x/",
      "https://b.test/x/y", "cut off", "cut off",
    ]
}

fn is_gap_after(first: Str) -> Bool {
  has_gap(paste.read("{first}\n{response(302, "/x")}\n{response(200)}"))
}

test "there's a gap after any response but a redirect or a 1xx" {
  expect is_gap_after(each(response(200), response(302), response(304, "/x"), "Set-Cookie: a=1"))
  expect not is_gap_after(
    each(response(100), response(199), response(308, "myapp://done"), "> GET / HTTP/2")
  )
  expect not has_gap(paste.read("Set-Cookie: a=1\n{response(200)}"))
}

fn origin_of_second_step(first: Str, location: Str) -> Origin {
  followed = follow(address.parse(first), paste.read(response(302, location)).responses)
  followed.origin(1, :own_link, is_embedded: false)
}

test "a site takes in its subdomains and ports, and a host with no site stands alone" {
  expect origin_of_second_step(
    each("a.example.com", "wss://example.com"),
    "https://b.example.com:81",
  ) == :same_site
  expect origin_of_second_step("http://localhost:3000", "//localhost:4000") == :same_site
  expect origin_of_second_step("http://localhost", each("//127.0.0.1", "https://localhost"))
    == :link
  expect origin_of_second_step("a.github.io", each("//b.github.io", "//github.io")) == :link
}

fn is_too_long_with_dead_end(at: Int) -> Bool {
  responses = List.filled_by(25, i => response(302, if i == at { "myapp://done" } else { "/" }))
  follow(address.parse("a.test"), paste.read(responses.join("\n")).responses).is_too_long()
}

test "a dead end counts toward the 20 redirects, and those beyond it don't" {
  expect is_too_long_with_dead_end(19) and not is_too_long_with_dead_end(18)
}
