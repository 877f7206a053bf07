import ./helpers { cookie_from }

fn outline(all: [Place]) -> List<Text> {
  all.map(place => "{place.id()} in {place.parent(all)?.id() else "nothing"}")
}

test "hosts nest at dots, and paths at slashes" {
  cookies = [
    cookie_from("a=1; Path=/app; Domain=example.com"),
    cookie_from("b=1; Path=/app/inbox", from: "www.example.com"),
  ]
  all = places(cookies, [address.parse("other.test")], address.parse("www.example.com/apple"))
  expect outline(all) == [
    "example.com/ in nothing",
    "example.com/app in example.com/",
    "other.test/ in nothing",
    "www.example.com/ in example.com/",
    "www.example.com/app in www.example.com/",
    "www.example.com/app/inbox in www.example.com/app",
    "www.example.com/apple in www.example.com/",
    "sub.www.example.com/ in www.example.com/",
    "sub.www.example.com/app in sub.www.example.com/",
  ]
  expect all.count(place => place.is_made_up) == 2
}

test "an IP address gets no subdomain, and a path that can't be requested gets no row" {
  held = cookie_from("a=1; Path={each("/a?b", "/a b", "/a/../b")}", from: "10.0.0.1")
  expect outline(places([held], [], none)) == ["10.0.0.1/ in nothing"]
  expect places([], [], none) == []
}
