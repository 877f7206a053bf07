import ./address
import ./helpers { play }
import ./paste_box { PasteBox }
import ./request { Origin }

fn suggestion(
  line: Str,
  to: Str,
  from: Str = "a.eu.example.com",
  origin: Origin = :same_site,
) -> Text? {
  played = play([PasteBox { address: from, lines: line }])
  asked = Request { address: address.parse(to), origin }
  suggest(played, played.jar, played.jar.cookies[0], asked)?.line
}

test "the domain and the path are widened no further than they need to be" {
  expect suggestion("a=1; HttpOnly", "b.eu.example.com") == "a=1; HttpOnly; Domain=eu.example.com"
  expect suggestion("path=1; PATH=/app/inbox;", "example.com/app/cart")
    == "path=1; Domain=example.com; Path=/app"
  expect suggestion("a=1; Path=/app", "a.eu.example.com/apple") == "a=1; Path=/"
  expect suggestion("a=1; Path=/app/", "a.eu.example.com/app") == "a=1; Path=/app"
}

test "SameSite is loosened no further than it needs to be" {
  line = "a=1; secure; SameSite=Strict"
  expect suggestion(line, "a.eu.example.com", origin: :link) == "a=1; secure; SameSite=Lax"
  expect suggestion(line, "a.eu.example.com", origin: :form_post) == "a=1; SameSite=None; Secure"
}

test "nothing is suggested that would be rejected or still left behind" {
  expect suggestion("a=1", each("other.com", "other.test")) is none
  expect suggestion("a=1", "b.github.io", from: "a.github.io") is none
  expect suggestion("__Host-a=1; Secure; Path=/", "example.com") is none
  expect suggestion("a=1; Secure", "http://example.com") is none
}

test "nothing is suggested that would overwrite another cookie" {
  expect suggestion("id=admin; Path=/admin\nid=user; Path=/", "a.eu.example.com/app") is none
  expect suggestion("id=admin; Path=/admin\nme=user; Path=/", "a.eu.example.com/app")
    == "id=admin; Path=/"
}
