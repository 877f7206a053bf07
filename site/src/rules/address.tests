test "an address is read as a browser would send it" {
  expect parse(" HTTP://Ann:pw@App.Example.com:8080/A/b?next=/c#d ") == Address {
    scheme: :http,
    host: "app.example.com",
    port: 8080,
    path: "/A/b",
    site: "example.com",
  }

  expect parse("https://example.com/app/../admin/./x").path == "/admin/x"
  expect parse("https://example.com/app/%2e%2e/admin").path == "/admin"
  expect parse("https://example.com/café au%20lait").path == "/caf%C3%A9%20au%20lait"
  expect parse(`https://example.com\@evil.test`).host == "example.com"
}

test "the scheme and the path may be left out" {
  expect parse("example.com").text() == "https://example.com/"
  expect parse("localhost:3000?a=b").text() == "https://localhost:3000/"
  expect parse("example.com/go/http://other.test").host == "example.com"
}

test "a mistake is named" {
  expect parse(" ") fails AddressError.empty
  expect parse("ftp://example.com") fails AddressError.scheme
  expect parse(each("https://", "/app", "a b.com", "a..com", "*.a.com")) fails AddressError.host
  expect parse("münchen.de") fails AddressError.unicode_host
  expect parse(each("a.com:65536", "a.com:x")) fails AddressError.port
}

test "an IP address or a public suffix has no site" {
  expect parse(each("10.0.0.1", "[2001:db8::1]:8080", "github.io", "localhost")).site is none
  expect parse("www.example.com.").site == "example.com."
}

test "encrypted schemes and this machine are secure" {
  expect parse(each("https://a.com", "wss://a.com", "http://app.localhost")).is_secure()
  expect parse(each("http://localhost:3000", "http://127.0.0.1", "http://[0:0::1]")).is_secure()
  expect not parse(each("http://a.com", "ws://a.com", "http://127.a.com")).is_secure()
}

test "an address reads back from its own text" (scheme: Scheme, port: u16?, path: Text) {
  address = parse("{at(scheme, "example.com", port, "/").text()}{path}")
  expect parse(address.text()) == address
}

test "no text makes the reader panic" (text: Text) {
  _ = parse(text) catch _ { return }
}

fn from_login(location: Str) -> Text? {
  parse("https://example.com:8443/auth/login?back=/a/b").resolve(location)?.text()
}

test "a relative Location keeps the scheme, the host and the port" {
  here = "https://example.com:8443"
  expect from_login(each("done", "./done", "do\tne", "https:done", "done?a=/b#c"))
    == "{here}/auth/done"
  expect from_login(each("/x", "../x", "../../x", "%2E%2e/x", `\x`, "HTTPS:/x")) == "{here}/x"
  expect from_login(each("?next=https://example.org/", "#a:b", "https:")) == "{here}/auth/login"
  expect from_login("app.example.com/home") == "{here}/auth/app.example.com/home"
  expect from_login("/go/http://other.test") == "{here}/go/http://other.test"
  expect from_login("10:30 café ?a") == "{here}/auth/10:30%20caf%C3%A9%20"
  expect from_login(".") == "{here}/auth/" and from_login("..") == "{here}/"
}

test "a Location that names a host takes nothing else but the scheme" {
  expect from_login(each("//a.test", "///a.test", `/\a.test`, "HTTPS://ann@A.test?b/c"))
    == "https://a.test/"
  expect from_login(each("http://a.test/x/", "http:a.test/x/", "http:/a.test/x/"))
    == "http://a.test/x/"
  expect parse("http://example.com").resolve("//www.example.org:81/x")
    == parse("http://www.example.org:81/x")
}

test "a Location leads nowhere unless it's http or https, and can be read" {
  expect from_login(each("myapp://done", "mailto:ann", "localhost:3000/x", "wss://a.test")) is none
  expect from_login(each("https://", "//", "//a b", "//münchen.de", "//a.test:65536")) is none
  expect parse("wss://example.com").resolve(each("/x", "//a.test")) is none
}

table Scrap | written: Str {
  scheme    | "http:"
  slash     | "/"
  backslash | `\`
  dot       | "."
  word      | "a"
  query     | "?"
  space     | " "
}

test "where a Location leads could be typed into a box" (scraps: List<Scrap>, end: Text) {
  location = "{scraps.map(scrap => scrap.written).join("")}{end}"
  to = parse("https://example.com/auth/login").resolve(location) else return
  expect to.scheme is :http | :https and parse(to.text()) == to
}
