import time

const now = time.parse("2027-01-08T12:00:00Z") else panic("that's a valid time")
const login = "https://www.example.com/auth/login"

fn admission(text: Str, from: Str, is_embedded: Bool) -> Admission {
  admit(1, header.parse(text), Sender { address: address.parse(from), is_embedded }, now)
}

fn accepted(text: Str, from: Str = login, is_embedded: Bool = false) -> Cookie {
  :accepted(cookie) = admission(text, from, is_embedded) else panic("it was refused")
  cookie
}

fn refusals(text: Str, from: Str = login, is_embedded: Bool = false) -> List<Refusal> {
  if admission(text, from, is_embedded) is :refused(found) { found } else { [] }
}

test "a bare cookie gets its sender's host and folder" {
  cookie = accepted("a=1")
  expect cookie.scope == Scope { domain: "www.example.com", has_subdomains: false, path: "/auth" }
  expect cookie.lifetime == :session
}

test "a Domain may be the sender or a parent, and adds subdomains" {
  domain = each("www.example.com", "example.com")
  expect accepted("a=1; Path=/; Domain={domain}").scope
    == Scope { domain, has_subdomains: true, path: "/" }
}

test "a Domain may not be a sibling, a child, a lookalike or a public suffix" {
  other =
    each("app.example.com", "a.www.example.com", "ample.com", "*.example.com", "example.com:443")
  expect refusals("a=1; Domain={other}") == [:foreign_domain]
  expect refusals("a=1; Domain=com") == [:public_domain]
  expect refusals("a=1; Domain=github.io", from: "ada.github.io") == [:public_domain]
  expect refusals("a=1; Domain=amazonaws.com", from: "x.s3.amazonaws.com") == [:public_domain]
}

test "an IP address or localhost may only name itself" {
  host = each("10.0.0.1", "localhost")
  expect not accepted("a=1; Domain={host}", from: host).scope.has_subdomains
  expect refusals("a=1; Domain=0.0.1", from: "10.0.0.1") == [:foreign_domain]
}

test "Max-Age beats Expires in either order" {
  expires = "Expires=Fri, 08 Jan 2027 13:00:00 GMT"
  expect accepted("a=1; {expires}").lifetime == :seconds(3600)
  expect accepted("a=1; {expires}; Max-Age=5").lifetime == :seconds(5)
  expect accepted("a=1; Max-Age=9000; {expires}").lifetime == :seconds(9000)
}

test "Secure needs a secure sender, and some attributes need Secure" {
  expect refusals("a=1; Secure", from: "http://example.com") == [:insecure_sender]
  expect refusals("a=1; Secure", from: "http://localhost:3000") == []
  expect refusals("a=1; SameSite=None; Partitioned")
    == [:none_without_secure, :partitioned_without_secure]
}

test "an embedded response can only set SameSite=None" {
  expect refusals(each("a=1", "a=1; SameSite=Lax"), is_embedded: true) == [:set_across_sites]
  partitioned = "a=1; SameSite=None; Secure; Partitioned"
  expect accepted(partitioned, is_embedded: true).partition == :other_site
  expect accepted(partitioned).partition == :own_site(true)
}

test "a prefix is enforced in any case" {
  expect refusals("__Host-a=1; Secure; Path=/") == []
  expect refusals("__SECURE-a=1") == [:prefix_needs_secure]
  expect refusals("__host-a=1; Secure; Domain=www.example.com")
    == [:prefix_forbids_domain, :prefix_needs_root_path]
  expect refusals("{each("__Http-", "__Host-Http-")}a=1; Secure; Path=/")
    == [:prefix_needs_http_only]
  expect refusals(each("=__Host-a; Secure; Path=/", "=a=1")) == [:value_poses_as_name]
}

test "a cookie may not be empty, too large or hold a control character" {
  expect refusals("=; Path=/") == [:empty]
  expect refusals("a={"x".repeat(4095)}") == []
  expect refusals("a={"x".repeat(4096)}") == [:too_large]
  expect refusals("a=\u{1}") == [:control_character]
}

test "a tab inside a value is a control character, but one beside it is a blank" {
  expect refusals(each("a=b\tc", "a=1; Path=/\t12 ms")) == [:control_character]
  expect refusals("a\t=\t1\t;\tPath=/") == []
}

test "a Domain may not be the parent of a wildcard's public suffixes" {
  expect refusals("a=1; Domain=kawasaki.jp", from: "city.kawasaki.jp") == [:public_domain]
}

test "this machine may set a Secure cookie by any of its names" {
  expect refusals("a=1; Secure", from: "http://localhost.") == []
  expect refusals("__Host-a=1; Secure; Path=/; Domain=127.0.0.1", from: "http://127.0.0.1") == []
}
