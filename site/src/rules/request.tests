import ./helpers { cookie_from, to }

fn origins_that_send(held: Cookie, elapsed: Int = 0) -> List<Origin> {
  Origin.all.filter(origin => obstacles(held, to("example.com", origin, elapsed)).is_empty())
}

test "every obstacle is reported, and not only the first" {
  held = cookie_from("a=1; Path=/app; Secure; Max-Age=60; SameSite=Strict")
  expect obstacles(held, to("example.com:8443/app?x", elapsed: 59)) == []
  expect obstacles(held, to("http://www.example.com/apple", :link, 60))
    == [:host, :path, :insecure, :expired, :same_site]
}

test "SameSite decides which other sites' requests carry a cookie" {
  expect origins_that_send(cookie_from("a=1; SameSite=Strict")) == [:same_site]
  expect origins_that_send(cookie_from("a=1; SameSite=Lax")) == [:same_site, :link]
  expect origins_that_send(cookie_from("a=1; SameSite=None; Secure")).size == 4
  expect origins_that_send(cookie_from("a=1"), 119) == [:same_site, :link, :form_post]
  expect origins_that_send(cookie_from("a=1"), 120) == [:same_site, :link]
}

test "a Partitioned cookie stays under the site where it was set" {
  text = "a=1; SameSite=None; Secure; Partitioned"
  expect origins_that_send(cookie_from(text)) == [:same_site, :link, :form_post]
  expect origins_that_send(cookie_from(text, is_embedded: true)) == [:embedded]
}

test "blocking third parties spares links and Partitioned cookies" {
  text = "a=1; SameSite=None; Secure"
  asked = Request { ..to("example.com", :embedded), blocks_third_parties: true }
  expect obstacles(cookie_from(text), asked) == [:third_party]
  expect obstacles(cookie_from(text), Request { ..asked, origin: :link }) == []
  expect obstacles(cookie_from("{text}; Partitioned", is_embedded: true), asked) == []
}

test "a restart ends only session cookies" {
  asked = Request { ..to("example.com"), is_after_restart: true }
  expect obstacles(cookie_from("a=1"), asked) == [:session_ended]
  expect obstacles(cookie_from("a=1; Max-Age=5"), asked) == []
}

test "the header has longer paths first, and ties in the jar's order" {
  cookies = ["z=1", "b=2; Path=/app", "bare", "c=3; Path=/other"].map(text => cookie_from(text))
  expect header_value(sent(cookies, to("example.com/app"))) == "b=2; z=1; bare"
  expect sent([], to("example.com")) == []
}
