import ../rules/header
import ../rules/helpers { cookie_from, to }
import ../rules/request

fn why_not(text: Str, asked: Request, from: Str = "example.com") -> List<Text> {
  held = cookie_from(text, from: from)
  request.obstacles(held, asked).map(obstacle => reason(obstacle, header.parse(text), held, asked))
}

test "a wrong host is explained by what the Domain does" {
  expect why_not("a=1", to("app.example.com"))
    == ["It has no Domain, so it stays on `example.com` and never reaches a subdomain."]
  expect why_not("a=1", to(each("example.com", "myapp.example.com")), from: "app.example.com")
    == ["It has no Domain, so it only goes back to `app.example.com`."]
  expect why_not("a=1; Domain=example.com", to("myexample.com"))
    == ["`myexample.com` is neither `example.com` nor a subdomain of it."]
  expect why_not("a=1; Domain=linode.com", to("a.members.linode.com"), from: "linode.com") == [
    "`a.members.linode.com` is a subdomain of `linode.com`, but the Public Suffix List makes it another site.",
  ]
  expect why_not("a=1; Domain=localhost", to("app.localhost"), from: "localhost")
    == ["Its Domain adds nothing, so it stays on `localhost` and never reaches a subdomain."]
}

test "a wrong path gets a hint only if it's a near miss" {
  (base, path, hint) = each(
    ("/app", "/apple", " Paths only match at a slash."),
    ("/app/", "/app", " The last slash counts."),
    ("/app", "/App/x", " Capitals count."),
    ("/app", "/Apple", ""),
    ("/app/x", "/app", ""),
  )
  expect why_not("a=1; Path={base}", to("example.com{path}"))
    == ["`{path}` isn’t under its path, `{base}`.{hint}"]
}

test "an expired cookie is given its own lifetime, and not the request's delay" {
  later = Request { ..to("example.com", elapsed: 86_400), is_after_restart: true }
  line = "a=1; Expires=8 Jan 2027 13:30:00"
  expect why_not(line, later) == ["It expired 1 hour 30 minutes after it arrived."]
  expect why_not("{line}; Max-Age=60", later) == ["It expired 1 minute after it arrived."]
}

test "a Secure cookie's reason names the request's scheme" {
  expect why_not("a=1; Secure", to("ws://example.com"))
    == ["It’s Secure, and this request is over plain ws."]
}

test "a form's reason says what the line has for SameSite" {
  form = to("example.com", :form_post, 120)
  as_lax = "so Chrome treats it as Lax and keeps it off other sites’ POST forms."
  expect why_not("a=1; SameSite=Lax", form)
    == ["`SameSite=Lax` keeps it off other sites’ POST forms."]
  expect why_not("a=1", form) == ["It has no SameSite, {as_lax}"]
  expect why_not("a=1; SameSite=Non", form) == ["Its SameSite can’t be read, {as_lax}"]
}

test "a frame's reason tells a partition from a blocked third party" {
  framed = Request { ..to("example.com", :embedded), blocks_third_parties: true }
  line = "a=1; SameSite=None; Secure"
  expect why_not(line, framed) == ["Third-party cookies are blocked, and it isn’t Partitioned."]
  expect why_not("{line}; Partitioned", framed)
    == ["It’s Partitioned, and was set with a different site in the address bar."]
}

test "a Partitioned cookie's reason says when only the scheme differs" {
  expect why_not("a=1; Secure; Partitioned", to("https://localhost"), from: "http://localhost")
    == ["It’s Partitioned, which keeps a site’s http and https pages apart."]
}
