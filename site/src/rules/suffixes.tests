test "the registrable domain is one label more than the public suffix" {
  expect registrable_domain(each("example.com", "a.b.example.com")) == "example.com"
  expect registrable_domain("shop.example.co.uk") == "example.co.uk"
  expect registrable_domain("docs.ada.github.io") == "ada.github.io"
  expect registrable_domain("app.company.unlisted") == "company.unlisted"
  expect registrable_domain("a.b.xn--55qx5d.cn") == "b.xn--55qx5d.cn"
}

test "a public suffix has no registrable domain" {
  expect registrable_domain(each("com", "co.uk", "vercel.app", "localhost")) is none
}

test "the longest suffix wins, and wildcards have exceptions" {
  expect registrable_domain("files.s3.amazonaws.com") == "files.s3.amazonaws.com"
  expect registrable_domain("a.b.test.ck") == "b.test.ck"
  expect registrable_domain("a.www.ck") == "www.ck"
}

test "a site ends where each wildcard and each exception in the list says" {
  for line in published.lines() {
    if line.strip_prefix("!") is some(site) {
      expect registrable_domain(site) == site and registrable_domain("a.b.{site}") == site
    } else if line.strip_prefix("*.") is some(parent) {
      expect registrable_domain(parent) is none and registrable_domain("any.{parent}") is none
      expect registrable_domain("a.b.any.{parent}") == "b.any.{parent}"
    }
  }
}
