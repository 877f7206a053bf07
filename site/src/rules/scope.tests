test "a host is within a domain only at a dot" {
  expect is_within("example.com", "example.com")
  expect is_within("eu.app.example.com", "example.com")
  expect not is_within("notexample.com", "example.com")
  expect not is_within("example.com", "app.example.com")
  expect not is_within("example.com.evil.test", "example.com")
}

test "a path is under another only at a slash" {
  expect is_under(each("/app", "/app/", "/app/inbox"), "/app")
  expect not is_under(each("/apple", "/app.js", "/App", "/", "/x/app"), "/app")
  expect is_under("/anything", "/")
  expect is_under("/app/inbox", "/app/")
  expect not is_under("/app", "/app/")
}

test "a scope without subdomains covers one host" {
  scope = Scope { domain: "example.com", has_subdomains: false, path: "/" }
  expect scope.covers_host("example.com")
  expect not scope.covers_host("www.example.com")
  expect Scope { ..scope, has_subdomains: true }.covers_host("www.example.com")
}

test "the default path stops before the last slash" {
  expect default_path(each("", "/", "/login")) == "/"
  expect default_path(each("/auth/login", "/auth/")) == "/auth"
  expect default_path("/a/b/c") == "/a/b"
}
