import ./helpers { cookie_from }

// Stores the lines in order, and returns what each did and the numbers of those that are left.
fn store_all(lines: [Str]) -> (List<Effect>, List<Int>) {
  var jar = Jar(), effects = List<Effect>()
  for index, line in lines {
    effects.push(jar.store(cookie_from(line, number: index + 1), true))
  }

  (effects, jar.cookies.map(held => held.number))
}

test "a replacement keeps the old cookie's place only if it has the same value" {
  expect store_all(["a=1; Secure", "b=1", "a=1; Max-Age=5"])
    == ([:added, :added, :replaced(1)], [3, 2])
  expect store_all(["a=1; Secure", "b=1", "a=2; Max-Age=5"])
    == ([:added, :added, :replaced(1)], [2, 3])
}

test "a different name, path, domain or partition makes a separate cookie" {
  other = each("A=2", "a=2; Path=/app", "a=2; Domain=example.com", "a=2; Secure; Partitioned")
  expect store_all(["a=1", other]) == ([:added, :added], [1, 2])
}

test "a deletion has to match exactly" {
  expect store_all(["a=1", "b=1", "a=; Max-Age=0"]) == ([:added, :added, :deleted(1)], [2])
  expect store_all(["a=1; Path=/app", "a=; Max-Age=0"]) == ([:added, :nothing_to_delete], [1])
}

test "plain http can't overwrite, hide or delete a Secure cookie" {
  var jar = Jar()
  _ = jar.store(cookie_from("a=1; Secure; Path=/app"), true)
  attack = each("Path=/app", "Path=/app/x; Domain=example.com", "Path=/app; Max-Age=0")
  from = each("example.com", "www.example.com")
  expect jar.store(cookie_from("a=2; {attack}", from: from), false) == :blocked_by_secure(1)
  expect jar.store(cookie_from("a=2; Path=/"), false) == :added
  expect jar.store(cookie_from("b=2; Path=/app"), false) == :added
}
