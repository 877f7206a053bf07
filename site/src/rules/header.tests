test "every attribute is read, in any case and spacing" {
  text = " id = a=b ;DOMAIN = .Example.COM; path=/App;max-age=60; samesite=STRICT; secure;"
    + "httponly; partitioned; Priority=High; expires=Thu, 01 Jan 1970 00:00:00 GMT;"
  expect parse(text) == Header {
    name: "id",
    value: "a=b",
    domain: "example.com",
    written_domain: ".Example.COM",
    path: "/App",
    max_age: 60,
    expires: Moment.epoch(),
    same_site: :strict,
    is_secure: true,
    is_http_only: true,
    is_partitioned: true,
  }
}

test "quotes don't protect a semicolon" {
  expect parse(`a="b;c"`) == Header { name: "a", value: `"b`, oddities: [:unknown(`c"`)] }
}

test "text without an equals sign is a value with no name" {
  expect parse("token") == Header { name: "", value: "token", oddities: [:nameless] }
}

test "the last of a repeated attribute wins" {
  header = parse("a=1; Path=/x; Path=/y; Path=/z")
  expect header.path == "/z" and header.oddities == [:repeated("Path")]
  expect parse("a=1; Path=/x; Path=y").path is none
  expect parse("a=1; Domain=a.com; Domain=").domain is none
  expect parse("a=1; SameSite=Strict; SameSite=Always").same_site == :unset
  expect parse("a=1; Max-Age=5; Max-Age=1h").max_age is none
}

test "Max-Age is a whole number of any size" {
  expect parse("a=1; Max-Age=-1").max_age == -1
  expect parse("a=1; Max-Age={"9".repeat(30)}").max_age == Int.max_value()
  bad = each("", "-", "1.5", "1h", "1 0")
  expect parse("a=1; Max-Age={bad}")
    == Header { name: "a", value: "1", oddities: [:bad_max_age(bad)] }
}

test "an attribute of more than 1024 bytes is ignored" {
  expect parse("a=1; Path={"/".repeat(1024)}").path is not none
  header = parse("a=1; Path={"/".repeat(1025)}")
  expect header.path is none and header.oddities == [:too_long("Path")]
}

test "Secure=false still turns Secure on" {
  header = parse("a=1; Secure=false")
  expect header.is_secure and header.oddities == [:flag_with_value("Secure", "false")]
}

test "likely slips are noted" {
  expect parse("a=1; Path=/, b=2").oddities == [:joined_by_comma, :unreachable_path]
  expect parse("Path=/; Secure").oddities == [:named_like_attribute]
  expect parse("a=1; Path=/café").oddities == [:unreachable_path]
  expect parse("a=1; Path=/*").oddities == [:star_in_path]
  expect parse("a=1; Expires=2030-01-01").oddities == [:bad_expires("2030-01-01")]
}

test "every control character is noticed inside every part of a line, and no other is" {
  code = each(0..128)
  line = each("a_b=1", "a=1_2", "a_b", "a=b=_c", "a=1; Pa_th=/", "a=1; Path=/_b", "a=1; x=y_z")
  expect parse(line.replace("_", "{Char(u8(code))}")).has_control_character
    == (code < 32 or code == 127)
}

test "no text makes the reader panic" (pieces: List<Text>) {
  expect not parse(pieces.join(";")).value.has(';')
}
