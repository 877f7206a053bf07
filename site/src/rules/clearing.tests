import ./paste_box { PasteBox, read_all }

table Host | written: Str                  | is_secure: Bool {
  www      | "https://www.example.com/out" | true
  plain    | "http://example.com/"         | false
  pages    | "https://a.ada.github.io/"    | true
  suffix   | "https://github.io/"          | true
  local    | "http://localhost:3000/"      | true
  ip       | "https://10.0.0.1/"           | true
}

table Label | written: Str                  | is_clearing: Bool {
  usual     | "Clear-Site-Data: "           | true
  tight     | "< clear-site-data:"          | true
  tabbed    | "CLEAR-SITE-DATA\t"           | true
  above     | "clear-site-data\n"           | true
  spaced    | "Clear-Site-Data:\n"          | true
  other     | "X-Clear-Site-Data: "         | false
  empty     | "Clear-Site-Data:\nX-Types: " | false
}

table Types | written: Str                     | has_cookies: Bool {
  cookies   | `"cookies"`                      | true
  all       | `"*"`                            | true
  among     | `"cache" ,  "cookies","storage"` | true
  cache     | `"cache"`                        | false
  unquoted  | `"cache", cookies, *`            | false
  longer    | `"cookies2", "Cookies"`          | false
  no_comma  | `"cache" "cookies"`              | false
}

// A response redirects to `next`, or else to somewhere that ends the chain.
type Hop { headers: List<(Label, Types)>, next: Host? }
type Visit { first: Host, hops: List<Hop> }
type Visits = List<Visit> where it.size <= 3

test "each header that clears cookies from a secure address is found, and no other" (
  visits: Visits,
) {
  var boxes = List<PasteBox>(), expected = List<(Int, Text)>()
  for visit in visits {
    var lines = "", here: Host? = visit.first
    for hop in visit.hops {
      lines.add("HTTP/1.1 302 Found\nLocation: {hop.next?.written else "myapp://done"}\n")
      for (label, types) in hop.headers {
        if here is some(host) and host.is_secure and label.is_clearing and types.has_cookies {
          expected.push((lines.count("\n") + 1, host.written))
        }

        lines.add("{label.written}{types.written}\n")
      }

      if here is not none { here = hop.next }
    }

    boxes.push(PasteBox { address: visit.first.written, lines })
  }

  found = find_all(read_all(boxes))
  expect found.map(one => (one.line_number, one.sender.text())) == expected
}
