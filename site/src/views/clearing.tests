// The caution for a Clear-Site-Data header that makes Chrome delete cookies.
import test_tabs { BrowserTab, css }
import ../rules/history { Response }
import ./helpers { add_second_box, tab_showing, tab_with }

with test_tabs

fn cautions(tab: BrowserTab) -> List<Text> { tab.texts(css(".answer .caution")) }

fn caution_for(line: Int, from: Str, site: Str, has_subdomains: Bool = true) -> Text {
  subdomains = if has_subdomains { "its subdomains’ and " } else { "" }
  "Line {line} from {from} has Clear-Site-Data, so Chrome deletes all of {site}’s cookies there, including {subdomains}that response’s own. This page still shows them."
}

test "a sign-out that clears the site's cookies brings a caution, and changes nothing else" {
  set_time_limit(120s)
  logout = "https://www.example.com/logout"
  tab = tab_with(["session=1; Path=/"], from: "https://app.example.com/home")
  tab.type("Request to", "https://app.example.com/home")
  add_second_box(tab, ["HTTP/1.1 200 OK", `Clear-Site-Data: "cache", "cookies"`], from: logout)
  expect cautions(tab) == [caution_for(2, logout, "example.com")]
  expect tab.is_visible("Cookie: session=1") and tab.texts(css(".cookie .badge")) == ["Accepted"]

  for (list, count) in [(`"cache"`, 0), ("cookies", 0), (`"*"`, 1)] {
    tab.type(css(".response + .response textarea"), "HTTP/1.1 200 OK\nClear-Site-Data: {list}")
    expect cautions(tab) == List.filled(count, caution_for(2, logout, "example.com"))
  }

  tab.type(css("#sender-1"), "http://www.example.com/logout")
  expect cautions(tab) == [] and tab.is_visible("Cookie: session=1")
}

table Host | written: Str                  | site: Str       | has_subdomains: Bool | is_secure: Bool {
  www      | "https://www.example.com/out" | "example.com"   | true                 | true
  plain    | "http://example.com/"         | "example.com"   | true                 | false
  pages    | "https://a.ada.github.io/"    | "ada.github.io" | true                 | true
  suffix   | "https://github.io/"          | "github.io"     | false                | true
  local    | "http://localhost:3000/"      | "localhost"     | false                | true
  ip       | "https://10.0.0.1/"           | "10.0.0.1"      | false                | true
}

table Label | written: Str                  | is_clearing: Bool {
  usual     | "Clear-Site-Data: "           | true
  tight     | "< clear-site-data:"          | true
  tabbed    | "CLEAR-SITE-DATA\t"           | true
  above     | "clear-site-data\n"           | true
  spaced    | "Clear-Site-Data:\n"          | true
  other     | "X-Clear-Site-Data: "         | false
  empty     | "Clear-Site-Data:\nX-Types: " | false
}

table Types | written: Str                     | has_cookies: Bool {
  cookies   | `"cookies"`                      | true
  all       | `"*"`                            | true
  among     | `"cache" ,  "cookies","storage"` | true
  cache     | `"cache"`                        | false
  unquoted  | `"cache", cookies, *`            | false
  longer    | `"cookies2", "Cookies"`          | false
  no_comma  | `"cache" "cookies"`              | false
}

// A response redirects to `next`, or else to somewhere that ends the chain.
type Hop { headers: List<(Label, Types)>, next: Host? }
type Visit { first: Host, hops: List<Hop> }
type Visits = List<Visit> where it.size <= 3

test "each header that clears cookies from a secure address is named, and no other" (
  visits: Visits,
) {
  set_time_limit(5m)
  var boxes = List<Response>(), expected = List<Text>()
  for visit in visits {
    var lines = "", here: Host? = visit.first
    for hop in visit.hops {
      lines.add("HTTP/1.1 302 Found\nLocation: {hop.next?.written else "myapp://done"}\n")
      for (label, types) in hop.headers {
        if here is some(host) and host.is_secure and label.is_clearing and types.has_cookies {
          expected.push(
            caution_for(
              lines.count("\n") + 1,
              host.written,
              host.site,
              has_subdomains: host.has_subdomains,
            )
          )
        }

        lines.add("{label.written}{types.written}\n")
      }

      if here is not none { here = hop.next }
    }

    boxes.push(Response { address: visit.first.written, lines })
  }

  expect cautions(tab_showing(boxes)) == expected
}
