// What's said about a chain of redirects.
import ../rules/chain { Start }
import ../rules/header
import ../rules/paste { Line }
import ../rules/request { Origin }
import ./prose { code }

pub const too_long =
  "Chrome gives up at about {chain.max_redirects} redirects, though every step is judged here."

pub table start_label(start: Start) -> Str {
  :own_link    => "A link on the first address’s site"
  :address_bar => "The address bar"
  :other_link  => "Another site’s link"
  :other_form  => "Another site’s POST form"
}

pub table kind_label(origin: Origin) -> Str {
  :same_site => "Same-site"
  :link      => "Another site’s link"
  :form_post => "Another site’s POST form"
  :embedded  => "Another site’s fetch"
}

pub fn dead_end(location: Str, cut_off: [Line]) -> Text {
  stop = "The chain stops at {code(location)}, which isn’t an http or https address that this page can read."
  if cut_off.is_empty() { return stop }
  "{stop} Cookies in later responses get no cards: {cut_off.map(line => mention(line)).join(", ")}."
}

fn mention(line: Line) -> Text {
  name = header.parse(line.text).name
  "{if name.is_empty() { "one with no name" } else { code(name) }} on line {line.number}"
}
