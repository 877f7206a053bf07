// What's said about a chain of redirects.
import ../rules/header
import ../rules/paste { Line }
import ./prose { code }

pub fn dead_end(location: Str, cut_off: [Line]) -> Text {
  stop = "The chain stops at {code(location)}, which isn’t an http or https address that this page can read."
  if cut_off.is_empty() { return stop }
  "{stop} Cookies in later responses get no cards: {cut_off.map(line => mention(line)).join(", ")}."
}

fn mention(line: Line) -> Text {
  name = header.parse(line.text).name
  "{if name.is_empty() { "one with no name" } else { code(name) }} on line {line.number}"
}
