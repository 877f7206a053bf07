// Reads the three headers that matter besides Set-Cookie: Date, Location and Clear-Site-Data.
import ../cookie_date
import ./lines {
  after_name, ends_name, has_no_value, is_bare_cookie, is_header_name, is_known_name,
  is_location_name, is_name, is_next_header, is_past_headers, line_below,
}
import ./status_lines { before_status }

pub fn date_named_at(lines: [Str], at: Int) -> Moment? {
  cookie_date.parse(try value_named_at(lines, at, "date"))
}

// Reads a Location header that isn't empty, whose value is beside its name or below it.
pub fn location_named_at(lines: [Str], at: Int) -> Text? {
  if not is_location_name(lines[at]) {
    (name, some(value)) = lines[at].cut_in(ends_name) else return none
    return if is_location_name(name.trim()) and not value.is_blank() { value.trim() } else { none }
  }

  next_at = try line_below(lines, at)
  next = before_status(lines, next_at)
  (start, rest) = next.cut_in(ends_name)

  // "https://example.com" would pass for a header named https.
  has_scheme = rest is some(after) and after.starts_with("//")
  is_something_else = is_past_headers(lines, at, next_at)
    or (has_no_value(lines, at, next_at) and not has_scheme)
    or is_next_header(next, lines[..at])
    or is_known_name(start.trim())
  if is_something_else { none } else { next }
}

pub fn find_clearing_lines(lines: [Str]) -> List<Int> {
  var numbers = List<Int>()
  for at in 0..lines.size {
    types = value_named_at(lines, at, "clear-site-data") else continue
    if types.split(',').list().any(one => one.trim() is `"cookies"` | `"*"`) {
      numbers.push(at + 1)
    }
  }

  numbers
}

// Reads a header whose value is beside its name or below it. An empty one mustn't take the next
// header or a cookie, since Last-Modified or a cookie with an Expires would pass for a date.
fn value_named_at(lines: [Str], at: Int, name: Str) -> Str? {
  if not is_name(lines[at], name) { return after_name(lines[at], name) }

  next_at = try line_below(lines, at)
  next = before_status(lines, next_at)
  is_something_else = has_no_value(lines, at, next_at)
    or is_header_name(next.cut_in(ends_name).0.trim())
    or is_bare_cookie(next, has_labels: false)
  if is_something_else { none } else { next }
}
