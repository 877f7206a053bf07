// Reads the three headers that matter besides Set-Cookie: Date, Location and Clear-Site-Data.
import ../cookie_date
import ./lines {
  after_name, has_no_value, is_bare_cookie, is_known_name, is_location_name, is_name,
  is_past_headers, line_above, line_below,
}
import ./shapes { cut_name, is_lone_name, is_spaced_header, starts_with_plain_name }
import ./status_lines { before_status }

pub fn date_named_at(lines: [Str], at: Int) -> Moment? {
  cookie_date.parse(try value_named_at(lines, at, "date"))
}

// Reads a Location header that isn't empty, whose value is beside its name or below it.
pub fn location_named_at(lines: [Str], at: Int) -> Text? {
  if not is_location_name(lines[at]) {
    (name, some(value)) = cut_name(lines[at]) else return none
    return if is_location_name(name) and not value.is_blank() { value.trim() } else { none }
  }

  next_at = try line_below(lines, at)
  next = before_status(lines, next_at)
  (start, rest) = cut_name(next)

  // "https://example.com" would pass for a header named https.
  has_scheme = rest is some(after) and after.starts_with("//")
  is_something_else = is_past_headers(lines, at, next_at)
    or (has_no_value(lines, at, next_at) and not has_scheme)
    or is_surely_no_value(next, lines, at)
    or is_known_name(start)
  if is_something_else { none } else { next }
}

pub fn find_clearing_lines(lines: [Str]) -> List<Int> {
  var numbers = List<Int>()
  for at in 0..lines.size {
    types = value_named_at(lines, at, "clear-site-data") else continue
    if types.split(',').list().any(one => one.trim() is `"cookies"` | `"*"`) {
      numbers.push(at + 1)
    }
  }

  numbers
}

// Reads a header whose value is beside its name or below it. An empty one mustn't take the next
// header or a cookie, since Last-Modified or a cookie with an Expires would pass for a date.
fn value_named_at(lines: [Str], at: Int, name: Str) -> Str? {
  if not is_name(lines[at], name) { return after_name(lines[at], name) }

  next_at = try line_below(lines, at)
  next = before_status(lines, next_at)
  is_something_else = has_no_value(lines, at, next_at)
    or starts_with_plain_name(next)
    or is_bare_cookie(next, has_labels: false)
  if is_something_else { none } else { next }
}

// Whether `next`, the line below a label, is too clearly another header to be a value of any kind.
pub fn is_surely_no_value(next: Str, lines: [Str], label_at: Int) -> Bool {
  is_spaced_header(next)
    or (after_name(next, "date") is some(value) and not value.is_empty())
    or (is_lone_name(next) and is_in_list_of_names(lines, label_at))
}

// Whether a label is itself the value of a header such as Access-Control-Expose-Headers.
fn is_in_list_of_names(lines: [Str], label_at: Int) -> Bool {
  above = line_above(lines, label_at) else return false
  name = lines[above].trim_suffix(":").lower_ascii()
  name == "vary" or name.ends_with("-headers")
}
