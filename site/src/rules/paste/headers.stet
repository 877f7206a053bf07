// Reads a header's value, which is beside its label or on the next line that isn't blank.
import ../cookie_date
import ./lines {
  Label, has_no_value, is_bare_cookie, is_known_name, is_past_headers, line_above, line_below,
}
import ./shapes { cut_name, is_lone_name, is_spaced_header, starts_with_plain_name }
import ./status_lines { before_status }

pub fn location_named_at(lines: [Str], at: Int) -> Text? {
  try value_named_at(lines, at, :location)
}

pub fn date_named_at(lines: [Str], at: Int) -> Moment? {
  cookie_date.parse(try value_named_at(lines, at, :date))
}

// The numbers of the lines with a Clear-Site-Data label whose list takes in cookies.
pub fn find_clearing_lines(lines: [Str]) -> List<Int> {
  var numbers = List<Int>()
  for at in 0..lines.size {
    types = value_named_at(lines, at, :clear_site_data) else continue
    if types.split(',').list().any(one => one.trim() is `"cookies"` | `"*"`) {
      numbers.push(at + 1)
    }
  }

  numbers
}

fn value_named_at(lines: [Str], at: Int, label: Label) -> Str? {
  if label.is_alone_on(lines[at]) {
    value_below(lines, at, label)
  } else {
    value_beside(lines[at], label)
  }
}

pub fn value_beside(line: Str, label: Label) -> Str? {
  (name, some(value)) = cut_name(line) else return none
  if not label.is_alone_on(name) { return none }
  match label {
    :set_cookie => value.trim()
    // An empty Location leads nowhere, so a later one may count.
    :location => if value.is_blank() { none } else { value.trim() }
    // "date:seen=1; Expires=…" is a cookie, whose Expires would pass for the Date.
    :date | :clear_site_data => if is_bare_cookie(line, has_labels: false) { none } else { value }
  }
}

// The label that's alone on line `at` may have been left empty. The fewer forms that its value can
// take, the more of the lines below it can be ruled out.
pub fn value_below(lines: [Str], at: Int, label: Label) -> Str? {
  next_at = try line_below(lines, at)
  next = before_status(lines, next_at)
  is_something_else = match label {
    // A cookie may be almost any text.
    :set_cookie => is_surely_no_value(next, lines, at)
    // An address may be one word, and "https://example.com" would pass for a header named https.
    :location => {
      (start, rest) = cut_name(next)
      has_scheme = rest is some(after) and after.starts_with("//")
      is_past_headers(lines, at, next_at)
        or (has_no_value(lines, at, next_at) and not has_scheme)
        or is_surely_no_value(next, lines, at)
        or is_known_name(start)
    }
    // Last-Modified, or a cookie with an Expires, would pass for a date.
    :date | :clear_site_data => has_no_value(lines, at, next_at)
      or starts_with_plain_name(next)
      or is_bare_cookie(next, has_labels: false)
  }

  if is_something_else { none } else { next }
}

// Whether `next`, the line below a label, is too clearly another header to be a value of any kind.
fn is_surely_no_value(next: Str, lines: [Str], label_at: Int) -> Bool {
  is_spaced_header(next)
    or (value_beside(next, :date) is some(value) and not value.is_empty())
    or (is_lone_name(next) and is_in_list_of_names(lines, label_at))
}

// Whether a label is itself the value of a header such as Access-Control-Expose-Headers.
fn is_in_list_of_names(lines: [Str], label_at: Int) -> Bool {
  above = line_above(lines, label_at) else return false
  name = lines[above].trim_suffix(":").lower_ascii()
  name == "vary" or name.ends_with("-headers")
}
