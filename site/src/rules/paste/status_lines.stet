// Finds the status lines in a paste, even where other text runs into one.
import ./lines {
  has_no_value, is_bare_cookie, is_cookie_label, is_known_name, line_above, line_below, status_code,
}
import ./shapes { is_legal_header }

pub fn begins_response(lines: [Str], at: Int) -> Bool { status_at(lines, at) is not none }

// The code of the status line that's at the start of this line, or that its text runs into.
pub fn status_at(lines: [Str], at: Int) -> Int? {
  if status_code(lines[at]) is some(code) { return code }
  (try cut_at_status(lines, at)).1
}

pub fn before_status(lines: [Str], at: Int) -> Str { cut_at_status(lines, at)?.0 else lines[at] }

// curl's progress meter runs into a status line, and so does a body that has no final newline. But
// a header or a cookie may only be quoting one. Returns the text before it, and its code.
fn cut_at_status(lines: [Str], at: Int) -> (Str, Int)? {
  line = lines[at]
  found = try cut_at_last_status(line)
  is_quoted =
    is_legal_header(line) or is_bare_cookie(line, has_labels: false) or is_value_of_label(lines, at)
  next = lines[try line_below(lines, at)]
  if not is_quoted and (is_legal_header(next) or is_known_name(next)) { found } else { none }
}

// It's the last that has no space before it, since a body may quote others.
fn cut_at_last_status(line: Str) -> (Str, Int)? {
  var rest = line
  while rest.cut_last_text("HTTP/") is (before, some(after)) {
    if before.bytes.last() is some(last)
        and not last.is_space()
        and status_code("HTTP/{after}") is some(code) {
      return (before, code)
    }

    rest = before
  }

  none
}

fn is_value_of_label(lines: [Str], at: Int) -> Bool {
  above = line_above(lines, at) else return false
  is_cookie_label(lines[above]) and not has_no_value(lines, above, at)
}
