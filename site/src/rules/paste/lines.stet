// Recognizes the kinds of line in a paste. Each has lost its indentation and curl's margin.

const in_header_name = ascii_set_where(c => c is 'a'..='z' | 'A'..='Z' | '0'..='9' | '-' | '_')
const rare_in_header_name = ascii_set("!#$%&'*+.^`|~")
const never_in_bare_name = ascii_set(" \t<>\{}\"?")
const curl_marks = ascii_set("<>*\{}")
pub const ends_name = ascii_set(":\t")
const digits = ascii_set("0123456789")

// Nearly every response has one of these.
const usual_headers = ["cache-control", "content-length", "content-type", "date"]

pub fn is_name(line: Str, name: Str) -> Bool { line.trim_suffix(":").equals_no_case_ascii(name) }

pub fn is_label(line: Str) -> Bool { is_name(line, "set-cookie") }

pub fn is_location_name(line: Str) -> Bool { is_name(line, "location") }

pub fn is_usual_header(line: Str) -> Bool { usual_headers.any(name => is_name(line, name)) }

pub fn is_known_name(name: Str) -> Bool {
  is_label(name) or is_location_name(name) or is_usual_header(name)
}

pub fn after_name(line: Str, name: Str) -> Str? {
  (start, value) = line.cut_in(ends_name)
  if is_name(start.trim(), name) and not is_bare_cookie(line, has_labels: false) {
    value
  } else {
    none
  }
}

// A table that's copied from Firefox has a tab in place of the colon.
pub fn after_label(line: Str) -> Str? {
  (name, value) = line.cut_in(ends_name)
  if is_label(name.trim()) { value?.trim() } else { none }
}

fn is_status_line(line: Str) -> Bool { status_code(line) is not none }

pub fn status_code(line: Str) -> Int? {
  (version, some(status)) = (try line.strip_prefix("HTTP/")).cut(' ') else return none
  is_version = version.split_n('.', 2).all(part => part.bytes.parse_digits(10) is not none)
  code = status.bytes.span(digits)
  if is_version and code.size == 3 { code.parse_digits(10) } else { none }
}

// A cookie's name may have a colon, but among labeled lines "a:b=c" is likelier another header.
pub fn is_bare_cookie(line: Str, has_labels: Bool) -> Bool {
  claim if result { is_pair(line) }
  claim if is_plain_pair(line) { result }

  (written, some(_)) = line.cut(';').0.cut('=') else return false
  name = written.trim()
  name.bytes.find_in(never_in_bare_name) is none and not (has_labels and name.has(':'))
}

pub fn is_header_name(line: Str) -> Bool {
  line.trim_suffix(":").bytes.all(c => in_header_name.has(c))
}

// Beside the headers' names, DevTools has some like "Request URL" and ":path".
pub fn could_be_name(line: Str) -> Bool {
  line.trim_prefix(":").trim_suffix(":").bytes.all(c => in_header_name.has(c) or c == ' ')
}

pub fn begins_as_header(line: Str) -> Bool {
  (name, some(_)) = line.cut_in(ends_name) else return false
  not name.is_blank()
    and name.trim().bytes.all(c => in_header_name.has(c) or rare_in_header_name.has(c))
}

// Whether the line below a label is another header. Either the label had no value, or it was itself
// the value of a header that lists names.
pub fn is_next_header(line: Str, above_label: [Str]) -> Bool {
  if after_name(line, "date") is some(value) and not value.is_empty() { return true }
  name = line.cut('\t').0.cut_text(": ").0.trim_suffix(":")
  if not could_be_name(name) { return false }
  if name != line { return true }
  above_label.last_where(one => not one.is_empty()) is some(header) and lists_names(header)
}

// Such as Access-Control-Expose-Headers.
fn lists_names(line: Str) -> Bool {
  name = line.trim_suffix(":").lower_ascii()
  name == "vary" or name.ends_with("-headers")
}

// The next line that isn't blank.
pub fn line_below(lines: [Str], at: Int) -> Int? {
  at + 1 + (try lines[at + 1..].find_where(line => not line.is_empty()))
}

// A server can send an empty "Set-Cookie:". The next line that isn't blank is then no value, but
// another header, one of curl's remarks, the body or a new response.
pub fn has_no_value(lines: [Str], name_at: Int, next_at: Int) -> Bool {
  is_header = lines[next_at].cut(':') is (name, some(_)) and is_header_name(name)
  is_past_headers(lines, name_at, next_at) or (lines[name_at].ends_with(":") and is_header)
}

pub fn is_past_headers(lines: [Str], name_at: Int, next_at: Int) -> Bool {
  next = lines[next_at]

  // A blank line ends the headers, unless they're double-spaced.
  is_body = next_at > name_at + 1 and name_at > 0 and not lines[name_at - 1].is_empty()
  is_status_line(next) or (lines[name_at].ends_with(":") and (curl_marks.has(next[0]) or is_body))
}

// Its name has no space or tab inside, as "Cache-Control: max-age=0" would, and no markup or query.
pub spec fn is_pair(line: Str) -> Bool {
  (name, some(_)) = line.cut(';').0.cut('=') else return false
  every c in name.trim() { c is not ' ' | '\t' | '<' | '>' | '{' | '}' | '"' | '?' }
}

pub spec fn is_plain_pair(line: Str) -> Bool {
  (name, some(_)) = line.cut('=') else return false
  every c in name { c is 'a'..='z' | 'A'..='Z' | '0'..='9' | '-' | '_' | '.' }
}

pub proof fn the_usual_label_is_never_mistaken(line: Str) {
  claim if line.strip_prefix("Set-Cookie: ") is some(value) { after_label(line) == value.trim() }
  claim if line.starts_with("Set-Cookie: ") { not is_label(line) and not is_header_name(line) }
  claim if line.starts_with("Set-Cookie: ") { not is_bare_cookie(line, has_labels: true) }
}

pub proof fn a_labeled_line_is_a_header(line: Str) {
  claim if after_label(line) is not none { begins_as_header(line) }
  claim if after_label(line) is not none { not is_status_line(line) }

  // However it's capitalized, the label has only characters that a header's name may have.
  spec name = line.cut_in(ends_name).0.trim()
  prove not name.has(':')
  prove if is_label(name) {
    name.size == 10 and every c in name { in_header_name.has(c) }
  }
}
