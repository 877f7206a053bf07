// Recognizes labels, status lines and bare cookies, and where a response's headers end. Each line
// has lost its indentation and curl's margin.
import ./shapes { is_plain_header }

const never_in_bare_name = ascii_set(" \t<>\{}\"?")
const curl_marks = ascii_set("<>*\{}")
const digits = ascii_set("0123456789")

// Nearly every response has one of these headers.
const usual_names = ["cache-control", "content-length", "content-type", "date"]

// The headers that the page reads.
pub table Label   | spelling: Str {
  set_cookie      | "set-cookie"
  location        | "location"
  date            | "date"
  clear_site_data | "clear-site-data"
}

// Whether the line has just this label, so that any value is below it.
pub fn Label.is_alone_on(self, line: Str) -> Bool { spells(line, @spelling) }

pub fn is_cookie_label(line: Str) -> Bool { Label.set_cookie.is_alone_on(line) }

pub fn is_usual_name(line: Str) -> Bool { usual_names.any(name => spells(line, name)) }

pub fn is_known_name(line: Str) -> Bool {
  is_cookie_label(line) or Label.location.is_alone_on(line) or is_usual_name(line)
}

fn spells(line: Str, name: Str) -> Bool { line.trim_suffix(":").equals_no_case_ascii(name) }

pub fn is_status_line(line: Str) -> Bool { status_code(line) is not none }

pub fn status_code(line: Str) -> Int? {
  (version, some(status)) = (try line.strip_prefix("HTTP/")).cut(' ') else return none
  is_version = version.split_n('.', 2).all(part => part.bytes.parse_digits(10) is not none)
  code = status.bytes.span(digits)
  if is_version and code.size == 3 { code.parse_digits(10) } else { none }
}

// A cookie's name may have a colon, but among labeled lines "a:b=c" is likelier another header.
pub fn is_bare_cookie(line: Str, has_labels: Bool) -> Bool {
  claim if result { is_pair(line) }
  claim if is_plain_pair(line) { result }

  (written, some(_)) = line.cut(';').0.cut('=') else return false
  name = written.trim()
  name.bytes.find_in(never_in_bare_name) is none and not (has_labels and name.has(':'))
}

// The nearest lines that aren't blank.
pub fn line_above(lines: [Str], at: Int) -> Int? {
  lines[..at].find_last_where(line => not line.is_empty())
}

pub fn line_below(lines: [Str], at: Int) -> Int? {
  at + 1 + (try lines[at + 1..].find_where(line => not line.is_empty()))
}

// A server can send an empty "Set-Cookie:". The next line that isn't blank is then no value, but
// another header, one of curl's remarks, the body or a new response.
pub fn has_no_value(lines: [Str], name_at: Int, next_at: Int) -> Bool {
  is_past_headers(lines, name_at, next_at)
    or (lines[name_at].ends_with(":") and is_plain_header(lines[next_at]))
}

pub fn is_past_headers(lines: [Str], name_at: Int, next_at: Int) -> Bool {
  next = lines[next_at]

  // A blank line ends the headers, unless they're double-spaced.
  is_body = next_at > name_at + 1 and name_at > 0 and not lines[name_at - 1].is_empty()
  is_status_line(next) or (lines[name_at].ends_with(":") and (curl_marks.has(next[0]) or is_body))
}

// Its name has no space or tab inside, as "Cache-Control: max-age=0" would, and no markup or query.
pub spec fn is_pair(line: Str) -> Bool {
  (name, some(_)) = line.cut(';').0.cut('=') else return false
  every c in name.trim() { c is not ' ' | '\t' | '<' | '>' | '{' | '}' | '"' | '?' }
}

pub spec fn is_plain_pair(line: Str) -> Bool {
  (name, some(_)) = line.cut('=') else return false
  every c in name { c is 'a'..='z' | 'A'..='Z' | '0'..='9' | '-' | '_' | '.' }
}
