// Finds the Set-Cookie values in pasted text. That may be bare values, a whole response, the
// output of `curl -v`, or a copy from DevTools that has each name on a line above its value.
import ./cookie_date

const in_header_name = ascii_set_where(c => c is 'a'..='z' | 'A'..='Z' | '0'..='9' | '-' | '_')
const rare_in_header_name = ascii_set("!#$%&'*+.^`|~")
const never_in_bare_name = ascii_set(" \t<>\{}\"?")
const curl_marks = ascii_set("<>*\{}")
const in_curl_meter = ascii_set("0123456789 -:.kMGdh")
const ends_name = ascii_set(":\t")
const digits = ascii_set("0123456789")

// Nearly every response has one of these.
const usual_headers = ["cache-control", "content-length", "content-type", "date"]

// Lines are numbered from 1. `date` is the Date header of the response that the line is in.
pub data Line { number: Int, text: Text, date: Moment? = none }

// `now` is the user's clock, which only counts for a response that has no Date.
pub fn Line.sent_at(self, now: Moment) -> Moment { @date else now }

// A response that begins with a status line. Its lines run up to the next one's.
pub data Reply { first_line: Int, last_line: Int, code: Int, location: Text? = none }

pub data Paste {
  cookies: List<Line> = [],
  skipped: List<Int> = [],
  replies: List<Reply> = [],
  // The lines with a Clear-Site-Data label whose list takes in cookies.
  clearing_lines: List<Int> = [],
}

pub fn read(pasted: Str) -> Paste {
  read_lines(pasted.lines().map(line => without_curl_margin(line.trim())))
}

// curl's progress meter or its clock may come before its "< ". Each has a time in it.
fn without_curl_margin(line: Str) -> Str {
  before = line.cut('<').0
  is_meter = before != line and before.has(':') and before.bytes.all(c => in_curl_meter.has(c))
  (if is_meter { line.trim_prefix(before) } else { line }).trim_prefix("< ")
}

fn read_lines(lines: [Str]) -> Paste {
  // A whole response has no cookie without a label.
  claim if result.replies.size > 0 {
    every cookie in result.cookies { is_labeled(cookie, lines) }
  }

  // In any paste, a cookie without a label is a whole line of the form name=value. It's never the
  // value below another header's name in a copy from DevTools.
  claim every cookie in result.cookies { is_labeled(cookie, lines) or stands_alone(cookie, lines) }

  // A list of bare cookies loses none.
  claim if result.replies.size == 0 and not is_from_devtools(lines) {
    every at in 0..lines.size { is_found_if_plain(lines, at, result.cookies) }
  }

  // A line that isn't blank or a label is either a cookie, or reported as skipped.
  claim every at in 0..lines.size { is_accounted_for(lines, at, result) }

  // No labeled line is lost, repeated or moved, whatever surrounds it.
  claim every at in 0..lines.size { is_found_if_labeled(lines, at, result.cookies) }
  claim every i in 1..result.cookies.size {
    result.cookies[i - 1].number < result.cookies[i].number
  }

  // A cookie has its own response's first readable Date, above or below it, and never another's.
  claim every cookie in result.cookies {
    is_first_date_around(lines, cookie.number - 1, cookie.date)
  }

  // No cookie's line is also taken for a status line.
  claim every cookie in result.cookies { not begins_response(lines, cookie.number - 1) }

  claim result.replies == find_replies(lines)

  dates = response_dates(lines)
  replies = find_replies(lines)
  is_whole_response = not replies.is_empty()
  has_names_above = lines.any(line => is_label(line) or is_usual_header(line))
  has_labels = lines.any(line => after_label(line) is not none)

  var paste = Paste { replies, clearing_lines: find_clearing_lines(lines) }, line_above: Int? = none
  for index, line in lines {
    invariant if line_above is some(above) { 0 <= above < index and not lines[above].is_empty() }
    invariant every between in (line_above else -1) + 1..index { lines[between].is_empty() }

    // A cookie's line has a label or is below one, or else the paste has no status line at all.
    invariant every cookie in paste.cookies {
      1 <= cookie.number <= index and not begins_response(lines, cookie.number - 1)
    }

    proof the_usual_label_is_never_mistaken(line)
    proof a_labeled_line_is_a_header(line)
    if line.is_empty() { continue }
    previous = replace(edit line_above, index)
    if is_label(line) { continue }

    // A one-word value looks like a name, so a line is judged by the one above it, and names and
    // values aren't counted off in pairs.
    value = match previous {
      some(above) if is_whole_response and has_no_value(lines, above, index) => after_label(line)
      some(above) if is_label(lines[above]) => if is_next_header(line, lines[..above]) {
        after_label(line)
      } else {
        some(after_label(line) else line)
      }
      some(above) if has_names_above and could_be_name(lines[above]) => after_label(line)
      _ if not is_whole_response and is_bare_cookie(line, has_labels) => some(line)
      else => after_label(line)
    }

    match value {
      some(text) => paste.cookies.push(Line { number: index + 1, text, date: dates[index] })
      none => paste.skipped.push(index + 1)
    }
  }

  paste
}

fn find_replies(lines: [Str]) -> List<Reply> {
  // Each status line begins one response, in order.
  claim every reply in result { is_a_response(lines, reply, lines.size) }
  claim are_end_to_end(result)
  claim every at in 0..lines.size {
    if begins_response(lines, at) {
      any reply in result { reply.first_line == at + 1 }
    }
  }

  // A response has its own first Location, and never another's.
  claim every reply in result { has_its_first_location(lines, reply) }

  var replies = List<Reply>()
  for index in 0..lines.size {
    invariant if replies.last() is some(last) { last.last_line == index }

    // Only the last response can still grow.
    invariant every i in 0..replies.size - 1 { replies[i].last_line < index }
    invariant every one in replies { is_a_response(lines, one, index) }

    if status_at(lines, index) is some(code) {
      replies.push(Reply { first_line: index + 1, last_line: index + 1, code })
    } else if edit replies.last() is some(reply) {
      reply.last_line = index + 1
      if reply.location is none { reply.location = location_named_at(lines, index) }
    }
  }

  replies
}

// Reads a Location header that isn't empty, whose value is beside its name or below it.
fn location_named_at(lines: [Str], at: Int) -> Text? {
  if not is_location_name(lines[at]) {
    (name, some(value)) = lines[at].cut_in(ends_name) else return none
    return if is_location_name(name.trim()) and not value.is_blank() { value.trim() } else { none }
  }

  next_at = try line_below(lines, at)
  next = before_status(lines, next_at)
  (start, rest) = next.cut_in(ends_name)

  // "https://example.com" would pass for a header named https.
  has_scheme = rest is some(after) and after.starts_with("//")
  is_something_else = is_past_headers(lines, at, next_at)
    or (has_no_value(lines, at, next_at) and not has_scheme)
    or is_next_header(next, lines[..at])
    or is_known_name(start.trim())
  if is_something_else { none } else { next }
}

fn is_location_name(line: Str) -> Bool { is_name(line, "location") }

fn is_known_name(name: Str) -> Bool {
  is_label(name) or is_location_name(name) or is_usual_header(name)
}

// The next line that isn't blank.
fn line_below(lines: [Str], at: Int) -> Int? {
  at + 1 + (try lines[at + 1..].find_where(line => not line.is_empty()))
}

// For each line, the Date of the response that it's in. A status line begins a new response.
fn response_dates(lines: [Str]) -> List<Moment?> {
  claim result.size == lines.size
  claim every at, date in result { is_first_date_around(lines, at, date) }

  var dates = List<Moment?>(), first: Moment? = none
  for index in 0..lines.size {
    // `dates` covers the responses that have ended, and `first` is for the one that follows them.
    invariant dates.size <= index
    invariant every at, date in dates { is_first_date_around(lines, at, date) }
    invariant every at in dates.size + 1..index { not begins_response(lines, at) }
    invariant if first is none {
      has_no_date_before(lines, dates.size, index)
    } else {
      is_first_date_around(lines, dates.size, first)
    }

    if begins_response(lines, index) { dates.grow_by(index - dates.size, first.take()) }
    if first is none { first = date_named_at(lines, index) }
  }

  dates.grow_by(lines.size - dates.size, first)
  dates
}

fn date_named_at(lines: [Str], at: Int) -> Moment? {
  cookie_date.parse(try value_named_at(lines, at, "date"))
}

fn find_clearing_lines(lines: [Str]) -> List<Int> {
  var numbers = List<Int>()
  for at in 0..lines.size {
    types = value_named_at(lines, at, "clear-site-data") else continue
    if types.split(',').list().any(one => one.trim() is `"cookies"` | `"*"`) {
      numbers.push(at + 1)
    }
  }

  numbers
}

// Reads a header whose value is beside its name or below it. An empty one mustn't take the next
// header or a cookie, since Last-Modified or a cookie with an Expires would pass for a date.
fn value_named_at(lines: [Str], at: Int, name: Str) -> Str? {
  if not is_name(lines[at], name) { return after_name(lines[at], name) }

  next_at = try line_below(lines, at)
  next = before_status(lines, next_at)
  is_something_else = has_no_value(lines, at, next_at)
    or is_header_name(next.cut_in(ends_name).0.trim())
    or is_bare_cookie(next, has_labels: false)
  if is_something_else { none } else { next }
}

fn after_name(line: Str, name: Str) -> Str? {
  (start, value) = line.cut_in(ends_name)
  if is_name(start.trim(), name) and not is_bare_cookie(line, has_labels: false) {
    value
  } else {
    none
  }
}

fn is_name(line: Str, name: Str) -> Bool { line.trim_suffix(":").equals_no_case_ascii(name) }

fn begins_response(lines: [Str], at: Int) -> Bool { status_at(lines, at) is not none }

// The code of the status line that's at the start of this line, or that its text runs into.
fn status_at(lines: [Str], at: Int) -> Int? {
  if status_code(lines[at]) is some(code) { return code }
  (try cut_at_status(lines, at)).1
}

fn before_status(lines: [Str], at: Int) -> Str { cut_at_status(lines, at)?.0 else lines[at] }

// curl's progress meter runs into a status line, and so does a body that has no final newline. But
// a header or a cookie may only be quoting one. Returns the text before it, and its code.
fn cut_at_status(lines: [Str], at: Int) -> (Str, Int)? {
  line = lines[at]
  found = try cut_at_last_status(line)
  is_quoted = begins_as_header(line)
    or is_bare_cookie(line, has_labels: false)
    or is_value_of_label(lines, at)
  next = lines[try line_below(lines, at)]
  if not is_quoted and (begins_as_header(next) or is_known_name(next)) { found } else { none }
}

// It's the last that has no space before it, since a body may quote others.
fn cut_at_last_status(line: Str) -> (Str, Int)? {
  var rest = line
  while rest.cut_last_text("HTTP/") is (before, some(after)) {
    if before.bytes.last() is some(last)
        and not last.is_space()
        and status_code("HTTP/{after}") is some(code) {
      return (before, code)
    }

    rest = before
  }

  none
}

fn begins_as_header(line: Str) -> Bool {
  (name, some(_)) = line.cut_in(ends_name) else return false
  not name.is_blank()
    and name.trim().bytes.all(c => in_header_name.has(c) or rare_in_header_name.has(c))
}

fn is_value_of_label(lines: [Str], at: Int) -> Bool {
  above = lines[..at].find_last_where(line => not line.is_empty()) else return false
  is_label(lines[above]) and not has_no_value(lines, above, at)
}

fn is_status_line(line: Str) -> Bool { status_code(line) is not none }

fn status_code(line: Str) -> Int? {
  (version, some(status)) = (try line.strip_prefix("HTTP/")).cut(' ') else return none
  is_version = version.split_n('.', 2).all(part => part.bytes.parse_digits(10) is not none)
  code = status.bytes.span(digits)
  if is_version and code.size == 3 { code.parse_digits(10) } else { none }
}

// A server can send an empty "Set-Cookie:". The next line that isn't blank is then no value, but
// another header, one of curl's remarks, the body or a new response.
fn has_no_value(lines: [Str], name_at: Int, next_at: Int) -> Bool {
  is_header = lines[next_at].cut(':') is (name, some(_)) and is_header_name(name)
  is_past_headers(lines, name_at, next_at) or (lines[name_at].ends_with(":") and is_header)
}

fn is_past_headers(lines: [Str], name_at: Int, next_at: Int) -> Bool {
  next = lines[next_at]

  // A blank line ends the headers, unless they're double-spaced.
  is_body = next_at > name_at + 1 and name_at > 0 and not lines[name_at - 1].is_empty()
  is_status_line(next) or (lines[name_at].ends_with(":") and (curl_marks.has(next[0]) or is_body))
}

// Whether the line below a label is another header. Either the label had no value, or it was itself
// the value of a header that lists names.
fn is_next_header(line: Str, above_label: [Str]) -> Bool {
  if after_name(line, "date") is some(value) and not value.is_empty() { return true }
  name = line.cut('\t').0.cut_text(": ").0.trim_suffix(":")
  if not could_be_name(name) { return false }
  if name != line { return true }
  above_label.last_where(one => not one.is_empty()) is some(header) and lists_names(header)
}

// Such as Access-Control-Expose-Headers.
fn lists_names(line: Str) -> Bool {
  name = line.trim_suffix(":").lower_ascii()
  name == "vary" or name.ends_with("-headers")
}

fn is_label(line: Str) -> Bool { is_name(line, "set-cookie") }

fn is_header_name(line: Str) -> Bool { line.trim_suffix(":").bytes.all(c => in_header_name.has(c)) }

fn is_usual_header(line: Str) -> Bool { usual_headers.any(name => is_name(line, name)) }

// Beside the headers' names, DevTools has some like "Request URL" and ":path".
fn could_be_name(line: Str) -> Bool {
  line.trim_prefix(":").trim_suffix(":").bytes.all(c => in_header_name.has(c) or c == ' ')
}

// A table that's copied from Firefox has a tab in place of the colon.
fn after_label(line: Str) -> Str? {
  (name, value) = line.cut_in(ends_name)
  if is_label(name.trim()) { value?.trim() } else { none }
}

// A cookie's name may have a colon, but among labeled lines "a:b=c" is likelier another header.
fn is_bare_cookie(line: Str, has_labels: Bool) -> Bool {
  claim if result { is_pair(line) }
  claim if is_plain_pair(line) { result }

  (written, some(_)) = line.cut(';').0.cut('=') else return false
  name = written.trim()
  name.bytes.find_in(never_in_bare_name) is none and not (has_labels and name.has(':'))
}

// The cookie's text follows a label on its own line, or on the last line above that isn't blank.
spec fn is_labeled(cookie: Line, lines: [Str]) -> Bool {
  at = cookie.number - 1
  0 <= at < lines.size
    and (after_label(lines[at]) == cookie.text
      or (lines[at] == cookie.text and any above in 0..at {
        is_label(lines[above]) and every between in above + 1..at { lines[between].is_empty() }
      }))
}

spec fn is_from_devtools(lines: [Str]) -> Bool {
  any line in lines { is_label(line) or is_usual_header(line) }
}

spec fn stands_alone(cookie: Line, lines: [Str]) -> Bool {
  at = cookie.number - 1
  0 <= at < lines.size
    and lines[at] == cookie.text
    and is_pair(cookie.text)
    and if is_from_devtools(lines) {
      every above in 0..at {
        if could_be_name(lines[above]) and not lines[above].is_empty() {
          any between in above + 1..at { not lines[between].is_empty() }
        }
      }
    }
}

// Its name has no space or tab inside, as "Cache-Control: max-age=0" would, and no markup or query.
spec fn is_pair(line: Str) -> Bool {
  (name, some(_)) = line.cut(';').0.cut('=') else return false
  every c in name.trim() { c is not ' ' | '\t' | '<' | '>' | '{' | '}' | '"' | '?' }
}

spec fn is_plain_pair(line: Str) -> Bool {
  (name, some(_)) = line.cut('=') else return false
  every c in name { c is 'a'..='z' | 'A'..='Z' | '0'..='9' | '-' | '_' | '.' }
}

spec fn is_found_if_plain(lines: [Str], at: Int, cookies: [Line]) -> Bool {
  if is_plain_pair(lines[at]) {
    any cookie in cookies { cookie.number == at + 1 and cookie.text == lines[at] }
  }
}

spec fn is_accounted_for(lines: [Str], at: Int, paste: Paste) -> Bool {
  if not lines[at].is_empty() and not is_label(lines[at]) {
    paste.skipped.has(at + 1) or any cookie in paste.cookies { cookie.number == at + 1 }
  }
}

spec fn is_found_if_labeled(lines: [Str], at: Int, cookies: [Line]) -> Bool {
  value = lines[at].strip_prefix("Set-Cookie: ") else return true
  any cookie in cookies { cookie.number == at + 1 and cookie.text == value.trim() }
}

spec fn are_in_one_response(lines: [Str], a: Int, b: Int) -> Bool {
  every at in 0..lines.size {
    if a < at <= b or b < at <= a { not begins_response(lines, at) }
  }
}

// Whether `date` is the first that can be read in the response that has the line `own`.
spec fn is_first_date_around(lines: [Str], own: Int, date: Moment?) -> Bool {
  if date is none { return has_no_date_before(lines, own, lines.size) }
  any at in 0..lines.size {
    are_in_one_response(lines, own, at)
      and date_named_at(lines, at) == date
      and has_no_date_before(lines, own, at)
  }
}

spec fn has_no_date_before(lines: [Str], own: Int, end: Int) -> Bool {
  every at in 0..lines.size {
    if at < end and are_in_one_response(lines, own, at) { date_named_at(lines, at) is none }
  }
}

pub spec fn are_end_to_end(replies: [Reply]) -> Bool {
  (every reply in replies { reply.first_line <= reply.last_line })
    and every i in 1..replies.size { replies[i].first_line == replies[i - 1].last_line + 1 }
}

// It runs from a status line with its code up to the next status line, or to `end`.
spec fn is_a_response(lines: [Str], reply: Reply, end: Int) -> Bool {
  1 <= reply.first_line <= reply.last_line <= end <= lines.size
    and status_at(lines, reply.first_line - 1) == reply.code
    and (every at in reply.first_line..reply.last_line { not begins_response(lines, at) })
    and (reply.last_line == end or begins_response(lines, reply.last_line))
}

spec fn has_its_first_location(lines: [Str], reply: Reply) -> Bool {
  if reply.location is none {
    return has_no_location(lines, reply.first_line, reply.last_line)
  }

  any at in 0..lines.size {
    reply.first_line <= at < reply.last_line
      and location_named_at(lines, at) == reply.location
      and has_no_location(lines, reply.first_line, at)
  }
}

spec fn has_no_location(lines: [Str], start: Int, end: Int) -> Bool {
  every at in 0..lines.size {
    if start <= at < end { location_named_at(lines, at) is none }
  }
}

proof fn the_usual_label_is_never_mistaken(line: Str) {
  claim if line.strip_prefix("Set-Cookie: ") is some(value) { after_label(line) == value.trim() }
  claim if line.starts_with("Set-Cookie: ") { not is_label(line) and not is_header_name(line) }
  claim if line.starts_with("Set-Cookie: ") { not is_bare_cookie(line, has_labels: true) }
}

proof fn a_labeled_line_is_a_header(line: Str) {
  claim if after_label(line) is not none { begins_as_header(line) }
  claim if after_label(line) is not none { not is_status_line(line) }

  // However it's capitalized, the label has only characters that a header's name may have.
  spec name = line.cut_in(ends_name).0.trim()
  prove not name.has(':')
  prove if is_label(name) {
    name.size == 10 and every c in name { in_header_name.has(c) }
  }
}
