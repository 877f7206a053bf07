// Reads pasted text, and picks out its cookies. It may be bare values, a whole response, the
// output of `curl -v`, or a copy from DevTools that has each name on a line above its value.
// The modules in paste/ recognize its lines, divide it into responses and read its other headers.
import ./paste/headers { find_clearing_lines, value_below, value_beside }
import ./paste/lines {
  has_no_value, is_bare_cookie, is_cookie_label, is_pair, is_plain_pair, is_status_line,
  is_usual_name, line_above,
}
import ./paste/responses { Response, find_responses, is_first_date_around, response_dates }
import ./paste/shapes { cut_name, is_legal_header, is_lone_name }
import ./paste/status_lines { begins_response }

const in_curl_meter = ascii_set("0123456789 -:.kMGdh")

// Lines are numbered from 1. `date` is the Date header of the response that the line is in.
pub data Line { number: Int, text: Text, date: Moment? = none }

// `now` is the user's clock, which only counts for a response that has no Date.
pub fn Line.sent_at(self, now: Moment) -> Moment { @date else now }

pub data Paste {
  cookies: List<Line> = [],
  skipped: List<Int> = [],
  responses: List<Response> = [],
  // The lines with a Clear-Site-Data label whose list takes in cookies.
  clearing_lines: List<Int> = [],
}

pub fn read(pasted: Str) -> Paste {
  read_lines(pasted.lines().map(line => without_curl_margin(line.trim())))
}

// curl's progress meter or its clock may come before its "< ". Each has a time in it.
fn without_curl_margin(line: Str) -> Str {
  before = line.cut('<').0
  is_meter = before != line and before.has(':') and before.bytes.all(c => in_curl_meter.has(c))
  (if is_meter { line.trim_prefix(before) } else { line }).trim_prefix("< ")
}

fn read_lines(lines: [Str]) -> Paste {
  // A whole response has no cookie without a label.
  claim if result.responses.size > 0 {
    every cookie in result.cookies { is_labeled(cookie, lines) }
  }

  // In any paste, a cookie without a label is a whole line of the form name=value. It's never the
  // value below another header's name in a copy from DevTools.
  claim every cookie in result.cookies { is_labeled(cookie, lines) or stands_alone(cookie, lines) }

  // A list of bare cookies loses none.
  claim if result.responses.size == 0 and not is_from_devtools(lines) {
    every at in 0..lines.size { is_found_if_plain(lines, at, result.cookies) }
  }

  // A line that isn't blank or a label is either a cookie, or reported as skipped.
  claim every at in 0..lines.size { is_accounted_for(lines, at, result) }

  // No labeled line is lost, repeated or moved, whatever surrounds it.
  claim every at in 0..lines.size { is_found_if_labeled(lines, at, result.cookies) }
  claim every i in 1..result.cookies.size {
    result.cookies[i - 1].number < result.cookies[i].number
  }

  // A cookie has its own response's first readable Date, above or below it, and never another's.
  claim every cookie in result.cookies {
    is_first_date_around(lines, cookie.number - 1, cookie.date)
  }

  // No cookie's line is also taken for a status line.
  claim every cookie in result.cookies { not begins_response(lines, cookie.number - 1) }

  claim result.responses == find_responses(lines)

  dates = response_dates(lines)
  responses = find_responses(lines)
  clues = Clues {
    is_whole_response: not responses.is_empty(),
    has_names_above: lines.any(line => is_cookie_label(line) or is_usual_name(line)),
    has_labels: lines.any(line => value_beside(line, :set_cookie) is not none),
  }

  var paste = Paste { responses, clearing_lines: find_clearing_lines(lines) }
  for index, line in lines {
    // A cookie's line has a label or is below one, or else the paste has no status line at all.
    invariant every cookie in paste.cookies {
      1 <= cookie.number <= index and not begins_response(lines, cookie.number - 1)
    }

    proof the_usual_label_is_never_mistaken(line)
    proof a_labeled_line_is_a_header(line)
    if line.is_empty() or is_cookie_label(line) { continue }
    match cookie_on(lines, index, clues) {
      some(text) => paste.cookies.push(Line { number: index + 1, text, date: dates[index] })
      none => paste.skipped.push(index + 1)
    }
  }

  paste
}

// What the paste as a whole tells about a line that has no label of its own.
data Clues { is_whole_response: Bool, has_names_above: Bool, has_labels: Bool }

// A one-word value looks like a name, so a line is judged by the one above it, and names and values
// aren't counted off in pairs.
fn cookie_on(lines: [Str], at: Int, clues: Clues) -> Str? {
  line = lines[at]
  labeled = value_beside(line, :set_cookie)
  match line_above(lines, at) {
    some(above) if is_cookie_label(lines[above]) => {
      // Only a whole response has a body or curl's remarks to follow an empty Set-Cookie.
      is_left_empty = clues.is_whole_response and has_no_value(lines, above, at)
      if labeled is not none or is_left_empty {
        labeled
      } else {
        value_below(lines, above, :set_cookie)
      }
    }
    some(above) if clues.has_names_above and is_lone_name(lines[above]) => labeled
    _ if not clues.is_whole_response and is_bare_cookie(line, clues.has_labels) => line
    else => labeled
  }
}

// The cookie's text follows a label on its own line, or on the last line above that isn't blank.
spec fn is_labeled(cookie: Line, lines: [Str]) -> Bool {
  at = cookie.number - 1
  0 <= at < lines.size
    and (value_beside(lines[at], :set_cookie) == cookie.text
      or (lines[at] == cookie.text and any above in 0..at {
        is_cookie_label(lines[above])
          and every between in above + 1..at { lines[between].is_empty() }
      }))
}

spec fn is_from_devtools(lines: [Str]) -> Bool {
  any line in lines { is_cookie_label(line) or is_usual_name(line) }
}

spec fn stands_alone(cookie: Line, lines: [Str]) -> Bool {
  at = cookie.number - 1
  0 <= at < lines.size
    and lines[at] == cookie.text
    and is_pair(cookie.text)
    and if is_from_devtools(lines) {
      every above in 0..at {
        if is_lone_name(lines[above]) and not lines[above].is_empty() {
          any between in above + 1..at { not lines[between].is_empty() }
        }
      }
    }
}

spec fn is_found_if_plain(lines: [Str], at: Int, cookies: [Line]) -> Bool {
  if is_plain_pair(lines[at]) {
    any cookie in cookies { cookie.number == at + 1 and cookie.text == lines[at] }
  }
}

spec fn is_accounted_for(lines: [Str], at: Int, paste: Paste) -> Bool {
  if not lines[at].is_empty() and not is_cookie_label(lines[at]) {
    paste.skipped.has(at + 1) or any cookie in paste.cookies { cookie.number == at + 1 }
  }
}

spec fn is_found_if_labeled(lines: [Str], at: Int, cookies: [Line]) -> Bool {
  value = lines[at].strip_prefix("Set-Cookie: ") else return true
  any cookie in cookies { cookie.number == at + 1 and cookie.text == value.trim() }
}

proof fn the_usual_label_is_never_mistaken(line: Str) {
  claim if line.strip_prefix("Set-Cookie: ") is some(value) {
    value_beside(line, :set_cookie) == value.trim()
  }

  claim if line.starts_with("Set-Cookie: ") { not is_cookie_label(line) and not is_lone_name(line) }
  claim if line.starts_with("Set-Cookie: ") { not is_bare_cookie(line, has_labels: true) }
}

proof fn a_labeled_line_is_a_header(line: Str) {
  claim if value_beside(line, :set_cookie) is not none { is_legal_header(line) }
  claim if value_beside(line, :set_cookie) is not none { not is_status_line(line) }

  // However it's capitalized, the label has only characters that a header's name may have.
  spec name = cut_name(line).0
  prove not name.has(':')
  prove if is_cookie_label(name) {
    name.size == 10 and every c in name { c is 'a'..='z' | 'A'..='Z' | '-' }
  }
}
