// Finds the Set-Cookie values in pasted text. That may be bare values, a whole response, the
// output of `curl -v`, or a copy from DevTools that has each name on a line above its value.

const in_header_name = ascii_set_where(c => c is 'a'..='z' | 'A'..='Z' | '0'..='9' | '-' | '_')
const never_in_bare_name = ascii_set(" \t<>\{}\"?")

// Lines are numbered from 1.
pub data Line { number: Int, text: Text }

pub data Paste { cookies: List<Line> = [], skipped: List<Int> = [], status_lines: Int = 0 }

pub fn read(pasted: Str) -> Paste {
  read_lines(pasted.lines().map(line => line.trim().trim_prefix("< ")))
}

fn read_lines(lines: [Str]) -> Paste {
  // A whole response has no cookie without a label.
  claim if result.status_lines > 0 {
    every cookie in result.cookies { is_labeled(cookie, lines) }
  }

  // No labeled line is lost, repeated or moved, whatever surrounds it.
  claim every at in 0..lines.size { is_found_if_labeled(lines, at, result.cookies) }
  claim every i in 1..result.cookies.size {
    result.cookies[i - 1].number < result.cookies[i].number
  }

  has_names_above = lines.any(line => is_label(line))
  has_labels = lines.any(line => after_label(line) is not none)

  var paste = Paste {}, name_above: Str? = none
  for index, line in lines {
    if line.is_empty() { continue }
    if is_label(line) or (has_names_above and name_above is none and is_header_name(line)) {
      name_above = line
      continue
    }

    value = match name_above.take() {
      some(name) if is_label(name) => some(after_label(line) else line)
      some(_) => after_label(line)
      none => if is_bare_cookie(line, has_labels) { some(line) } else { after_label(line) }
    }

    if line.starts_with("HTTP/") { paste.status_lines += 1 }
    match value {
      some(text) => paste.cookies.push(Line { number: index + 1, text })
      none => paste.skipped.push(index + 1)
    }
  }

  paste
}

fn is_label(line: Str) -> Bool { line.trim_suffix(":").equals_no_case_ascii("set-cookie") }

fn is_header_name(line: Str) -> Bool { line.trim_suffix(":").bytes.all(c => in_header_name.has(c)) }

// A table that's copied from Firefox has a tab in place of the colon.
fn after_label(line: Str) -> Str? {
  (name, value) = line.cut_in(ascii_set(":\t"))
  if is_label(name.trim()) { value?.trim() } else { none }
}

// A cookie's name may have a colon, but among labeled lines "a:b=c" is likelier another header.
fn is_bare_cookie(line: Str, has_labels: Bool) -> Bool {
  (written, some(_)) = line.cut(';').0.cut('=') else return false
  name = written.trim()
  name.bytes.find_in(never_in_bare_name) is none and not (has_labels and name.has(':'))
}

// The cookie's text follows a label on its own line, or on the last line above that isn't blank.
spec fn is_labeled(cookie: Line, lines: [Str]) -> Bool {
  at = cookie.number - 1
  0 <= at < lines.size
    and (after_label(lines[at]) == cookie.text
      or (lines[at] == cookie.text and any above in 0..at {
        is_label(lines[above]) and every between in above + 1..at { lines[between].is_empty() }
      }))
}

spec fn is_found_if_labeled(lines: [Str], at: Int, cookies: [Line]) -> Bool {
  value = lines[at].strip_prefix("Set-Cookie: ") else return true
  any cookie in cookies { cookie.number == at + 1 and cookie.text == value.trim() }
}
