// The ways in which a line can look like a header. A cookie, an address or a date can look like one
// too, so each caller picks the shape that the value it wants is unlikely to have. shapes.tests
// sets them side by side.

const in_plain_name = ascii_set_where(c => c is 'a'..='z' | 'A'..='Z' | '0'..='9' | '-' | '_')
const rare_in_name = ascii_set("!#$%&'*+.^`|~")

// A table that's copied from Firefox has a tab in place of the colon.
const ends_name = ascii_set(":\t")

// The name that a line would have as a header, and what follows its colon or tab.
pub fn cut_name(line: Str) -> (Str, Str?) {
  (name, value) = line.cut_in(ends_name)
  (name.trim(), value)
}

// Any name that HTTP allows, and then a colon or a tab. It's for telling a status line from a
// quoted one, where no header should be missed.
pub fn is_legal_header(line: Str) -> Bool {
  (name, some(_)) = cut_name(line) else return false
  not name.is_empty() and name.bytes.all(c => in_plain_name.has(c) or rare_in_name.has(c))
}

// A name that's set off by ": ", a tab or a final colon. Hardly any cookie or address has this
// shape, so it's safe to refuse as the value of either.
pub fn is_spaced_header(line: Str) -> Bool {
  name = line.cut('\t').0.cut_text(": ").0.trim_suffix(":")
  name != line and is_lone_name(name)
}

// A plain name and a colon, with or without a space. "app:session=1" and "mailto:ann" have this
// shape too, so it's only refused below a label that a server may have left empty.
pub fn is_plain_header(line: Str) -> Bool {
  line.cut(':') is (name, some(_)) and is_plain_name(name)
}

// A plain name, whether or not a value follows it. That would refuse a nameless cookie or a
// relative address, so it's only for values that are never one word, such as a date.
pub fn starts_with_plain_name(line: Str) -> Bool { is_plain_name(cut_name(line).0) }

// A name as DevTools puts it above its value. Some aren't headers' names, such as "Request URL" and
// ":path".
pub fn is_lone_name(line: Str) -> Bool {
  line.trim_prefix(":").trim_suffix(":").bytes.all(c => in_plain_name.has(c) or c == ' ')
}

fn is_plain_name(name: Str) -> Bool { name.bytes.all(c => in_plain_name.has(c)) }
