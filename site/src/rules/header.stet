// Takes one Set-Cookie value apart (RFC 6265bis, section 5.6). Nothing is refused here.
import ./address
import ./cookie_date

const max_attribute_bytes = 1024
const blank = ascii_set(" \t")

// SameSite=None is `unrestricted`, and `unset` is for an attribute that's missing or unreadable.
pub type SameSite = strict | lax | unrestricted | unset

// Something that a browser won't read as its author probably meant it.
pub type Oddity =
  | nameless
  | named_like_attribute
  | joined_by_comma
  | unknown(name: Text)
  | repeated(name: Text)
  | too_long(name: Text)
  | flag_with_value(name: Text, value: Text)
  | empty_domain
  | bad_expires(value: Text)
  | bad_max_age(value: Text)
  | bad_path(value: Text)
  | bad_same_site(value: Text)
  | star_in_path
  | unreachable_path

pub data Header {
  name: Text,
  value: Text,
  domain: Text? = none,
  written_domain: Text = "",
  path: Text? = none,
  max_age: Int? = none,
  expires: Moment? = none,
  same_site: SameSite = :unset,
  is_secure: Bool = false,
  is_http_only: Bool = false,
  is_partitioned: Bool = false,
  has_control_character: Bool = false,
  oddities: List<Oddity> = [],
}

pub fn Header.has_ignored_domain(self) -> Bool {
  @oddities.any(oddity => oddity is :empty_domain | :too_long("Domain"))
}

pub fn Header.has_ignored_same_site(self) -> Bool {
  @oddities.any(oddity => oddity is :bad_same_site(_) | :too_long("SameSite"))
}

table Attribute | spelling: Str | is_flag: Bool {
  domain        | "Domain"      | false
  path          | "Path"        | false
  max_age       | "Max-Age"     | false
  expires       | "Expires"     | false
  same_site     | "SameSite"    | false
  priority      | "Priority"    | false
  secure        | "Secure"      | true
  http_only     | "HttpOnly"    | true
  partitioned   | "Partitioned" | true
}

fn attribute_named(name: Str) -> Attribute? {
  Attribute.all.first_where(attribute => attribute.spelling.equals_no_case_ascii(name))
}

pub fn parse(text: Str) -> Header {
  (pair, attributes) = text.cut(';')
  var header = read_pair(pair), seen = Set<Attribute>()
  header.has_control_character = text.split(';').list().any(piece => has_control_character(piece))
  if looks_joined(text) { header.note(:joined_by_comma) }

  for piece in (attributes else "").split(';') {
    if piece.is_blank() { continue }
    (name, value) = cut_at_equals(piece)
    match attribute_named(name) {
      none => header.note(:unknown(name))
      some(known) if value.size > max_attribute_bytes => header.note(:too_long(known.spelling))
      some(known) => {
        if seen.has(known) and not known.is_flag { header.note(:repeated(known.spelling)) }
        seen.add(known)
        header.apply(known, value)
      }
    }
  }

  header
}

fn cut_at_equals(piece: Str) -> (Str, Str) {
  (name, value) = piece.cut('=')
  (name.trim_chars(blank), (value else "").trim_chars(blank))
}

// A tab may stand beside a name or a value, but Chrome allows none inside one.
fn has_control_character(piece: Str) -> Bool {
  (name, value) = cut_at_equals(piece)
  "{name}{value}".bytes.any(c => c < ' ' or c == 0x7f)
}

fn read_pair(pair: Str) -> Header {
  (name, value) = if pair.has('=') { cut_at_equals(pair) } else { ("", pair.trim_chars(blank)) }
  var header = Header { name, value }
  if name.is_empty() { header.note(:nameless) }
  if attribute_named(name) is not none { header.note(:named_like_attribute) }
  header
}

// Some libraries join several Set-Cookie lines with ", ". The comma in a date has no name after it.
fn looks_joined(text: Str) -> Bool {
  text.split_text(", ")[1..].any(rest => rest.cut(';').0.cut(' ').0.has('='))
}

fn Header.note(edit self, take oddity: Oddity) {
  if not @oddities.has(oddity) { @oddities.push(oddity) }
}

// The last copy of an attribute decides, as it does in Chrome, even if its value can't be read.
fn Header.apply(edit self, attribute: Attribute, value: Str) {
  if attribute.is_flag and not value.is_empty() {
    @note(:flag_with_value(attribute.spelling, value))
  }

  match attribute {
    :domain => @set_domain(value)
    :path => @set_path(value)
    :max_age => {
      @max_age = read_seconds(value)
      if @max_age is none { @note(:bad_max_age(value)) }
    }
    :expires => {
      @expires = cookie_date.parse(value)
      if @expires is none { @note(:bad_expires(value)) }
    }
    :same_site => {
      @same_site = read_same_site(value.lower_ascii())
      if @same_site == :unset { @note(:bad_same_site(value)) }
    }
    :priority => {}  // Chrome only uses this to choose what to drop from a full jar.
    :secure => @is_secure = true
    :http_only => @is_http_only = true
    :partitioned => @is_partitioned = true
  }
}

fn Header.set_domain(edit self, value: Str) {
  @written_domain = value
  @domain = if value.is_empty() { none } else { value.trim_prefix(".").lower_ascii() }
  if @domain is none { @note(:empty_domain) }
}

fn Header.set_path(edit self, value: Str) {
  @path = if value.starts_with("/") { value } else { none }
  if @path is none {
    @note(:bad_path(value))
  } else if not address.can_request(value) {
    @note(:unreachable_path)
  } else if value.has('*') {
    @note(:star_in_path)
  }
}

// A number that's too large for an Int is still a valid Max-Age, and is cut down to fit.
fn read_seconds(value: Str) -> Int? {
  digits = value.strip_prefix("-") else value.trim_prefix("+")
  if digits.is_empty() or not digits.bytes.all(c => c.is_digit()) { return none }
  size = digits.parse_digits(10) else Int.max_value()
  if value.starts_with("-") { -size } else { size }
}

table read_same_site(value: Str) -> SameSite {
  "strict" => :strict
  "lax"    => :lax
  "none"   => :unrestricted
  else     => :unset
}
