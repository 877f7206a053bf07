// Reads a typed web address into the parts that matter to cookies. The port and the query don't.
import addr
import url
import ./suffixes

pub table Scheme | is_encrypted: Bool {
  http           | false
  https          | true
  ws             | false
  wss            | true
}

pub type Address {
  pub readonly scheme: Scheme,
  pub readonly host: Text,
  pub readonly port: u16? = none,
  pub readonly path: Text,
  // The host's registrable domain. An IP address or a public suffix has none.
  pub readonly site: Text?,
}
  claim @site == site_of(@host)
  claim if @site is some(site) { @host == site or @host.ends_with(".{site}") }

pub table AddressError | message: Str {
  empty                | "Type an address, such as https://example.com/login."
  scheme               | "Cookies only travel over http, https, ws and wss."
  host                 | "That doesn’t have a valid host name."
  unicode_host         | "Write this host in its ASCII form, which has xn-- in it."
  port                 | "The port has to be a number from 0 to 65535."
}

const after_path = ascii_set("?#")
const escaped_in_path = ascii_set("?#\\\"<>`\{}^|")
const plain_in_path = ascii_set_where(c => c is '!'..='~' and not escaped_in_path.has(c))
const in_scheme = ascii_set_where(c => c is 'a'..='z' | 'A'..='Z' | '0'..='9' | '+' | '-' | '.')
const slash = ascii_set("/")

// An address without a scheme is taken to be https.
pub fn parse(typed: Str) -> Address fails AddressError {
  claim if succeeds { result.path.starts_with("/") }

  if typed.is_blank() { fail AddressError.empty }
  text = typed.trim().cut_in(after_path).0.replace("\\", "/")
  (scheme, rest) = cut_scheme(text)
  (authority, path) = rest.cut('/')
  (host, port) = cut_port(authority.cut_last('@').1 else authority)
  at(scheme, read_host(host), port, as_sent("/{path else ""}"))
}

pub fn at(scheme: Scheme, host: Str, port: u16?, path: Str) -> Address {
  Address { scheme, host, port, path, site: site_of(host) }
}

// Where a Location header leads from here, by the URL Standard. It's none unless that's an http or
// https address that can be read. `url.resolve` refuses much that a browser would follow.
pub fn Address.resolve(self, location: Str) -> Address? {
  text = location.replace("\t", "").replace("\\", "/")
  (name, rest) = cut_any_scheme(text) else (@scheme.name, text[..])
  scheme = try Scheme.from_name(name.lower_ascii())
  if scheme is not :http | :https { return none }
  if scheme != @scheme or rest.starts_with("//") {
    return parse("{scheme.name}://{rest.trim_start_chars(slash)}") catch _ { return none }
  }

  path = rest.cut_in(after_path).0
  if path.is_empty() { return self }
  folder = if path.starts_with("/") { "" } else { "{@path.cut_last('/').0}/" }
  Address { ..self, path: as_sent("{folder}{path}") }
}

// Unlike a typed address, "localhost:3000" has the scheme "localhost" here.
fn cut_any_scheme(text: Str) -> (Str, Str)? {
  (name, some(rest)) = text.cut(':') else return none
  begins_with_letter = name.bytes.first() is some('a'..='z' | 'A'..='Z')
  if begins_with_letter and name.bytes.all(c => in_scheme.has(c)) { (name, rest) } else { none }
}

// Writes a path as a browser sends it.
fn as_sent(path: Str) -> Text {
  url.remove_dot_segments(path.percent_encode(keep: plain_in_path))
}

// A cookie's Path is compared as it's written, so one with a space or a query never matches.
pub fn can_request(path: Str) -> Bool { as_sent(path) == path }

fn cut_scheme(text: Str) -> (Scheme, Str) fails AddressError {
  (name, some(rest)) = text.cut_text(":/") else return (:https, text)
  if name.has('/') { return (:https, text) }
  scheme = Scheme.from_name(name.lower_ascii()) else fail AddressError.scheme
  (scheme, rest.trim_prefix("/"))
}

fn cut_port(authority: Str) -> (Str, u16?) fails AddressError {
  if authority.ends_with("]") { return (authority, none) }
  (host, some(digits)) = authority.cut_last(':') else return (authority, none)
  number = digits.parse_digits(10) else fail AddressError.port
  (host, u16.of(number) else fail AddressError.port)
}

fn read_host(written: Str) -> Text fails AddressError {
  match Url.host_kind(written) else fail AddressError.host {
    :name | :v4(_) => written.lower_ascii()
    :v6(high, low) if written.starts_with("[") => "[{addr.Addr.v6(high, low)}]"
    :unicode => fail AddressError.unicode_host
    else => fail AddressError.host
  }
}

// A trailing dot makes a different host, which shares no cookies with the one without it.
pub fn site_of(host: Str) -> Text? {
  if Url.host_kind(host) is not some(:name) { return none }
  site = try suffixes.registrable_domain(host.trim_suffix("."))
  if host.ends_with(".") { "{site}." } else { site }
}

// What a host's cookies are counted and cleared under. A host with no site counts by itself.
pub fn site_or_host(site: Text?, host: Str) -> Text { site else host }

// Chrome and Firefox trust the machine that they run on, even without encryption.
pub fn Address.is_secure(self) -> Bool {
  claim if @scheme is :https | :wss or @host == "localhost" { result }
  claim if result and @scheme is :http | :ws {
    @host.trim_suffix(".") == "localhost"
      or @host.trim_suffix(".").ends_with(".localhost")
      or @host == "[::1]"
      or (@host.starts_with("127.") and parsed_ipv4(@host) is not none)
  }

  @scheme.is_encrypted or is_loopback(@host)
}

fn is_loopback(host: Str) -> Bool {
  name = host.trim_suffix(".")
  if name == "localhost" or name.ends_with(".localhost") or host == "[::1]" { return true }
  host.starts_with("127.") and Url.host_kind(host) is some(:v4(_))
}

// The port doesn't count, and a host with no site counts by itself.
pub fn Address.is_same_site(self, other: Address) -> Bool {
  @scheme.is_encrypted == other.scheme.is_encrypted
    and (if @site is none { @host == other.host } else { @site == other.site })
}

pub fn Address.is_ip(self) -> Bool { Url.host_kind(@host) is some(:v4(_) | :v6(_, _)) }

pub fn Address.text(self) -> Text {
  port = @port.map(number => ":{number}") else ""
  "{@scheme.name}://{@host}{port}{@path}"
}
