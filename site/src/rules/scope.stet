// Which hosts and paths a cookie reaches (RFC 6265bis, sections 5.1.3 and 5.1.4).

// Hosts and domains are in lowercase, and paths keep their case.
pub data Scope { domain: Text, has_subdomains: Bool, path: Text }

pub fn Scope.covers_host(self, host: Str) -> Bool {
  if @has_subdomains { is_within(host, @domain) } else { host == @domain }
}

// Whether `host` is `domain` or one of its subdomains.
pub fn is_within(host: Str, domain: Str) -> Bool {
  claim result == (host == domain or host.ends_with(".{domain}"))

  if host == domain { return true }
  host.size > domain.size and host.ends_with(domain) and host[host.size - domain.size - 1] == '.'
}

// Whether `path` is `base` or lies below it.
pub fn is_under(path: Str, base: Str) -> Bool {
  claim if base.ends_with("/") { result == path.starts_with(base) }
  claim if not base.ends_with("/") { result == (path == base or path.starts_with("{base}/")) }

  if not path.starts_with(base) { return false }
  path.size == base.size or base.ends_with("/") or path[base.size] == '/'
}

// The path of a cookie that names none, which is the folder of the address that set it.
pub fn default_path(path: Str) -> Str {
  (folder, last) = path.cut_last('/')
  if last is none or folder.is_empty() { "/" } else { folder }
}

// A cookie for /app never goes to /apple, whatever stands in for "/app" and for "le".
pub proof fn a_longer_word_is_another_path(base: Str, rest: Str, path: Str) {
  require path == "{base}{rest}" and not rest.is_empty()
  require not base.ends_with("/") and not rest.starts_with("/")
  claim not is_under(path, base)
}
