// Decides whether a header makes a cookie, and which (RFC 6265bis, section 5.7).
import ./address { Address }
import ./header { Header, SameSite }
import ./lifetime { Lifetime }
import ./scope { Scope, default_path, is_within }

pub const max_bytes = 4096

// Where a header came from. It's embedded if it answered a fetch or a frame on another site's page.
pub data Sender { address: Address, is_embedded: Bool = false }

// A Partitioned cookie is filed under the site that was in the address bar when it was set.
// The scheme is part of that, which matters on this machine, where plain http can set one.
pub type Partition = shared | own_site(is_encrypted: Bool) | other_site

pub data Cookie {
  // The place of its header among all those that were pasted, counting from 1.
  number: Int,
  name: Text,
  value: Text,
  scope: Scope,
  // Its sender's site.
  site: Text?,
  lifetime: Lifetime,
  same_site: SameSite,
  is_secure: Bool,
  is_http_only: Bool,
  partition: Partition,
}

// Chrome keeps each site's cookies apart, so a Domain stops at a public suffix that's inside it.
pub fn Cookie.reaches_host(self, host: Str, site: Text?) -> Bool {
  @scope.covers_host(host) and site == @site
}

pub type Refusal =
  | empty
  | control_character
  | too_large
  | foreign_domain
  | public_domain
  | insecure_sender
  | none_without_secure
  | partitioned_without_secure
  | set_across_sites
  | prefix_needs_secure
  | prefix_needs_http_only
  | prefix_forbids_domain
  | prefix_needs_root_path
  | value_poses_as_name

// Chrome converts a Domain that isn't ASCII to its xn-- form, which this page can't do. Such a line
// is `unjudged`, unless it would be refused whatever its Domain named.
pub type Admission = accepted(Cookie) | refused(List<Refusal>) | unjudged

// An Expires date is counted from `sent_at`.
pub fn admit(number: Int, line: Header, sender: Sender, sent_at: Moment) -> Admission {
  // A cookie without a Domain attribute reaches the host that sent it, and no other.
  claim if result is :accepted(cookie) and line.domain is none {
    every host: Text {
      cookie.scope.covers_host(host) == (host == sender.address.host)
    }
  }

  // Nobody can set a cookie for a domain that they aren't in.
  claim if result is :accepted(cookie) { cookie.scope.covers_host(sender.address.host) }

  // Max-Age beats Expires.
  claim if result is :accepted(cookie) and line.max_age is some(age) {
    cookie.lifetime == :seconds(min(age, 34_560_000))
  }

  claim if result is :accepted(cookie) and line.path is some(path) { cookie.scope.path == path }

  // A browser would drop these, so the page mustn't say that it keeps them, or that it might.
  claim if result is not :refused(_) {
    (if line.is_secure { sender.address.is_secure() })
      and (if line.same_site == :unrestricted or line.is_partitioned { line.is_secure })
      and (if sender.is_embedded { line.same_site == :unrestricted })
      and line.name.size + line.value.size <= 4096
  }

  claim if result is :refused(reasons) { not reasons.is_empty() }

  refusals = Refusal.all.filter(refusal => applies(refusal, line, sender))
  if not refusals.is_empty() { return :refused(refusals) }
  if line.domain is not none and ascii_domain(line) is none { return :unjudged }

  :accepted(Cookie {
    number,
    name: line.name,
    value: line.value,
    scope: scope_of(line, sender.address),
    site: sender.address.site,
    lifetime: lifetime.choose(
      line.max_age,
      line.expires.map(date => date.seconds() - sent_at.seconds()),
    ),
    same_site: line.same_site,
    is_secure: line.is_secure,
    is_http_only: line.is_http_only,
    partition: partition_of(line, sender),
  })
}

// An IP address or a public suffix may name itself as the Domain, but gains no subdomains by it.
fn scope_of(line: Header, from: Address) -> Scope {
  path = line.path else default_path(from.path)
  if line.domain is some(domain) and from.site is not none {
    Scope { domain, has_subdomains: true, path }
  } else {
    Scope { domain: from.host, has_subdomains: false, path }
  }
}

fn partition_of(line: Header, sender: Sender) -> Partition {
  if not line.is_partitioned { return :shared }
  if sender.is_embedded { :other_site } else { :own_site(sender.address.scheme.is_encrypted) }
}

fn applies(refusal: Refusal, line: Header, sender: Sender) -> Bool {
  from = sender.address
  match refusal {
    :empty => line.name.is_empty() and line.value.is_empty()
    :control_character => line.has_control_character
    :too_large => line.name.size + line.value.size > max_bytes
    :foreign_domain => ascii_domain(line) is some(domain) and not may_name(from, domain)
    :public_domain => ascii_domain(line) is some(domain) and is_above_site(from, domain)
    :insecure_sender => line.is_secure and not from.is_secure()
    :none_without_secure => line.same_site == :unrestricted and not line.is_secure
    :partitioned_without_secure => line.is_partitioned and not line.is_secure
    :set_across_sites => sender.is_embedded and line.same_site != :unrestricted
    :prefix_needs_secure => has_any_prefix(line.name) and not line.is_secure
    :prefix_needs_http_only => has_http_prefix(line.name) and not line.is_http_only
    // An IP address can only name itself, which Chrome allows.
    :prefix_forbids_domain =>
      has_host_prefix(line.name) and line.domain is not none and not from.is_ip()
    :prefix_needs_root_path => has_host_prefix(line.name) and line.path != "/"
    :value_poses_as_name =>
      line.name.is_empty() and (line.value.has('=') or has_any_prefix(line.value))
  }
}

fn ascii_domain(line: Header) -> Str? {
  if line.domain is some(domain) and domain.bytes.is_ascii() { domain } else { none }
}

fn may_name(from: Address, domain: Str) -> Bool {
  if from.site is none { domain == from.host } else { is_within(from.host, domain) }
}

fn is_above_site(from: Address, domain: Str) -> Bool {
  from.site is some(site) and site != domain and is_within(site, domain)
}

fn has_prefix(name: Str, prefix: Str) -> Bool {
  name.first_bytes(prefix.size).equals_no_case_ascii(prefix)
}

pub fn has_host_prefix(name: Str) -> Bool { has_prefix(name, "__Host-") }

fn has_http_prefix(name: Str) -> Bool {
  has_prefix(name, "__Http-") or has_prefix(name, "__Host-Http-")
}

fn has_any_prefix(name: Str) -> Bool {
  has_prefix(name, "__Secure-") or has_host_prefix(name) or has_http_prefix(name)
}
