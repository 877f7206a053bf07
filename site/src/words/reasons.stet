// Why a cookie is left behind.
import ../rules/cookie { Cookie }
import ../rules/header { Header }
import ../rules/request { Obstacle, Origin, Request }
import ../rules/scope { Scope, is_under, is_within }
import ./facts { no_domain }
import ./prose { code, duration }

pub fn reason(obstacle: Obstacle, line: Header, held: Cookie, asked: Request) -> Text {
  match obstacle {
    :host if held.scope.covers_host(asked.address.host) => "{code(asked.address.host)} is a subdomain of {code(held.scope.domain)}, but the Public Suffix List makes it another site."
    :host => wrong_host(line, held.scope, asked.address.host)
    :path => wrong_path(held.scope.path, asked.address.path)
    :insecure => "It’s Secure, and this request is over plain {asked.address.scheme.name}."
    :expired if held.lifetime is :seconds(limit) => "It expired {duration(limit)} after it arrived."
    :expired | :session_ended => "It was a session cookie, and went when the browser closed."
    :same_site => wrong_site(line, held, asked.origin)
    :partition if held.partition is :own_site(_) and asked.origin != :embedded =>
      "It’s Partitioned, which keeps a site’s http and https pages apart."
    :partition => "It’s Partitioned, and was set with a different site in the address bar."
    :third_party => "Third-party cookies are blocked, and it isn’t Partitioned."
  }
}

fn wrong_host(line: Header, reach: Scope, host: Str) -> Text {
  domain = code(reach.domain)
  if reach.has_subdomains {
    return "{code(host)} is neither {domain} nor a subdomain of it."
  }

  cause = if line.domain is none { no_domain(line) } else { "Its Domain adds nothing" }
  if is_within(host, reach.domain) {
    return "{cause}, so it stays on {domain} and never reaches a subdomain."
  }

  "{cause}, so it only goes back to {domain}."
}

fn wrong_path(base: Str, path: Str) -> Text {
  start = "{code(path)} isn’t under its path, {code(base)}."
  if path.starts_with(base) { return "{start} Paths only match at a slash." }
  if base == "{path}/" { return "{start} The last slash counts." }
  if is_under(path.lower_ascii(), base.lower_ascii()) { return "{start} Capitals count." }
  start
}

fn wrong_site(line: Header, held: Cookie, origin: Origin) -> Text {
  if held.same_site == :strict {
    return "`SameSite=Strict` keeps it off every request from another site."
  }

  kind = if origin == :form_post { "POST forms" } else { "fetches, images and frames" }
  if held.same_site == :lax { return "`SameSite=Lax` keeps it off other sites’ {kind}." }
  is_ignored = line.has_ignored_same_site()
  cause = if is_ignored { "Its SameSite can’t be read" } else { "It has no SameSite" }
  "{cause}, so Chrome treats it as Lax and keeps it off other sites’ {kind}."
}
