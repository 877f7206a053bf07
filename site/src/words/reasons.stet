// Why a cookie is left behind, and what to watch for in those that are sent.
import ../rules/clearing { Clearing }
import ../rules/cookie { Cookie, Partition }
import ../rules/header { Header }
import ../rules/history { History }
import ../rules/jar { Jar }
import ../rules/remedy { Change }
import ../rules/request { Obstacle, Origin, Request }
import ../rules/scope { Scope, is_under, is_within }
import ./facts { no_domain }
import ./prose { code, duration, numbered }

pub const credentials_reminder =
  "A fetch from another host or port only sends cookies with `credentials: \"include\"`."

const may_be_dropped = "Chrome may have dropped some, though this answer drops none."

pub table origin_label(origin: Origin) -> Str {
  :same_site => "The same site, or the address bar"
  :link      => "Another site, by a link"
  :form_post => "Another site, by a POST form"
  :embedded  => "Another site, by a fetch, an image or a frame"
}

pub fn reason(obstacle: Obstacle, line: Header, held: Cookie, asked: Request) -> Text {
  match obstacle {
    :host if held.scope.covers_host(asked.address.host) => "{code(asked.address.host)} is a subdomain of {code(held.scope.domain)}, but the Public Suffix List makes it another site."
    :host => wrong_host(line, held.scope, asked.address.host)
    :path => wrong_path(held.scope.path, asked.address.path)
    :insecure => "It’s Secure, and this request is over plain {asked.address.scheme.name}."
    :expired if held.lifetime is :seconds(limit) => "It expired {duration(limit)} after it arrived."
    :expired | :session_ended => "It was a session cookie, and went when the browser closed."
    :same_site => wrong_site(line, held, asked.origin)
    :partition if held.partition is :own_site(_) and asked.origin != :embedded =>
      "It’s Partitioned, which keeps a site’s http and https pages apart."
    :partition => "It’s Partitioned, and was set with a different site in the address bar."
    :third_party => "Third-party cookies are blocked, and it isn’t Partitioned."
  }
}

fn wrong_host(line: Header, reach: Scope, host: Str) -> Text {
  domain = code(reach.domain)
  if reach.has_subdomains {
    return "{code(host)} is neither {domain} nor a subdomain of it."
  }

  cause = if line.domain is none { no_domain(line) } else { "Its Domain adds nothing" }
  if is_within(host, reach.domain) {
    return "{cause}, so it stays on {domain} and never reaches a subdomain."
  }

  "{cause}, so it only goes back to {domain}."
}

fn wrong_path(base: Str, path: Str) -> Text {
  start = "{code(path)} isn’t under its path, {code(base)}."
  if path.starts_with(base) { return "{start} Paths only match at a slash." }
  if base == "{path}/" { return "{start} The last slash counts." }
  if is_under(path.lower_ascii(), base.lower_ascii()) { return "{start} Capitals count." }
  start
}

fn wrong_site(line: Header, held: Cookie, origin: Origin) -> Text {
  if held.same_site == :strict {
    return "`SameSite=Strict` keeps it off every request from another site."
  }

  kind = if origin == :form_post { "POST forms" } else { "fetches, images and frames" }
  if held.same_site == :lax { return "`SameSite=Lax` keeps it off other sites’ {kind}." }
  is_ignored = line.has_ignored_same_site()
  cause = if is_ignored { "Its SameSite can’t be read" } else { "It has no SameSite" }
  "{cause}, so Chrome treats it as Lax and keeps it off other sites’ {kind}."
}

pub fn cautions(history: History, going: [Cookie], asked: Request) -> List<Text> {
  var found = List<Text>()
  for name, group in going.group_by(held => held.name) {
    if group.size > 1 and not name.is_empty() {
      found.push(
        "{code(name)} is sent {group.size} times. The server isn’t told which is which, and may read the wrong one."
      )
    }
  }

  for held in request.in_grace(going, asked) { found.append(grace_cautions(history, [held])) }

  found
}

// Names the cookies together, except that those whose SameSite can't be read are named apart.
pub fn grace_cautions(history: History, in_grace: [Cookie]) -> List<Text> {
  groups = in_grace.group_by(held => history.entry(held.number).header.has_ignored_same_site())
  groups.map((is_ignored, group) => {
    missing = if is_ignored { "usable SameSite" } else { "SameSite" }
    (has, it, its) = if group.size == 1 { ("has", "it", "its") } else { ("have", "them", "their") }
    "{numbered(group.map(held => held.number))} {has} no {missing}, so Chrome only sends {it} here for {its} first 2 minutes."
  })
}

// Wherever Chrome may have dropped cookies for lack of room.
pub fn overflows(stored: Jar) -> List<Text> {
  stored.crowded_sites().map((site, count) => crowding(site, count))
    + stored.oversized_partitions().map((place, total) => oversize(place.0, place.1, total))
}

fn crowding(site: Str, count: Int) -> Text {
  "{code(site)} has {count.with_commas()} cookies, which is over Chrome’s limit of {jar.max_per_site} for a site. {may_be_dropped}"
}

fn oversize(site: Str, partition: Partition, total: Int) -> Text {
  which = match partition {
    :other_site => " that were set inside another site’s page"
    :own_site(false) => " that were set over plain http"
    else => ""
  }

  "{code(site)} has {total.with_commas()} bytes of names and values in Partitioned cookies{which}, which is over Chrome’s limit of {jar.max_partition_bytes.with_commas()} for a site in one partition. {may_be_dropped}"
}

// A host with no site counts by itself.
pub fn cleared(found: Clearing) -> Text {
  from = found.sender
  subdomains = if from.site is none { "" } else { "its subdomains’ and " }
  "Line {found.line_number} from {code(from.text())} has `Clear-Site-Data`, so Chrome deletes all of {code(from.site else from.host)}’s cookies there, including {subdomains}that response’s own. This page still shows them."
}

// What's given up by taking a suggestion.
pub fn costs(changes: [Change]) -> Text {
  var sentences = changes.map(change => cost(change))
  if changes.any(change => change is :domain(_) | :path(_)) {
    sentences.push("It doesn’t replace the old cookie, so expire that one too.")
  }

  sentences.join(" ")
}

fn cost(change: Change) -> Text {
  match change {
    :domain(domain) => "Every subdomain of {code(domain)} would receive it."
    :path(path) => "Every path under {code(path)} would receive it."
    :lax => "Any site’s links would carry it."
    :unrestricted => "Any site’s requests would carry it, so guard against forged ones."
  }
}
