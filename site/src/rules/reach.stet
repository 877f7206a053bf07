// The hosts and paths that are worth drawing, with the cookies that reach each.
import ./address { Address }
import ./cookie { Cookie }
import ./scope { is_within }

// A made-up place isn't named by any cookie or address. It's there to show where a reach ends.
pub type Place {
  pub readonly host: Text,
  pub readonly path: Text,
  pub readonly site: Text?,
  pub readonly is_made_up: Bool = false,
}
  claim @site == address.site_of(@host)

pub fn Place.new(host: Str, path: Str) -> Place {
  Place { host, path, site: address.site_of(host) }
}

// Returns each host at "/", and the paths on it that a cookie or the request names.
pub fn places(cookies: [Cookie], senders: [Address], asked: Address?) -> List<Place> {
  // The request has a row, and so does the place where each cookie's reach begins.
  claim if asked is some(to) { has_row(result, to.host, to.path) }
  claim every held in cookies { has_its_row(held, result) }

  addresses = if asked is some(to) { senders + [to] } else { senders.list() }
  named = named_hosts(cookies, addresses)
  var found = List<Place>()
  for at, host in named {
    invariant if asked is some(to) and named[..at].has(to.host) { has_row(found, to.host, to.path) }

    invariant every held in cookies {
      if named[..at].has(held.scope.domain) { has_its_row(held, found) }
    }

    found.append(places_on(host, cookies, asked))
  }

  for held in cookies {
    domain = held.scope.domain
    has_child = found.any(place => place.host != domain and is_within(place.host, domain))
    if not has_child and Url.host_kind(domain) is some(:name) {
      below = places_on("sub.{domain}", cookies, none)
      found.append(below.map(place => Place { ..place, is_made_up: true }))
    }
  }

  found
}

// The row that was last picked, and the address that had been typed before the picking began.
pub data Pick { id: Text, typed: Address? }

// Picking a row changes the request, but the rows stay as they were, so none moves from under the
// pointer. That lasts until another address is typed, or an edit takes the picked row away.
pub fn address_to_draw(
  cookies: [Cookie],
  senders: [Address],
  asked: Address?,
  last_pick: Pick?,
) -> Address? {
  claim if asked is some(to) and places(cookies, senders, result) returns rows {
    any row in rows { row.host == to.host and row.path == to.path }
  }

  (some(to), some(pick)) = (asked, last_pick) else return asked
  if pick.id != Place(to.host, to.path).id() { return asked }
  kept = places(cookies, senders, pick.typed)
  if kept.any(row => row.host == to.host and row.path == to.path) { pick.typed } else { asked }
}

// Each address's site is included, so that sibling hosts hang from one root.
fn named_hosts(cookies: [Cookie], addresses: [Address]) -> List<Text> {
  claim every held in cookies { result.has(held.scope.domain) }
  claim every one in addresses { result.has(one.host) }

  var hosts = Set.of(cookies.map(held => held.scope.domain))
  for one in addresses {
    hosts.add(one.host)
    if one.site is some(site) { hosts.add(site) }
  }

  hosts.keys().sorted()
}

fn places_on(host: Str, cookies: [Cookie], asked: Address?) -> List<Place> {
  claim if asked is some(to) and to.host == host { has_row(result, host, to.path) }
  claim every held in cookies {
    if held.scope.domain == host { has_its_row(held, result) }
  }

  var paths = Set<Text>()
  paths.add("/")
  if asked is some(to) and to.host == host { paths.add(to.path) }
  for at, held in cookies {
    invariant if asked is some(to) and to.host == host { paths.has(to.path) }
    invariant every done in cookies[..at] {
      if done.scope.domain == host and address.can_request(done.scope.path) {
        paths.has(done.scope.path)
      }
    }

    if held.scope.covers_host(host) and address.can_request(held.scope.path) {
      paths.add(held.scope.path)
    }
  }

  in_order = paths.keys().sorted()
  prove every path in paths { in_order.has(path) }
  in_order.map(path => Place(host, path))
}

// Whether the cookie's lane is lit on this row.
pub fn Place.is_reached_by(self, held: Cookie) -> Bool {
  held.reaches_host(@host, @site) and scope.is_under(@path, held.scope.path)
}

pub fn Place.id(self) -> Text { "{@host}{@path}" }

// A path hangs from the longest path above it, and a host from its nearest parent domain.
pub fn Place.parent(self, all: [Place]) -> Place? {
  all.filter(other => other != self and other.holds(self)).max_by(other => other.id().size)
}

fn Place.holds(self, inner: Place) -> Bool {
  if inner.path == "/" { return @path == "/" and is_within(inner.host, @host) }
  inner.host == @host and scope.is_under(inner.path, @path)
}

spec fn has_row(rows: [Place], host: Str, path: Str) -> Bool {
  any row in rows { row.host == host and row.path == path and not row.is_made_up }
}

spec fn has_its_row(held: Cookie, rows: [Place]) -> Bool {
  if address.can_request(held.scope.path) { has_row(rows, held.scope.domain, held.scope.path) }
}
