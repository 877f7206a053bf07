// Which cookies go with a request, and what stops the others (RFC 6265bis, section 5.8.3).
import ./address { Address }
import ./cookie { Cookie, Partition }
import ./header { SameSite }
import ./scope { is_under }

// For this many seconds, Chrome lets a cookie with no SameSite go with another site's form.
pub const grace_period = 120

// What starts the request. All but the first are on another site's page.
pub type Origin = same_site | link | form_post | embedded

pub data Request {
  address: Address,
  origin: Origin = :same_site,
  // Seconds since the cookies arrived.
  elapsed: Int = 0,
  is_after_restart: Bool = false,
  blocks_third_parties: Bool = false,
}

pub type Obstacle =
  | host
  | path
  | insecure
  | expired
  | session_ended
  | same_site
  | partition
  | third_party

// Returns the cookies in the order of the Cookie header: longer paths first, and then older ones.
pub fn sent(cookies: [Cookie], asked: Request) -> List<Cookie> {
  claim is_permutation(result, cookies.filter(held => obstacles(held, asked).is_empty()))
  claim every i in 1..result.size { result[i - 1].scope.path.size >= result[i].scope.path.size }

  var going = cookies.filter(held => obstacles(held, asked).is_empty())
  going.sort_by(held => -held.scope.path.size)
  going
}

pub fn left_behind(cookies: [Cookie], asked: Request) -> List<Cookie> {
  cookies.filter(held => not obstacles(held, asked).is_empty())
}

// Of the cookies that are sent, those that only go because they're new.
pub fn in_grace(going: [Cookie], asked: Request) -> List<Cookie> {
  // No cookie that SameSite would stop after 2 minutes is missed, and no other is named.
  claim every held in result { going.has(held) }
  claim every held in going {
    if obstacles(held, asked).is_empty() {
      result.has(held) == obstacles(held, Request { ..asked, elapsed: 120 }).has(:same_site)
    }
  }

  going.filter(held => asked.origin == :form_post and held.same_site == :unset)
}

pub fn obstacles(held: Cookie, asked: Request) -> List<Obstacle> {
  Obstacle.all.filter(obstacle => stops(obstacle, held, asked))
}

fn stops(obstacle: Obstacle, held: Cookie, asked: Request) -> Bool {
  match obstacle {
    :host => not held.reaches_host(asked.address.host, asked.address.site)
    :path => not is_under(asked.address.path, held.scope.path)
    :insecure => held.is_secure and not asked.address.is_secure()
    :expired => held.lifetime.is_over_after(asked.elapsed)
    :session_ended => held.lifetime == :session and asked.is_after_restart
    :same_site => not same_site_allows(held.same_site, asked.origin, asked.elapsed < grace_period)
    :partition => not partition_allows(held.partition, asked)
    :third_party =>
      asked.blocks_third_parties and asked.origin == :embedded and held.partition == :shared
  }
}

table same_site_allows(rule: SameSite, origin: Origin, is_new: Bool) -> Bool {
  _              | :same_site | _    => true
  :unrestricted  | _          | _    => true
  :lax or :unset | :link      | _    => true
  :unset         | :form_post | true => true
  _              | _          | _    => false
}

fn partition_allows(partition: Partition, asked: Request) -> Bool {
  match partition {
    :shared => true
    :own_site(is_encrypted) =>
      asked.origin != :embedded and asked.address.scheme.is_encrypted == is_encrypted
    :other_site => asked.origin == :embedded
  }
}

pub fn header_value(going: [Cookie]) -> Text { going.map(held => pair(held)).join("; ") }

pub fn pair(held: Cookie) -> Text {
  if held.name.is_empty() { held.value } else { "{held.name}={held.value}" }
}
