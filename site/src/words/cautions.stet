// The cautions on a box, on its trail and on the answer, with the order that they come in. Those on
// a card are in verdicts.stet.
import ../rules/address { site_or_host }
import ../rules/chain { Chain }
import ../rules/clearing { Clearing }
import ../rules/cookie { Cookie, Partition }
import ../rules/header
import ../rules/history { History }
import ../rules/jar { Jar }
import ../rules/paste { Line }
import ../rules/paste_box { Reading }
import ../rules/request { Request, in_grace }
import ./prose { code, numbered }

pub const credentials_reminder =
  "A fetch from another host or port only sends cookies with `credentials: \"include\"`."

const may_be_dropped = "Chrome may have dropped some, though this answer drops none."

// What's amiss in how a box was filled in.
pub fn about_box(reading: Reading) -> List<Text> {
  var found = List<Text>()
  if reading.followed is none and not reading.pasted.cookies.is_empty() {
    found.push("These lines are left out until you give the address that sent them.")
  }

  if chain.has_gap(reading.pasted) {
    found.push(
      "This holds {reading.pasted.responses.size} responses. If they came from different addresses, add each as its own."
    )
  }

  found
}

pub fn about_dead_end(reading: Reading) -> Text? {
  followed = try reading.followed
  location = (try followed.dead_end()).location
  cut_off = followed.cut_off(reading.pasted.cookies)
  stop = "The chain stops at {code(location)}, which isn’t an http or https address that this page can read."
  if cut_off.is_empty() { return stop }
  "{stop} Cookies in later responses get no cards: {cut_off.map(line => mention(line)).join(", ")}."
}

pub fn about_trail(followed: Chain) -> Text? {
  if not followed.is_too_long() { return none }
  "Chrome gives up at about {chain.max_redirects} redirects, though every step is judged here."
}

// A step only has the two-minute caution. It names its cookies together, since a sentence for each
// at every step would make a long chain slow to draw.
pub fn about_step(history: History, going: [Cookie], asked: Request) -> List<Text> {
  in_grace(going, asked)
    .group_by(held => lack_of(history, held))
    .map((lack, group) => two_minutes(group.map(held => held.number), lack))
}

// Where Chrome's jar may differ from this page's. These hold whatever the request is.
pub fn about_jar(stored: Jar, clearings: [Clearing]) -> List<Text> {
  clearings.map(found => cleared(found))
    + stored.crowded_sites().map((site, count) => crowding(site, count))
    + stored.oversized_partitions().map((place, total) => oversize(place.0, place.1, total))
}

// The answer has just one request to draw, so each cookie gets its own two-minute caution.
pub fn about_sent(history: History, going: [Cookie], asked: Request) -> List<Text> {
  names_sent_twice(going)
    + in_grace(going, asked).map(held => two_minutes([held.number], lack_of(history, held)))
}

fn mention(line: Line) -> Text {
  name = header.parse(line.text).name
  "{if name.is_empty() { "one with no name" } else { code(name) }} on line {line.number}"
}

fn names_sent_twice(going: [Cookie]) -> List<Text> {
  var found = List<Text>()
  for name, group in going.group_by(held => held.name) {
    if group.size > 1 and not name.is_empty() {
      found.push(
        "{code(name)} is sent {group.size} times. The server isn’t told which is which, and may read the wrong one."
      )
    }
  }

  found
}

fn lack_of(history: History, held: Cookie) -> Text {
  is_ignored = history.entry(held.number).header.has_ignored_same_site()
  if is_ignored { "no usable SameSite" } else { "no SameSite" }
}

fn two_minutes(numbers: [Int], lack: Str) -> Text {
  (has, it, its) = if numbers.size == 1 { ("has", "it", "its") } else { ("have", "them", "their") }
  "{numbered(numbers)} {has} {lack}, so Chrome only sends {it} here for {its} first 2 minutes."
}

fn cleared(found: Clearing) -> Text {
  from = found.sender
  site = code(site_or_host(from.site, from.host))
  subdomains = if from.site is none { "" } else { "its subdomains’ and " }
  "Line {found.line_number} from {code(from.text())} has `Clear-Site-Data`, so Chrome deletes all of {site}’s cookies there, including {subdomains}that response’s own. This page still shows them."
}

fn crowding(site: Str, count: Int) -> Text {
  "{code(site)} has {count.with_commas()} cookies, which is over Chrome’s limit of {jar.max_per_site} for a site. {may_be_dropped}"
}

fn oversize(site: Str, partition: Partition, total: Int) -> Text {
  which = match partition {
    :other_site => " that were set inside another site’s page"
    :own_site(false) => " that were set over plain http"
    else => ""
  }

  "{code(site)} has {total.with_commas()} bytes of names and values in Partitioned cookies{which}, which is over Chrome’s limit of {jar.max_partition_bytes.with_commas()} for a site in one partition. {may_be_dropped}"
}
