// What a card says about the fate of its line, and about the slips in it.
import ../rules/cookie { Cookie, Refusal }
import ../rules/copies { are_copies }
import ../rules/header { Oddity }
import ../rules/history { Entry, Fate, History }
import ../rules/jar { is_same_cookie }
import ./prose { code, numbered }

pub fn label(fate: Fate) -> Text {
  match fate {
    :stored => "Accepted"
    :refused => "Rejected"
    :unjudged => "Not judged"
    :replaced_by(other) => "Replaced by #{other}"
    :deleted_by(other) => "Deleted by #{other}"
    :deletes(other) => "Deletes #{other}"
    :expired => "Already expired"
  }
}

pub fn rejections(entry: Entry) -> List<Text> {
  match entry.outcome {
    :refused(refusals) => refusals.map(refusal => rejection(refusal, entry))
    :offered(_, :blocked_by_secure(other)) => [
      "It came over plain http, which may not overwrite or hide the Secure cookie #{other}.",
    ]
    :offered(_, _) | :unjudged => []
  }
}

fn rejection(refusal: Refusal, entry: Entry) -> Text {
  line = entry.header
  (domain, host) = (code("Domain={line.written_domain}"), code(entry.sender.address.host))
  size = line.name.size + line.value.size
  match refusal {
    :empty => "It has neither a name nor a value."
    :control_character =>
      "It contains a tab or another control character, which may be invisible here."
    :too_large => "Its name and value come to {size.with_commas()} bytes, and the limit is {cookie.max_bytes.with_commas()}."
    :foreign_domain => "{host} can’t set {domain}. A Domain has to be the sender’s own host name or a parent of it, with no port or wildcard."
    :public_domain => "{domain} would reach other people’s sites. The widest that’s allowed here is {code(entry.sender.address.site else "")}."
    :insecure_sender => "It’s marked Secure, but came over plain http."
    :none_without_secure => "`SameSite=None` is only accepted together with `Secure`."
    :partitioned_without_secure => "`Partitioned` is only accepted together with `Secure`."
    :set_across_sites =>
      "A response inside another site’s page can only set cookies that have `SameSite=None`."
    :prefix_needs_secure => "Its name’s prefix requires `Secure`."
    :prefix_needs_http_only => "Its name’s prefix requires `HttpOnly`."
    :prefix_forbids_domain => "A `__Host-` cookie may not have a Domain."
    :prefix_needs_root_path => "A `__Host-` cookie has to say `Path=/`."
    :value_poses_as_name => "It has no name, and a server could mistake its value for one."
  }
}

pub fn why_unjudged(entry: Entry) -> Text? {
  if entry.outcome != :unjudged { return none }
  domain = code("Domain={entry.header.written_domain}")
  "This page can’t tell whether Chrome accepts {domain}, which has a character outside ASCII. Write it in its `xn--` form to have it judged."
}

// How this card's line bears on the others that have its name.
pub fn relations(history: History, entry: Entry) -> List<Text> {
  earlier = copies.named_on(history, entry)
  deleted = earlier.filter_map(one => {
    if one.effect() is some(:deleted(other)) { some(other) } else { none }
  })

  var found = replacements(history, entry, earlier)
  if not deleted.is_empty() {
    found.push("When it came earlier, it deleted {numbered(deleted)}.")
  }

  :offered(made, _) = entry.outcome else return found
  match history.fate(entry) {
    :stored => for other in history.namesakes(entry) {
      found.push("Stays separate from #{other.number}, because {difference(made, other)}.")
    }
    :expired => {
      found.append(missed_deletions(made, history.namesakes(entry)))
      if found.is_empty() {
        found.push("It isn’t kept, and no earlier cookie here matches it to be deleted.")
      }
    }
    :replaced_by(other) | :deleted_by(other) =>
      found.push("#{other} came later with the same name, domain and path.")
    :deletes(other) => found.push("It has expired, and has the name, domain and path of #{other}.")
    :refused | :unjudged => {}
  }

  found
}

// The other lines that this card's copies replaced. A copy from another address may have made
// another cookie, whose domain and path aren't the card's.
fn replacements(history: History, card: Entry, earlier: [Entry]) -> List<Text> {
  var alike = List<Int>(), apart = List<Int>()
  for one in earlier + [card] {
    :offered(made, :replaced(other)) = one.outcome else continue
    if are_copies(history.entry(other), card) { continue }
    is_alike = card.outcome is :offered(shown, _) and is_same_cookie(made, shown)
    if is_alike { alike.push(other) } else { apart.push(other) }
  }

  var found = List<Text>()
  if not alike.is_empty() {
    verb = if alike.size == 1 { "has" } else { "have" }
    found.push("Replaces {numbered(alike)}, which {verb} the same name, domain and path.")
  }

  if not apart.is_empty() {
    found.push("When it came earlier, it replaced {numbered(apart)}.")
  }

  found
}

// An earlier copy's place, and whatever became of it that the card wouldn't otherwise tell.
pub fn earlier_copy(history: History, card: Entry, one: Entry) -> Text {
  place = "#{one.number} on line {one.line.number} from {code(one.sender.address.text())}"
  fate = history.fate(one)
  if fate is :replaced_by(other) and are_copies(history.entry(other), card) { return place }

  given = rejections(card)
  reasons = rejections(one).filter(reason => not given.has(reason))
  if fate == history.fate(card) and reasons.is_empty() { return place }
  "{place} ({label(fate)}){reasons.map(reason => " {reason}").join("")}"
}

pub fn rest_of_copies(other_cards: [Entry]) -> Text {
  numbers = numbered(other_cards.map(card => card.number))
  if other_cards.size == 1 {
    "Card {numbers} has the rest."
  } else {
    "Cards {numbers} have the rest."
  }
}

fn missed_deletions(made: Cookie, namesakes: [Cookie]) -> List<Text> {
  missed = namesakes.filter(other => other.number < made.number)
  missed.map(other => "Doesn’t delete #{other.number}, because {difference(made, other)}.")
}

fn difference(a: Cookie, b: Cookie) -> Str {
  if a.scope.path != b.scope.path { return "their paths differ" }
  if a.scope.domain != b.scope.domain { return "their domains differ" }
  if a.scope.has_subdomains != b.scope.has_subdomains { return "only one has a Domain" }
  "their partitions differ"
}

pub fn warning(oddity: Oddity) -> Text {
  match oddity {
    :nameless => "It has no name, which browsers don’t all handle alike."
    :named_like_attribute => "Its name is that of an attribute. Did a long line get wrapped?"
    :joined_by_comma => "This looks like several cookies joined by commas. A browser reads it as one, so give each its own line."
    :unknown(name) => "{code(name)} isn’t a cookie attribute, so it’s ignored."
    :repeated(name) => "{code(name)} is given more than once, and the last one counts."
    :too_long(name) => "{code(name)} is over 1,024 bytes long, so it’s ignored."
    :flag_with_value(name, value) =>
      "{code("{name}={value}")} turns {name} on, whatever the value says."
    :empty_domain => "`Domain=` is ignored, because it’s empty."
    :bad_expires(value) =>
      "{code("Expires={value}")} is ignored. A date looks like `Wed, 09 Jun 2027 10:18:14 GMT`."
    :bad_max_age(value) =>
      "{code("Max-Age={value}")} is ignored, because it isn’t a whole number of seconds."
    :bad_path(value) => "{code("Path={value}")} is ignored, because it doesn’t begin with a slash."
    :bad_same_site(value) =>
      "{code("SameSite={value}")} is ignored, because it isn’t Strict, Lax or None."
    :unreachable_path => "No request is spelled like this Path. Percent-encode it, and leave out any query or `..` step."
    :star_in_path => "A `*` in a Path isn’t a wildcard, and only matches itself."
  }
}
