// Suggests a wider Set-Cookie line for a cookie that doesn't reach a request.
import ./cookie { Cookie }
import ./header
import ./history { History }
import ./jar { Jar }
import ./request { Request }
import ./scope { default_path, is_under, is_within }

pub type Change = domain(Text) | path(Text) | lax | unrestricted

pub data Remedy { line: Text, changes: List<Change> }

// `stored` is the jar as it stands when the request is made.
pub fn suggest(history: History, stored: Jar, held: Cookie, asked: Request) -> Remedy? {
  // The line gets there, and takes the place of no cookie but the one that it's for.
  claim if result is some(wider) {
    entry = history.entry(held.number)
    cookie.admit(0, header.parse(wider.line), entry.sender, entry.line.date else history.now)
        is :accepted(made)
      and request.obstacles(made, asked).is_empty()
      and every other in stored.cookies {
        if other.name == made.name
            and other.scope == made.scope
            and other.partition == made.partition {
          other.number == held.number
        }
      }
  }

  entry = history.entry(held.number)
  changes = request.obstacles(held, asked).filter_map(obstacle => change_for(obstacle, held, asked))
  line = rewrite(entry.line.text, changes)
  if would_help(line, held, history, stored, asked) { Remedy { line, changes } } else { none }
}

// A proposal goes through the same rules as a pasted line before anyone sees it.
fn would_help(line: Str, held: Cookie, history: History, stored: Jar, asked: Request) -> Bool {
  entry = history.entry(held.number)
  (sender, sent_at) = (entry.sender, entry.line.sent_at(history.now))
  :accepted(made) = cookie.admit(0, header.parse(line), sender, sent_at) else return false
  var trial = copy stored
  effect = trial.store(made, sender.address.is_secure())
  (effect == :added or effect == :replaced(held.number))
    and request.obstacles(made, asked).is_empty()
}

fn change_for(obstacle: request.Obstacle, held: Cookie, asked: Request) -> Change? {
  match obstacle {
    :host => Change.domain(try shared_domain(held.scope.domain, asked.address.host))
    :path => Change.path(shared_path(held.scope.path, asked.address.path))
    :same_site => if asked.origin == :link { Change.lax } else { Change.unrestricted }
    else => none
  }
}

fn shared_domain(domain: Str, host: Str) -> Str? {
  var shared = domain
  while not is_within(host, shared) { shared = try shared.cut('.').1 }
  shared
}

fn shared_path(base: Str, path: Str) -> Str {
  var shared = base
  while shared != "/" and not is_under(path, shared) { shared = default_path(shared) }
  shared
}

fn Change.attributes(self) -> List<Text> {
  match self {
    :domain(domain) => ["Domain={domain}"]
    :path(path) => ["Path={path}"]
    :lax => ["SameSite=Lax"]
    :unrestricted => ["SameSite=None", "Secure"]
  }
}

fn rewrite(line: Str, changes: [Change]) -> Text {
  added = changes.flat_map(change => change.attributes())
  var kept = List<Text>()
  for index, piece in line.split(';').list() {
    is_dropped = piece.is_blank() or added.any(attribute => name_in(attribute) == name_in(piece))
    if index == 0 or not is_dropped { kept.push(piece.trim()) }
  }

  (kept + added).join("; ")
}

fn name_in(attribute: Str) -> Text { attribute.cut('=').0.trim().lower_ascii() }
