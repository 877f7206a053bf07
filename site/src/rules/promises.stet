// The brief's rules and the harms that they prevent, from a header through to a request.
// These are worded without the helpers that the code uses, so that one slip can't change both.
import ./address { Address }
import ./cookie { Cookie, Sender, admit }
import ./header { Header }
import ./history { Entry, History }
import ./reach { Place }
import ./request { Request, left_behind, obstacles, sent }

spec fn goes(held: Cookie, asked: Request) -> Bool { obstacles(held, asked).is_empty() }

spec fn is_in_domain(host: Str, domain: Str) -> Bool {
  host == domain or host.ends_with(".{domain}")
}

spec fn is_in_path(path: [u8], base: [u8]) -> Bool {
  path == base or path.starts_with(base + "/") or (base.ends_with("/") and path.starts_with(base))
}

// A line with no Path gets what comes before the last slash in its sender's path.
spec fn path_of(line: Header, from: Address) -> [u8] {
  if line.path is some(path) { return path }
  if from.path.bytes.find_last('/') is some(at) and at > 0 { from.path.bytes[..at] } else { "/" }
}

// Max-Age beats Expires, and neither counts for more than 400 days.
spec fn has_expired(line: Header, sent_at: Moment, elapsed: Int) -> Bool {
  match (line.max_age, line.expires) {
    (some(age), _) => elapsed >= age or elapsed >= 34_560_000
    (none, some(date)) => sent_at.seconds() + elapsed >= date.seconds() or elapsed >= 34_560_000
    (none, none) => false
  }
}

// When an entry's line was sent: at its response's Date, or with none, now by the user's clock.
spec fn time_of(entry: Entry, played: History) -> Moment {
  if entry.line.date is some(date) { date } else { played.now }
}

spec fn has_international_domain(line: Header) -> Bool {
  line.domain is some(domain) and any byte in domain.bytes { byte > 127 }
}

spec fn is_for_session(line: Header) -> Bool { line.max_age is none and line.expires is none }

// This ties `goes` to the two lists that the page shows.
pub proof fn each_cookie_is_sent_or_left_behind(cookies: [Cookie], held: Cookie, asked: Request) {
  claim sent(cookies, asked).has(held) == (cookies.has(held) and goes(held, asked))
  claim left_behind(cookies, asked).has(held) == (cookies.has(held) and not goes(held, asked))
}

pub proof fn a_cookie_goes_no_further_than_its_header_says(
  number: Int,
  line: Header,
  sender: Sender,
  sent_at: Moment,
  held: Cookie,
  asked: Request,
) {
  require admit(number, line, sender, sent_at) == :accepted(held) and goes(held, asked)

  // Without a Domain, it never reaches a subdomain, or any other host.
  claim if line.domain is none { asked.address.host == sender.address.host }
  claim if line.domain is some(domain) { is_in_domain(asked.address.host, domain) }

  // Whatever its Domain says, it never leaves the site that set it, even for a subdomain.
  claim asked.address.site == sender.address.site
  claim asked.address.host == sender.address.host
    or (sender.address.site is some(site) and is_in_domain(asked.address.host, site))

  // It stays under its Path, which only matches at a slash, or with none, in its sender's folder.
  claim is_in_path(asked.address.path, path_of(line, sender.address))

  // No Expires date keeps it alive past its Max-Age.
  claim if line.max_age is some(age) { asked.elapsed < age }

  // Without a Max-Age, it ends at its Expires date, or else when the browser closes.
  claim if line.max_age is none and line.expires is some(date) {
    sent_at.seconds() + asked.elapsed < date.seconds()
  }

  claim if is_for_session(line) { not asked.is_after_restart }

  // Another site can't use it, beyond what SameSite lets it.
  claim if line.same_site == :strict { asked.origin == :same_site }
  claim if line.same_site == :lax { asked.origin is :same_site | :link }
  claim if asked.origin == :embedded { line.same_site == :unrestricted }

  claim if line.is_secure { asked.address.is_secure() }

  // If it's Partitioned, the address bar has the site that it had then, with the same scheme.
  claim if line.is_partitioned and not sender.is_embedded {
    asked.origin != :embedded
      and asked.address.scheme.is_encrypted == sender.address.scheme.is_encrypted
  }
}

spec fn is_sound_but_for_domain(line: Header, sender: Sender) -> Bool {
  0 < line.name.size <= 4096 - line.value.size
    and not line.name.starts_with("__")
    and not line.has_control_character
    and (if line.is_secure { sender.address.is_secure() })
    and (if line.same_site == :unrestricted or line.is_partitioned { line.is_secure })
    and (if sender.is_embedded { line.same_site == :unrestricted })
}

// Its Domain, if it has one, is the sender's host, the sender's site or a domain between them.
spec fn is_sound(line: Header, sender: Sender) -> Bool {
  from = sender.address
  is_sound_but_for_domain(line, sender)
    and not has_international_domain(line)
    and (if line.domain is some(domain) {
      from.site is some(site) and is_in_domain(from.host, domain) and is_in_domain(domain, site)
    })
}

pub proof fn a_sound_line_is_accepted(number: Int, line: Header, sender: Sender, sent_at: Moment) {
  require is_sound(line, sender)

  claim admit(number, line, sender, sent_at) is :accepted(held)
    and held.name == line.name
    and held.value == line.value
}

// The brief's main story: a Domain takes a cookie to every subdomain in its site, and one for /app
// goes to /app/x. The Path, Max-Age and Expires may each be missing. Rules that refused everything
// would keep `a_cookie_goes_no_further_than_its_header_says`, but not this.
pub proof fn a_cookie_goes_as_far_as_its_header_says(
  number: Int,
  line: Header,
  sender: Sender,
  sent_at: Moment,
  asked: Request,
) {
  require is_sound(line, sender) and not sender.is_embedded and asked.origin == :same_site
  require match line.domain {
    some(domain) =>
      is_in_domain(asked.address.host, domain) and asked.address.site == sender.address.site
    none => asked.address.host == sender.address.host
  }

  require is_in_path(asked.address.path, path_of(line, sender.address))
  require not has_expired(line, sent_at, asked.elapsed)
  require not (is_for_session(line) and asked.is_after_restart)
  require asked.address.scheme == :https or not line.is_secure
  require sender.address.scheme.is_encrypted or not line.is_partitioned

  claim admit(number, line, sender, sent_at) is :accepted(held) and goes(held, asked)

  a_sound_line_is_accepted(number, line, sender, sent_at)
}

// Each reason for leaving a cookie behind is given when it's true, and only then. A cookie with no
// reason is sent, so this also says just which requests from other sites carry it.
pub proof fn each_reason_for_staying_is_true(
  number: Int,
  line: Header,
  sender: Sender,
  sent_at: Moment,
  held: Cookie,
  asked: Request,
) {
  require admit(number, line, sender, sent_at) == :accepted(held)

  spec reasons = obstacles(held, asked)

  claim reasons.has(:host)
    == if line.domain is some(domain) and sender.address.site is not none {
      not is_in_domain(asked.address.host, domain) or asked.address.site != sender.address.site
    } else {
      asked.address.host != sender.address.host
    }

  claim reasons.has(:path) == not is_in_path(asked.address.path, path_of(line, sender.address))
  claim reasons.has(:insecure) == (line.is_secure and not asked.address.is_secure())
  claim reasons.has(:expired) == has_expired(line, sent_at, asked.elapsed)
  claim reasons.has(:session_ended) == (is_for_session(line) and asked.is_after_restart)
  claim reasons.has(:same_site) == match asked.origin {
    :same_site => false
    :link => line.same_site == :strict
    :form_post =>
      line.same_site is :strict | :lax or (line.same_site == :unset and asked.elapsed >= 120)
    :embedded => line.same_site != :unrestricted
  }

  spec has_other_scheme = asked.address.scheme.is_encrypted != sender.address.scheme.is_encrypted
  spec is_framed = asked.origin == :embedded

  claim reasons.has(:partition)
    == (line.is_partitioned
      and if sender.is_embedded { not is_framed } else { is_framed or has_other_scheme })
  claim reasons.has(:third_party)
    == (asked.blocks_third_parties and asked.origin == :embedded and not line.is_partitioned)
}

// An entry that's Accepted has its cookie sent, unless there's a reason to leave it behind. No
// other entry has a cookie in the jar, from which both lists come, and every cookie has an entry.
pub proof fn the_verdicts_agree_with_the_answer(played: History, entry: Entry, asked: Request) {
  require played.entries.has(entry)

  spec cookies = played.jar.cookies

  claim if played.fate(entry) == :stored {
    admit(entry.number, entry.header, entry.sender, time_of(entry, played)) is :accepted(held)
      and sent(cookies, asked).has(held) == goes(held, asked)
      and left_behind(cookies, asked).has(held) == not goes(held, asked)
  }

  claim if played.fate(entry) != :stored {
    every held in cookies { held.number != entry.number }
  }

  claim every held in cookies {
    any other in played.entries { other.put_in() == held }
  }
}

pub proof fn each_verdict_is_true(played: History, entry: Entry) {
  require played.entries.has(entry)

  // Accepted means that no later line landed on it.
  claim (played.fate(entry) == :stored)
    == (entry.put_in() is some(held) and every later in played.entries {
      if later.number > entry.number { not later.lands_on(held) }
    })

  // Only a later line with the same name, domain and path replaces or deletes it.
  claim if played.fate(entry) is :replaced_by(other) | :deleted_by(other) {
    entry.number < other <= played.entries.size
      and entry.put_in() is some(held)
      and played.entries[other - 1].lands_on(held)
  }

  // Only a line from a secure address replaces or deletes a Secure cookie.
  claim if entry.header.is_secure
      and played.fate(entry) is :replaced_by(other) | :deleted_by(other) {
    1 <= other <= played.entries.size and played.entries[other - 1].sender.address.is_secure()
  }

  // The two entries of a replacement or a deletion name each other.
  claim every other in played.entries {
    (played.fate(entry) == :replaced_by(other.number))
      == (other.effect() == some(:replaced(entry.number)))
  }

  claim every other in played.entries {
    (played.fate(entry) == :deleted_by(other.number))
      == (played.fate(other) == :deletes(entry.number))
  }

  // A line deletes, or tries to, just if it has expired when it arrives.
  claim if played.fate(entry) is not :refused | :unjudged {
    (played.fate(entry) is :deletes(_) | :expired)
      == has_expired(entry.header, time_of(entry, played), 0)
  }

  // A line that the rules refuse says Rejected, and a sound one from a secure address never does.
  claim if admit(entry.number, entry.header, entry.sender, time_of(entry, played)) is :refused(_) {
    played.fate(entry) == :refused
  }

  claim if is_sound(entry.header, entry.sender) and entry.sender.address.is_secure() {
    played.fate(entry) is not :refused | :unjudged
  }

  // Without this step, the last claim takes a long search.
  if is_sound(entry.header, entry.sender) {
    a_sound_line_is_accepted(entry.number, entry.header, entry.sender, time_of(entry, played))
  }
}

pub proof fn an_international_domain_is_not_judged(played: History, entry: Entry) {
  require played.entries.has(entry)

  spec is_international = has_international_domain(entry.header)

  claim if played.fate(entry) == :unjudged { is_international }
  claim if is_international and is_sound_but_for_domain(entry.header, entry.sender) {
    played.fate(entry) == :unjudged
  }

  // It sets, replaces and deletes nothing.
  claim if is_international { entry.put_in() is none and entry.took_out() is none }

  // Its sender is never blamed for what the Domain names.
  claim if is_international and entry.outcome is :refused(reasons) {
    not reasons.has(:foreign_domain) and not reasons.has(:public_domain)
  }

  only_its_domain_is_in_doubt(entry.number, entry.header, entry.sender, time_of(entry, played))
}

proof fn only_its_domain_is_in_doubt(number: Int, line: Header, sender: Sender, sent_at: Moment) {
  claim if has_international_domain(line) and is_sound_but_for_domain(line, sender) {
    admit(number, line, sender, sent_at) == :unjudged
  }
}

pub proof fn each_lifetime_is_true(played: History, entry: Entry, held: Cookie) {
  require played.entries.has(entry) and entry.outcome is :offered(made, _) and made == held

  // Max-Age beats Expires, whatever the Date.
  claim if entry.header.max_age is some(age) { held.lifetime == :seconds(min(age, 34_560_000)) }

  // Otherwise it's Expires less Date, up to 400 days.
  claim if entry.header.max_age is none and entry.header.expires is some(end) {
    held.lifetime is :seconds(limit)
      and limit == min(end.seconds() - time_of(entry, played).seconds(), 34_560_000)
  }
}

// A line with a Date makes the same cookie, or is refused for the same reasons, on whatever day the
// page is opened and whatever other responses are pasted.
pub proof fn a_dated_line_means_the_same_on_any_day(
  today: History,
  entry: Entry,
  another_day: History,
  twin: Entry,
) {
  require today.entries.has(entry) and another_day.entries.has(twin)
  require entry.line.date is not none and entry.line == twin.line and entry.sender == twin.sender

  claim match (entry.outcome, twin.outcome) {
    (:offered(one, _), :offered(other, _)) => one == Cookie { ..other, number: one.number }
    else => entry.outcome == twin.outcome
  }
}

// A lane is dark just where the answer blames the host or the path. So a cookie is never sent to a
// dark row, and it's sent to a lit one unless something that the tree doesn't show stops it.
pub proof fn the_tree_agrees_with_the_answer(
  played: History,
  held: Cookie,
  row: Place,
  asked: Request,
) {
  require played.jar.cookies.has(held)
  require asked.address.host == row.host and asked.address.path == row.path

  spec reasons = obstacles(held, asked)

  claim row.is_reached_by(held) == not (reasons.has(:host) or reasons.has(:path))
  claim if goes(held, asked) { row.is_reached_by(held) }

  // For a same-site https request that's made straight away, the lit lanes are the answer.
  claim if asked == (Request { address: asked.address }) and asked.address.scheme == :https {
    goes(held, asked) == (row.is_reached_by(held) and held.partition is :shared | :own_site(true))
  }
}
