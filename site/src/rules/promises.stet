// The brief's rules and the harms that they prevent, from a header through to a request.
// These are worded without the helpers that the code uses, so that one slip can't change both.
import ./cookie { Cookie, Sender, admit }
import ./header { Header }
import ./request { Request, left_behind, obstacles, sent }

spec fn goes(held: Cookie, asked: Request) -> Bool { obstacles(held, asked).is_empty() }

// This ties `goes` to the two lists that the page shows.
pub proof fn each_cookie_is_sent_or_left_behind(cookies: [Cookie], held: Cookie, asked: Request) {
  claim sent(cookies, asked).has(held) == (cookies.has(held) and goes(held, asked))
  claim left_behind(cookies, asked).has(held) == (cookies.has(held) and not goes(held, asked))
}

pub proof fn a_cookie_goes_no_further_than_its_header_says(
  number: Int,
  line: Header,
  sender: Sender,
  now: Moment,
  held: Cookie,
  asked: Request,
) {
  require admit(number, line, sender, now) == :accepted(held) and goes(held, asked)

  // Without a Domain, it never reaches a subdomain, or any other host.
  claim if line.domain is none { asked.address.host == sender.address.host }
  claim if line.domain is some(domain) {
    asked.address.host == domain or asked.address.host.ends_with(".{domain}")
  }

  // A path only matches at a slash.
  claim if line.path is some(path) {
    asked.address.path == path
      or asked.address.path.starts_with("{path}/")
      or (path.ends_with("/") and asked.address.path.starts_with(path))
  }

  // No Expires date keeps it alive past its Max-Age.
  claim if line.max_age is some(age) { asked.elapsed < age }

  // Another site can't use it, beyond what SameSite lets it.
  claim if line.same_site == :strict { asked.origin == :same_site }
  claim if line.same_site == :lax { asked.origin is :same_site | :link }
  claim if asked.origin == :embedded { line.same_site == :unrestricted }

  claim if line.is_secure { asked.address.is_secure() }
}

// Rules that refused everything would keep the promises above, but not this one. It holds
// whatever the Expires date is.
pub proof fn an_ordinary_cookie_comes_back(
  line: Header,
  sender: Sender,
  now: Moment,
  asked: Request,
) {
  require 0 < line.name.size <= 4096 - line.value.size and line.name[0] != '_'
  require not line.has_control_character and not line.is_partitioned
  require line.domain is none and line.path == "/" and line.is_secure
  require line.max_age is some(age) and asked.elapsed < min(age, 34_560_000)
  require sender.address.scheme == :https and not sender.is_embedded
  require asked.address.scheme == :https and asked.address.host == sender.address.host
  require asked.address.path.starts_with("/") and asked.origin == :same_site

  claim admit(1, line, sender, now) is :accepted(held) and goes(held, asked)
}
