// What a card says about an accepted cookie's domain, path, lifetime and restrictions.
import ../rules/cookie { Cookie }
import ../rules/header { Header }
import ../rules/lifetime
import ./prose { code, date, duration }

pub data Fact { key headline: Text, detail: Text }

pub fn domain(line: Header, made: Cookie) -> Fact {
  name = code(made.scope.domain)
  if made.scope.has_subdomains {
    return Fact { headline: "{name} and its subdomains", detail: "With or without a leading dot." }
  }

  detail = if line.domain is none {
    "{no_domain(line)}, so it never reaches a subdomain."
  } else {
    "Domain adds nothing on localhost, an IP address or a public suffix."
  }

  Fact { headline: "Only {name}", detail }
}

pub fn no_domain(line: Header) -> Str {
  if line.has_ignored_domain() { "It has no usable Domain" } else { "It has no Domain" }
}

pub fn path(line: Header, made: Cookie) -> Fact {
  base = made.scope.path
  headline = if base == "/" { "Every path" } else { "{code(base)} and below" }
  detail = if line.path is none {
    "It has no usable Path, so it gets the folder of the address that set it."
  } else if base == "/" {
    ""
  } else if base.ends_with("/") {
    "The last slash leaves out {code(base.trim_suffix("/"))} itself."
  } else {
    "That includes {code("{base}/x")}, but not {code("{base}x")}."
  }

  Fact { headline, detail }
}

pub fn life(line: Header, made: Cookie, response_date: Moment?) -> Fact {
  :seconds(seconds) = made.lifetime else return Fact {
    headline: "Until the browser closes",
    detail: "It has no usable Max-Age or Expires.",
  }

  source = match (line.max_age, line.expires) {
    (some(_), some(moment)) => "Max-Age beats Expires, which says {date(moment)}."
    (none, some(moment)) => "Expires says {date(moment)}. {counted_from(response_date)}"
    (_, none) => "Set by Max-Age."
  }

  limit = if seconds == lifetime.longest { " Chrome keeps nothing longer than this." } else { "" }
  headline = if seconds > 0 { duration(seconds) } else { "Already over" }
  Fact { headline, detail: "{source}{limit}" }
}

fn counted_from(response_date: Moment?) -> Text {
  match response_date {
    some(moment) => "That’s counted from the response’s Date, {date(moment)}."
    none => "That’s counted by your clock, since no usable Date header came with it."
  }
}

pub fn restrictions(line: Header, made: Cookie) -> List<Fact> {
  var found: List<Fact> = [same_site(line), transport(made.is_secure)]
  if made.is_http_only {
    found.push(Fact { headline: "HttpOnly", detail: "Hidden from scripts." })
  }

  if made.partition != :shared {
    place = if made.partition is :own_site(_) { "its own site" } else { "the embedding site" }
    found.push(Fact {
      headline: "Partitioned",
      detail: "Only while {place} is in the address bar.",
    })
  }

  found
}

fn transport(is_secure: Bool) -> Fact {
  if is_secure {
    return Fact { headline: "Secure", detail: "Only over https, or to localhost." }
  }

  Fact { headline: "Not Secure", detail: "Goes over plain http too." }
}

fn same_site(line: Header) -> Fact {
  match line.same_site {
    :strict => Fact { headline: "SameSite=Strict", detail: "Never from another site." }
    :lax => Fact { headline: "SameSite=Lax", detail: "From another site, only by a link." }
    :unrestricted => Fact { headline: "SameSite=None", detail: "From other sites too." }
    :unset => Fact {
      headline: if line.has_ignored_same_site() { "No usable SameSite" } else { "No SameSite" },
      detail: "Chrome treats it much like Lax.",
    }
  }
}
