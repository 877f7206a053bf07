// Follows the redirects in one paste, to find the address that each of its lines came from.
// A step is one request, and here they're counted from 0.
import json { Json }
import ./address { Address }
import ./paste { Line, Paste, Reply }
import ./request { Origin }

// Chrome gives up at about this many. A chain here follows them all.
pub const max_redirects = 20

// How the first request was made. `own_link` is a link on the first address's site.
pub type Start = own_link | address_bar | other_link | other_form
pub Start is Json

pub data Redirect { code: Int, location: Text, last_line: Int }

// Each step has an address, and ends with the redirect that has its index.
pub type Chain {
  pub readonly replies: List<Reply>,
  pub readonly redirects: List<Redirect>,
  pub readonly addresses: List<Address>,
}

pub fn follow(first: Address, replies: [Reply]) -> Chain {
  redirects = replies.filter_map(reply => as_redirect(reply))
  var addresses: List<Address> = [first]
  for step, redirect in redirects {
    next = addresses[step].resolve(redirect.location) else break
    addresses.push(next)
  }

  Chain { replies, redirects, addresses }
}

fn as_redirect(reply: Reply) -> Redirect? {
  if reply.code is not 301 | 302 | 303 | 307 | 308 { return none }
  Redirect { code: reply.code, location: try reply.location, last_line: reply.last_line }
}

pub fn Chain.step_of(self, line_number: Int) -> Int {
  @redirects.count(redirect => redirect.last_line < line_number)
}

// It's none for a line that's beyond a dead end.
pub fn Chain.sender_of(self, line_number: Int) -> Address? { @addresses.get(@step_of(line_number)) }

// The redirect that couldn't be followed.
pub fn Chain.dead_end(self) -> Redirect? { @redirects.get(@addresses.size - 1) }

pub fn Chain.cut_off(self, lines: [Line]) -> List<Line> {
  lines.filter(line => @sender_of(line.number) is none)
}

// Redirects beyond a dead end don't count.
pub fn Chain.is_too_long(self) -> Bool { min(@redirects.size, @addresses.size) >= max_redirects }

// The status codes that answered each step.
pub fn Chain.codes(self) -> List<List<Int>> {
  var codes = List.filled(@addresses.size, List<Int>())
  for reply in @replies {
    if edit codes.get(@step_of(reply.first_line)) is some(own) { own.push(reply.code) }
  }

  codes
}

pub fn Chain.origin(self, step: Int, start: Start, is_embedded: Bool) -> Origin {
  if is_embedded { return :embedded }
  match start {
    :own_link if @addresses[step].is_same_site(@addresses[0]) => :same_site
    :address_bar => :same_site
    :other_form if @redirects[..step].all(redirect => redirect.code is 307 | 308) => :form_post
    :own_link | :other_link | :other_form => :link
  }
}

// Whether a response follows one that doesn't lead to it, so that it may be from anywhere.
pub fn has_gap(pasted: Paste) -> Bool {
  replies = pasted.replies
  if replies.size < 2 { return false }
  pasted.cookies.any(line => line.number < replies[0].first_line)
    or replies[..replies.size - 1].any(
      one => as_redirect(one) is none and one.code is not 100..=199
    )
}
