// Follows the redirects in one paste, to find the address that each of its lines came from.
// A step is one request, and here they're counted from 0.
import json { Json }
import ./address { Address }
import ./paste { Line, Paste }
import ./paste/responses { Response, are_end_to_end }
import ./request { Origin }

// Chrome gives up at about this many. A chain here follows them all.
pub const max_redirects = 20

// How the first request was made. `own_link` is a link on the first address's site.
pub type Start = own_link | address_bar | other_link | other_form
pub Start is Json

pub data Redirect { code: Int, location: Text, last_line: Int }

// Each step has an address, and ends with the redirect that has its index.
pub type Chain {
  pub readonly responses: List<Response>,
  pub readonly redirects: List<Redirect>,
  pub readonly addresses: List<Address>,
}
  claim @redirects == redirects_in(@responses)
  claim 1 <= @addresses.size <= @redirects.size + 1
  // Each Location is resolved against the address that redirected. The chain goes on until one
  // can't be read.
  claim every step, from in @addresses {
    if @redirects.get(step) is some(redirect) {
      from.resolve(redirect.location) == @addresses.get(step + 1)
    }
  }

pub fn follow(first: Address, responses: [Response]) -> Chain {
  claim result.addresses[0] == first and result.responses == responses

  redirects = responses.filter_map(response => as_redirect(response))
  var addresses: List<Address> = [first]
  for step, redirect in redirects {
    next = addresses[step].resolve(redirect.location) else break
    addresses.push(next)
  }

  Chain { responses, redirects, addresses }
}

fn as_redirect(response: Response) -> Redirect? {
  claim (result is not none)
    == ([301, 302, 303, 307, 308].has(response.code) and response.location is not none)
  claim if result is some(found) {
    found.code == response.code
      and found.location == response.location
      and found.last_line == response.last_line
  }

  if response.code is not 301 | 302 | 303 | 307 | 308 { return none }
  Redirect { code: response.code, location: try response.location, last_line: response.last_line }
}

pub fn Chain.step_of(self, line_number: Int) -> Int {
  @redirects.count(redirect => redirect.last_line < line_number)
}

// It's none for a line that's beyond a dead end.
pub fn Chain.sender_of(self, line_number: Int) -> Address? { @addresses.get(@step_of(line_number)) }

// The redirect that couldn't be followed.
pub fn Chain.dead_end(self) -> Redirect? { @redirects.get(@addresses.size - 1) }

pub fn Chain.cut_off(self, lines: [Line]) -> List<Line> {
  lines.filter(line => @sender_of(line.number) is none)
}

// Redirects beyond a dead end don't count.
pub fn Chain.is_too_long(self) -> Bool { min(@redirects.size, @addresses.size) >= max_redirects }

// The status codes that answered each step.
pub fn Chain.codes(self) -> List<List<Int>> {
  var codes = List.filled(@addresses.size, List<Int>())
  for response in @responses {
    if edit codes.get(@step_of(response.first_line)) is some(own) { own.push(response.code) }
  }

  codes
}

pub fn Chain.origin(self, step: Int, start: Start, is_embedded: Bool) -> Origin {
  require 0 <= step < @addresses.size

  spec first = @addresses[0]
  spec here = @addresses[step]
  spec is_at_home = here.scheme.is_encrypted == first.scheme.is_encrypted
    and (here.host == first.host or (here.site is not none and here.site == first.site))
  spec is_still_post = every earlier in 0..step { @redirects[earlier].code is 307 | 308 }

  claim (result == :embedded) == is_embedded
  claim if not is_embedded {
    (result == :same_site) == (start == :address_bar or (start == :own_link and is_at_home))
      and (result == :form_post) == (start == :other_form and is_still_post)
  }

  if is_embedded { return :embedded }
  match start {
    :own_link if @addresses[step].is_same_site(@addresses[0]) => :same_site
    :address_bar => :same_site
    :other_form if @redirects[..step].all(redirect => redirect.code is 307 | 308) => :form_post
    :own_link | :other_link | :other_form => :link
  }
}

// Whether a response follows one that doesn't lead to it, so that it may be from anywhere.
pub fn has_gap(pasted: Paste) -> Bool {
  responses = pasted.responses
  if responses.size < 2 { return false }
  pasted.cookies.any(line => line.number < responses[0].first_line)
    or responses[..responses.size - 1].any(
      one => as_redirect(one) is none and one.code is not 100..=199
    )
}

// All of a response's lines come from one address, whether they're above its Location or below it.
// That's the box's for the first response, and it only changes after a redirect.
pub proof fn only_a_redirect_moves_the_sender(
  followed: Chain,
  at: Int,
  line: Int,
  earlier_line: Int,
) {
  require are_end_to_end(followed.responses) and 0 <= at < followed.responses.size
  require followed.responses[at].first_line <= line <= followed.responses[at].last_line
  require if at > 0 {
    followed.responses[at - 1].first_line <= earlier_line <= followed.responses[at - 1].last_line
  }

  claim if at == 0 { followed.sender_of(line) == followed.addresses[0] }
  claim if at > 0 {
    match (followed.sender_of(earlier_line), as_redirect(followed.responses[at - 1])) {
      (some(from), some(redirect)) => followed.sender_of(line) == from.resolve(redirect.location)
      else => followed.sender_of(line) == followed.sender_of(earlier_line)
    }
  }

  earlier_redirects_give_the_step(followed.responses, at, line)
  if at > 0 {
    earlier_redirects_give_the_step(followed.responses, at - 1, earlier_line)
  }
}

spec fn redirects_in(responses: [Response]) -> [Redirect] {
  responses.filter_map(response => as_redirect(response))
}

proof fn earlier_redirects_give_the_step(responses: [Response], at: Int, line: Int) {
  require are_end_to_end(responses) and 0 <= at < responses.size
  require responses[at].first_line <= line <= responses[at].last_line

  spec step = redirects_in(responses[..at]).size

  claim redirects_in(responses).count(redirect => redirect.last_line < line) == step
  claim if as_redirect(responses[at]) is some(own) {
    redirects_in(responses).get(step) == own and redirects_in(responses[..at + 1]).size == step + 1
  } else {
    redirects_in(responses[..at + 1]).size == step
  }

  prove every response in responses[..at] { response.last_line < line }
  prove every response in responses[at..] { response.last_line >= line }
  prove redirects_in(responses) == redirects_in(responses[..at]) + redirects_in(responses[at..])
}
