// Follows the redirects in one paste, to find the address that each of its lines came from.
// A step is one request, and here they're counted from 0.
import ./address { Address }
import ./paste { Line, Paste, Reply }

pub data Redirect { code: Int, location: Text, last_line: Int }

// Each step has an address, and ends with the redirect that has its index.
pub type Chain { pub readonly redirects: List<Redirect>, pub readonly addresses: List<Address> }

pub fn follow(first: Address, replies: [Reply]) -> Chain {
  redirects = replies.filter_map(reply => as_redirect(reply))
  var addresses: List<Address> = [first]
  for step, redirect in redirects {
    next = addresses[step].resolve(redirect.location) else break
    addresses.push(next)
  }

  Chain { redirects, addresses }
}

fn as_redirect(reply: Reply) -> Redirect? {
  if reply.code is not 301 | 302 | 303 | 307 | 308 { return none }
  Redirect { code: reply.code, location: try reply.location, last_line: reply.last_line }
}

pub fn Chain.step_of(self, line_number: Int) -> Int {
  @redirects.count(redirect => redirect.last_line < line_number)
}

// It's none for a line that's beyond a dead end.
pub fn Chain.sender_of(self, line_number: Int) -> Address? { @addresses.get(@step_of(line_number)) }

// The redirect that couldn't be followed.
pub fn Chain.dead_end(self) -> Redirect? { @redirects.get(@addresses.size - 1) }

pub fn Chain.cut_off(self, lines: [Line]) -> List<Line> {
  lines.filter(line => @sender_of(line.number) is none)
}

// Whether a response follows one that doesn't lead to it, so that it may be from anywhere.
pub fn has_gap(pasted: Paste) -> Bool {
  replies = pasted.replies
  if replies.size < 2 { return false }
  pasted.cookies.any(line => line.number < replies[0].first_line)
    or replies[..replies.size - 1].any(
      one => as_redirect(one) is none and one.code is not 100..=199
    )
}
