// How long a cookie lasts, counted in seconds from when it arrives.

// Browsers keep no cookie for more than 400 days.
pub const longest = 400 * 24 * 60 * 60

pub type Lifetime = session | seconds(Int)

// `until_expires` is the time from sending to the Expires date, and is negative if that had passed.
pub fn choose(max_age: Int?, until_expires: Int?) -> Lifetime {
  // Max-Age beats Expires.
  claim if max_age is some(age) { result == :seconds(min(age, 34_560_000)) }
  claim if max_age is none and until_expires is some(left) {
    result == :seconds(min(left, 34_560_000))
  }

  claim (result == :session) == (max_age is none and until_expires is none)

  match (max_age, until_expires) {
    (some(asked), _) | (none, some(asked)) => :seconds(min(asked, longest))
    (none, none) => :session
  }
}

pub fn Lifetime.is_over_after(self, elapsed: Int) -> Bool {
  self is :seconds(limit) and elapsed >= limit
}

expect choose(60, -5) == :seconds(60)
expect choose(0, 3600).is_over_after(0)
expect not choose(60, none).is_over_after(59) and choose(60, none).is_over_after(60)
expect choose(none, longest + 1) == :seconds(longest)
expect not choose(none, none).is_over_after(longest + 1)
