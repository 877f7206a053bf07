// Divides a paste into responses at its status lines, and gives each its own Location and Date.
import ./headers { date_named_at, location_named_at }
import ./status_lines { begins_response, status_at }

// A response that begins with a status line. Its lines run up to the next one's.
pub data Reply { first_line: Int, last_line: Int, code: Int, location: Text? = none }

pub fn find_replies(lines: [Str]) -> List<Reply> {
  // Each status line begins one response, in order.
  claim every reply in result { is_a_response(lines, reply, lines.size) }
  claim are_end_to_end(result)
  claim every at in 0..lines.size {
    if begins_response(lines, at) {
      any reply in result { reply.first_line == at + 1 }
    }
  }

  // A response has its own first Location, and never another's.
  claim every reply in result { has_its_first_location(lines, reply) }

  var replies = List<Reply>()
  for index in 0..lines.size {
    invariant if replies.last() is some(last) { last.last_line == index }

    // Only the last response can still grow.
    invariant every i in 0..replies.size - 1 { replies[i].last_line < index }
    invariant every one in replies { is_a_response(lines, one, index) }

    if status_at(lines, index) is some(code) {
      replies.push(Reply { first_line: index + 1, last_line: index + 1, code })
    } else if edit replies.last() is some(reply) {
      reply.last_line = index + 1
      if reply.location is none { reply.location = location_named_at(lines, index) }
    }
  }

  replies
}

// For each line, the Date of the response that it's in. A status line begins a new response.
pub fn response_dates(lines: [Str]) -> List<Moment?> {
  claim result.size == lines.size
  claim every at, date in result { is_first_date_around(lines, at, date) }

  var dates = List<Moment?>(), first: Moment? = none
  for index in 0..lines.size {
    // `dates` covers the responses that have ended, and `first` is for the one that follows them.
    invariant dates.size <= index
    invariant every at, date in dates { is_first_date_around(lines, at, date) }
    invariant every at in dates.size + 1..index { not begins_response(lines, at) }
    invariant if first is none {
      has_no_date_before(lines, dates.size, index)
    } else {
      is_first_date_around(lines, dates.size, first)
    }

    if begins_response(lines, index) { dates.grow_by(index - dates.size, first.take()) }
    if first is none { first = date_named_at(lines, index) }
  }

  dates.grow_by(lines.size - dates.size, first)
  dates
}

spec fn are_in_one_response(lines: [Str], a: Int, b: Int) -> Bool {
  every at in 0..lines.size {
    if a < at <= b or b < at <= a { not begins_response(lines, at) }
  }
}

// Whether `date` is the first that can be read in the response that has the line `own`.
pub spec fn is_first_date_around(lines: [Str], own: Int, date: Moment?) -> Bool {
  if date is none { return has_no_date_before(lines, own, lines.size) }
  any at in 0..lines.size {
    are_in_one_response(lines, own, at)
      and date_named_at(lines, at) == date
      and has_no_date_before(lines, own, at)
  }
}

spec fn has_no_date_before(lines: [Str], own: Int, end: Int) -> Bool {
  every at in 0..lines.size {
    if at < end and are_in_one_response(lines, own, at) { date_named_at(lines, at) is none }
  }
}

pub spec fn are_end_to_end(replies: [Reply]) -> Bool {
  (every reply in replies { reply.first_line <= reply.last_line })
    and every i in 1..replies.size { replies[i].first_line == replies[i - 1].last_line + 1 }
}

// It runs from a status line with its code up to the next status line, or to `end`.
spec fn is_a_response(lines: [Str], reply: Reply, end: Int) -> Bool {
  1 <= reply.first_line <= reply.last_line <= end <= lines.size
    and status_at(lines, reply.first_line - 1) == reply.code
    and (every at in reply.first_line..reply.last_line { not begins_response(lines, at) })
    and (reply.last_line == end or begins_response(lines, reply.last_line))
}

spec fn has_its_first_location(lines: [Str], reply: Reply) -> Bool {
  if reply.location is none {
    return has_no_location(lines, reply.first_line, reply.last_line)
  }

  any at in 0..lines.size {
    reply.first_line <= at < reply.last_line
      and location_named_at(lines, at) == reply.location
      and has_no_location(lines, reply.first_line, at)
  }
}

spec fn has_no_location(lines: [Str], start: Int, end: Int) -> Bool {
  every at in 0..lines.size {
    if start <= at < end { location_named_at(lines, at) is none }
  }
}
