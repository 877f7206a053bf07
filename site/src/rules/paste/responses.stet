// Divides a paste into responses at its status lines, and gives each its own Location and Date.
import ./headers { date_named_at, location_named_at }
import ./status_lines { begins_response, status_at }

// It begins with a status line, and its lines run up to the next one's.
pub data Response { first_line: Int, last_line: Int, code: Int, location: Text? = none }

pub fn find_responses(lines: [Str]) -> List<Response> {
  // Each status line begins one response, in order.
  claim every response in result { is_a_response(lines, response, lines.size) }
  claim are_end_to_end(result)
  claim every at in 0..lines.size {
    if begins_response(lines, at) {
      any response in result { response.first_line == at + 1 }
    }
  }

  // A response has its own first Location, and never another's.
  claim every response in result { has_its_first_location(lines, response) }

  var responses = List<Response>()
  for index in 0..lines.size {
    invariant if responses.last() is some(last) { last.last_line == index }

    // Only the last response can still grow.
    invariant every i in 0..responses.size - 1 { responses[i].last_line < index }
    invariant every one in responses { is_a_response(lines, one, index) }

    if status_at(lines, index) is some(code) {
      responses.push(Response { first_line: index + 1, last_line: index + 1, code })
    } else if edit responses.last() is some(response) {
      response.last_line = index + 1
      if response.location is none { response.location = location_named_at(lines, index) }
    }
  }

  responses
}

// For each line, the Date of the response that it's in. A status line begins a new response.
pub fn response_dates(lines: [Str]) -> List<Moment?> {
  claim result.size == lines.size
  claim every at, date in result { is_first_date_around(lines, at, date) }

  var dates = List<Moment?>(), first: Moment? = none
  for index in 0..lines.size {
    // `dates` covers the responses that have ended, and `first` is for the one that follows them.
    invariant dates.size <= index
    invariant every at, date in dates { is_first_date_around(lines, at, date) }
    invariant every at in dates.size + 1..index { not begins_response(lines, at) }
    invariant if first is none {
      has_no_date_before(lines, dates.size, index)
    } else {
      is_first_date_around(lines, dates.size, first)
    }

    if begins_response(lines, index) { dates.grow_by(index - dates.size, first.take()) }
    if first is none { first = date_named_at(lines, index) }
  }

  dates.grow_by(lines.size - dates.size, first)
  dates
}

spec fn are_in_one_response(lines: [Str], a: Int, b: Int) -> Bool {
  every at in 0..lines.size {
    if a < at <= b or b < at <= a { not begins_response(lines, at) }
  }
}

// Whether `date` is the first that can be read in the response that has the line `own`.
pub spec fn is_first_date_around(lines: [Str], own: Int, date: Moment?) -> Bool {
  if date is none { return has_no_date_before(lines, own, lines.size) }
  any at in 0..lines.size {
    are_in_one_response(lines, own, at)
      and date_named_at(lines, at) == date
      and has_no_date_before(lines, own, at)
  }
}

spec fn has_no_date_before(lines: [Str], own: Int, end: Int) -> Bool {
  every at in 0..lines.size {
    if at < end and are_in_one_response(lines, own, at) { date_named_at(lines, at) is none }
  }
}

pub spec fn are_end_to_end(responses: [Response]) -> Bool {
  (every response in responses { response.first_line <= response.last_line })
    and every i in 1..responses.size { responses[i].first_line == responses[i - 1].last_line + 1 }
}

// It runs from a status line with its code up to the next status line, or to `end`.
spec fn is_a_response(lines: [Str], response: Response, end: Int) -> Bool {
  1 <= response.first_line <= response.last_line <= end <= lines.size
    and status_at(lines, response.first_line - 1) == response.code
    and (every at in response.first_line..response.last_line { not begins_response(lines, at) })
    and (response.last_line == end or begins_response(lines, response.last_line))
}

spec fn has_its_first_location(lines: [Str], response: Response) -> Bool {
  if response.location is none {
    return has_no_location(lines, response.first_line, response.last_line)
  }

  any at in 0..lines.size {
    response.first_line <= at < response.last_line
      and location_named_at(lines, at) == response.location
      and has_no_location(lines, response.first_line, at)
  }
}

spec fn has_no_location(lines: [Str], start: Int, end: Int) -> Bool {
  every at in 0..lines.size {
    if start <= at < end { location_named_at(lines, at) is none }
  }
}
