// Pieces of sentences. In a sentence, whatever stands between backticks is drawn as code.
import time
import ../rules/cookie_date

const max_quoted = 80
const units = [(86_400, "day"), (3600, "hour"), (60, "minute"), (1, "second")]

// Quotes someone's text. Its own backticks are escaped, so that they can't end the quote.
pub fn code(text: Str) -> Text {
  start = text.first_chars(max_quoted)
  escaped = start.replace("%", "%25").replace("`", "%60")
  "`{escaped}{if start.size < text.size { "…" } else { "" }}`"
}

// What a sentence shows, with the escapes undone. Every second piece is code.
pub fn pieces(sentence: Str) -> List<Text> {
  sentence.split('`').list().map(piece => piece.replace("%60", "`").replace("%25", "%"))
}

// Gives the largest unit and the one below it, as in "1 hour 30 minutes".
pub fn duration(seconds: Int) -> Text {
  largest = units.find_where(unit => unit.0 <= seconds) else return "0 seconds"
  var parts = List<Text>(), rest = seconds
  for (size, noun) in units[largest..].first_items(2) {
    if rest >= size { parts.push((rest / size).with_noun(noun, "{noun}s")) }
    rest %= size
  }

  parts.join(" ")
}

pub fn date(moment: Moment) -> Text {
  (day, clock) = (time.date(moment), time.time_of_day(moment))
  if day.year == cookie_date.last_year { return "the year {day.year} or later" }
  month = time.month_names[day.month - 1].first_bytes(3)
  "{day.day} {month} {day.year}, {clock.hour.zero_pad(2)}:{clock.minute.zero_pad(2)} UTC"
}

// Names lines by their numbers, as in "#1, #3 and #5".
pub fn numbered(numbers: [Int]) -> Text {
  var names = numbers.map(number => "#{number}")
  last = names.pop() else return ""
  if names.is_empty() { last } else { "{names.join(", ")} and {last}" }
}

// Writes ascending numbers with their runs joined, as in "1–3, 7".
pub fn ranges(numbers: [Int]) -> Text {
  var runs = List<(Int, Int)>()
  for number in numbers {
    if edit runs.last() is some(run) and run.1 == number - 1 {
      run.1 = number
    } else {
      runs.push((number, number))
    }
  }

  runs.map(((first, last)) => if first == last { "{first}" } else { "{first}–{last}" }).join(", ")
}

expect pieces(code("a`b%60")) == ["", "a`b%60", ""]
expect code("é".repeat(81)) == "`{"é".repeat(80)}…`"
expect duration(1) == "1 second" and duration(3600) == "1 hour"
expect duration(5430) == "1 hour 30 minutes" and duration(2_592_000) == "30 days"
expect date(Moment.from_seconds(3900)) == "1 Jan 1970, 01:05 UTC"
expect cookie_date.parse("9 Jun 58990 10:18:14").map(far => date(far)) == "the year 9999 or later"
expect numbered([1]) == "#1" and numbered([1, 3, 5]) == "#1, #3 and #5"
expect ranges([1, 2, 3, 7, 9, 10]) == "1–3, 7, 9–10"
