// Plays the boxes' cookie lines into an empty jar, and records what became of each line.
import ./cookie { Cookie, Refusal, Sender }
import ./header { Header }
import ./jar { Effect, Jar }
import ./paste
import ./paste_box { Reading }

pub type Outcome = refused(List<Refusal>) | unjudged | offered(Cookie, Effect)

// A cookie line, and what came of it. copies.stet decides which entries get a card.
pub data Entry {
  key number: Int,
  box_index: Int,
  line: paste.Line,
  header: Header,
  sender: Sender,
  outcome: Outcome,
}

// Where an entry stands once every line has arrived. `other` is another entry's number.
pub type Fate =
  | stored
  | refused
  | unjudged
  | replaced_by(other: Int)
  | deleted_by(other: Int)
  | deletes(other: Int)
  | expired

pub type History {
  pub readonly now: Moment,
  pub readonly entries: List<Entry> = [],
  pub readonly jar: Jar = Jar(),
}
  claim every index, entry in @entries { entry.number == index + 1 }
  claim every entry in @entries { follows_from_its_line(entry, @now) }
  claim every entry in @entries { has_a_true_effect(entry, @entries) }
  claim are_in_order(@entries)
  claim jar_after(@entries) == @jar
  // No cookie is taken out twice.
  claim every first in @entries {
    every second in @entries {
      if first.took_out() is some(other) and second.took_out() == other {
        first.number == second.number
      }
    }
  }
  // The jar has just the cookies that were put in it, and that no later line took out.
  claim every held in @jar.cookies {
    1 <= held.number <= @entries.size and @entries[held.number - 1].put_in() == held
  }
  claim every entry in @entries {
    if entry.put_in() is some(made) {
      @jar.cookies.has(made) or any later in @entries { later.took_out() == entry.number }
    }
  }
  claim every held in @jar.cookies {
    every later in @entries {
      if later.number > held.number { not later.lands_on(held) }
    }
  }

// There's one reading for each box.
pub fn replay(readings: [Reading], now: Moment) -> History {
  claim result.now == now

  // Each pasted cookie gets one entry, in order, with the sender of its own response.
  claim sources(result.entries) == pasted_in(readings, readings.size)

  var history = History { now }
  for index, reading in readings {
    invariant sources(history.entries) == pasted_in(readings, index)
    invariant every entry in history.entries { entry.box_index < index }

    lines = reading.cookie_lines()
    for at, (line, sender) in lines {
      invariant sources(history.entries)
        == pasted_in(readings, index) + lines[..at].map(one => (index, one.0, one.1))

      history.receive(index, line, sender)
    }
  }

  history
}

fn History.receive(edit self, box_index: Int, line: paste.Line, sender: Sender) {
  proved require every entry in @entries { entry.is_above(box_index, line.number) }

  claim @now == old @now
  claim @entries.last() is some(new)
    and @entries == old @entries + [new]
    and (new.box_index, new.line, new.sender) == (box_index, line, sender)

  number = @entries.size + 1
  parsed = header.parse(line.text)
  outcome: Outcome = match cookie.admit(number, parsed, sender, line.sent_at(@now)) {
    :refused(refusals) => :refused(refusals)
    :unjudged => :unjudged
    :accepted(made) => :offered(made, @jar.store(made, sender.address.is_secure()))
  }

  @entries.push(Entry { number, box_index, line, header: parsed, sender, outcome })
}

pub fn Entry.effect(self) -> Effect? {
  if @outcome is :offered(_, effect) { effect } else { none }
}

pub fn History.entry(self, number: Int) -> read Entry { @entries[number - 1] }

pub fn History.fate(self, entry: Entry) -> Fate {
  if entry.outcome == :unjudged { return :unjudged }
  match entry.effect() {
    none | some(:blocked_by_secure(_)) => :refused
    some(:deleted(other)) => :deletes(other)
    some(:nothing_to_delete) => :expired
    some(:added | :replaced(_)) => @later_fate(entry.number)
  }
}

fn History.later_fate(self, number: Int) -> Fate {
  for later in @entries {
    if later.effect() == some(:replaced(number)) { return :replaced_by(later.number) }
    if later.effect() == some(:deleted(number)) { return :deleted_by(later.number) }
  }

  :stored
}

// The other cookies in the jar that have this entry's name.
pub fn History.namesakes(self, entry: Entry) -> List<Cookie> {
  @jar.cookies.filter(held => held.name == entry.header.name and held.number != entry.number)
}

pub spec fn Entry.put_in(self) -> Cookie? {
  if @outcome is :offered(made, :added | :replaced(_)) { made } else { none }
}

pub spec fn Entry.took_out(self) -> Int? {
  if @outcome is :offered(_, :replaced(other) | :deleted(other)) { other } else { none }
}

// Whether it got through to the jar with this cookie's name, domain, path and partition.
pub spec fn Entry.lands_on(self, held: Cookie) -> Bool {
  @outcome is :offered(made, effect)
    and effect is not :blocked_by_secure(_)
    and made.name == held.name
    and made.scope == held.scope
    and made.partition == held.partition
}

spec fn Entry.is_above(self, box_index: Int, line_number: Int) -> Bool {
  @box_index < box_index or (@box_index == box_index and @line.number < line_number)
}

pub spec fn are_in_order(entries: [Entry]) -> Bool {
  every at, later in entries {
    every earlier in 0..at {
      entries[earlier].is_above(later.box_index, later.line.number)
    }
  }
}

// What these entries leave in an empty jar. It's none if one's effect isn't the jar's own.
pub spec fn jar_after(entries: [Entry]) -> Jar? {
  last = entries.last() else return Jar()
  before = try jar_after(entries[..entries.size - 1])
  :offered(made, effect) = last.outcome else return before
  (after, true_effect) = try before.after_storing(made, last.sender.address.is_secure())
  if effect == true_effect { after } else { none }
}

pub spec fn follows_from_its_line(entry: Entry, now: Moment) -> Bool {
  admission = cookie.admit(entry.number, entry.header, entry.sender, entry.line.date else now)
  entry.header == header.parse(entry.line.text) and match entry.outcome {
    :refused(refusals) => admission == :refused(refusals)
    :unjudged => admission == :unjudged
    :offered(made, _) => admission == :accepted(made) and made.number == entry.number
  }
}

spec fn has_a_true_effect(entry: Entry, entries: [Entry]) -> Bool {
  :offered(made, effect) = entry.outcome else return true
  is_over = made.lifetime is :seconds(limit) and limit <= 0
  (if effect is :added | :replaced(_) { not is_over })
    and (if effect is :deleted(_) | :nothing_to_delete { is_over })
    and (if effect is :blocked_by_secure(_) { not entry.sender.address.is_secure() })
    and (if entry.took_out() is some(other) {
      1 <= other < entry.number
        and other <= entries.size
        and entries[other - 1].put_in() is some(held)
        and entry.lands_on(held)
        and (if held.is_secure { entry.sender.address.is_secure() })
    })
}

spec fn sources(entries: [Entry]) -> [(Int, paste.Line, Sender)] {
  entries.map(entry => (entry.box_index, entry.line, entry.sender))
}

// The cookie lines of the first `count` boxes.
spec fn pasted_in(readings: [Reading], count: Int) -> [(Int, paste.Line, Sender)] {
  range_list(0, count).flat_map(index => lines_of(readings, index))
}

spec fn lines_of(readings: [Reading], index: Int) -> [(Int, paste.Line, Sender)] {
  reading = readings.get(index) else return []
  reading.cookie_lines().map(one => (index, one.0, one.1))
}
