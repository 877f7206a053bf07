// Plays the pasted responses into an empty jar, and records what became of each line.
import json { Json }
import ./address
import ./cookie { Cookie, Refusal, Sender }
import ./header { Header }
import ./jar { Effect, Jar }
import ./paste

// A response as it was typed.
pub data Response { address: Text = "", lines: Text = "", is_embedded: Bool = false }
pub Response is Json

pub type Outcome = refused(List<Refusal>) | offered(Cookie, Effect)

pub data Entry {
  key number: Int,
  // The index of its response.
  response: Int,
  line: paste.Line,
  header: Header,
  sender: Sender,
  outcome: Outcome,
}

// Where an entry stands once every line has arrived. `other` is another entry's number.
pub type Fate =
  | stored
  | refused
  | replaced_by(other: Int)
  | deleted_by(other: Int)
  | deletes(other: Int)
  | expired

pub data History { now: Moment, entries: List<Entry> = [], jar: Jar = Jar() }

// A response is left out while its address can't be read.
pub fn replay(responses: [Response], now: Moment) -> History {
  var history = History { now }
  for index, response in responses {
    from = address.parse(response.address) catch _ { continue }
    sender = Sender { address: from, is_embedded: response.is_embedded }
    for line in paste.read(response.lines).cookies { history.receive(index, line, sender) }
  }

  history
}

fn History.receive(edit self, response: Int, line: paste.Line, sender: Sender) {
  number = @entries.size + 1
  parsed = header.parse(line.text)
  outcome: Outcome = match cookie.admit(number, parsed, sender, @now) {
    :refused(refusals) => :refused(refusals)
    :accepted(made) => :offered(made, @jar.store(made, sender.address.is_secure()))
  }

  @entries.push(Entry { number, response, line, header: parsed, sender, outcome })
}

pub fn Entry.effect(self) -> Effect? {
  if @outcome is :offered(_, effect) { effect } else { none }
}

pub fn History.entry(self, number: Int) -> read Entry { @entries[number - 1] }

pub fn History.fate(self, entry: Entry) -> Fate {
  match entry.effect() {
    none | some(:blocked_by_secure(_)) => :refused
    some(:deleted(other)) => :deletes(other)
    some(:nothing_to_delete) => :expired
    some(:added | :replaced(_)) => @later_fate(entry.number)
  }
}

fn History.later_fate(self, number: Int) -> Fate {
  for later in @entries {
    if later.effect() == some(:replaced(number)) { return :replaced_by(later.number) }
    if later.effect() == some(:deleted(number)) { return :deleted_by(later.number) }
  }

  :stored
}

// The other cookies in the jar that have this entry's name.
pub fn History.namesakes(self, entry: Entry) -> List<Cookie> {
  @jar.cookies.filter(held => held.name == entry.header.name and held.number != entry.number)
}
