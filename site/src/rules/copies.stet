// Decides which card shows each line, so that a line that's repeated is shown once.
import ./history { Entry, History }
import ./jar { is_same_cookie }

pub fn are_copies(a: Entry, b: Entry) -> Bool { a.line.text.trim() == b.line.text.trim() }

// The number of the card that shows this line, which is its last copy's. But one line can make
// several cookies, as it does from two hosts, and each that's still in the jar needs a card.
pub fn card_of(played: History, entry: Entry) -> Int {
  if entry.outcome is :offered(made, _)
      and played.jar.cookies.first_where(held => is_same_cookie(held, made)) is some(held)
      and held.number >= entry.number
      and are_copies(played.entry(held.number), entry) {
    return held.number
  }

  played.entries[entry.number..].last_where(later => are_copies(later, entry))?.number
    else entry.number
}

// The lines that have cards.
pub fn cards(played: History) -> List<Entry> {
  played.entries.filter(entry => card_of(played, entry) == entry.number)
}

// The earlier copies that a card names.
pub fn named_on(played: History, card: Entry) -> List<Entry> {
  played.entries[..card.number - 1].filter(
    entry => are_copies(entry, card) and card_of(played, entry) == card.number
  )
}
