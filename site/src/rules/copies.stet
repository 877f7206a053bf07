// Decides which card shows each line, so that a line that's repeated is shown once.
import ./cookie { Cookie }
import ./history { Entry, History }
import ./jar { is_same_cookie }

pub fn are_copies(a: Entry, b: Entry) -> Bool { a.line.text.trim() == b.line.text.trim() }

// The number of the card that shows this line, which is its last copy's. But one line can make
// several cookies, as it does from two hosts, and each that's still in the jar needs a card.
pub fn card_of(played: History, entry: Entry) -> Int {
  if entry.outcome is :offered(made, _)
      and played.jar.cookies.first_where(held => is_same_cookie(held, made)) is some(held)
      and held.number >= entry.number
      and are_copies(played.entry(held.number), entry) {
    return held.number
  }

  played.entries[entry.number..].last_where(later => are_copies(later, entry))?.number
    else entry.number
}

// The lines that have cards.
pub fn cards(played: History) -> List<Entry> {
  played.entries.filter(entry => card_of(played, entry) == entry.number)
}

// The earlier copies that a card names.
pub fn named_on(played: History, card: Entry) -> List<Entry> {
  played.entries.filter(entry => {
    entry.number < card.number and are_copies(entry, card) and card_of(played, entry) == card.number
  })
}

// How many times a card's line came, whichever cards show its copies.
pub fn times_it_came(played: History, card: Entry) -> Int {
  played.entries.count(entry => are_copies(entry, card))
}

// The other cards that show copies of this one's line.
pub fn other_cards(played: History, card: Entry) -> List<Entry> {
  played.entries.filter(entry => {
    entry.number != card.number
      and are_copies(entry, card)
      and card_of(played, entry) == entry.number
  })
}

spec fn is_same_line(a: Entry, b: Entry) -> Bool { a.line.text.trim() == b.line.text.trim() }

spec fn is_last_copy(played: History, entry: Entry) -> Bool {
  every later in played.entries {
    if later.number > entry.number { not is_same_line(later, entry) }
  }
}

// A line either has a card and is named on none, or is named on exactly one, to which it leads.
pub proof fn no_line_goes_missing(played: History, entry: Entry) {
  require played.entries.has(entry)

  spec own = played.entry(card_of(played, entry))

  claim cards(played).has(own) and is_same_line(own, entry) and own.number >= entry.number
  claim cards(played).has(entry) == (own == entry)
  claim every card in cards(played) {
    named_on(played, card).has(entry) == (card == own and own != entry)
  }
}

// A card counts every copy of its line, and points to just the cards that have those it doesn't.
pub proof fn a_card_accounts_for_every_copy(played: History, card: Entry, entry: Entry) {
  require cards(played).has(card) and played.entries.has(entry)

  spec own = played.entry(card_of(played, entry))

  claim times_it_came(played, card) == played.entries.count(one => is_same_line(one, card))
  claim is_same_line(entry, card) == (own == card or other_cards(played, card).has(own))
  claim every other in other_cards(played, card) { cards(played).has(other) and other != card }

  no_line_goes_missing(played, entry)
}

pub proof fn only_the_last_copy_or_a_stored_one_has_a_card(played: History, entry: Entry) {
  require played.entries.has(entry)

  spec own = played.entry(card_of(played, entry))

  claim cards(played).has(entry) == (is_last_copy(played, entry) or played.fate(entry) == :stored)

  // A line only passes over its last copy's card for that of the very cookie that it made.
  claim is_last_copy(played, own)
    or (own.put_in() is some(held)
      and entry.outcome is :offered(made, _)
      and (made.name, made.scope, made.partition) == (held.name, held.scope, held.partition))
}

// Sharing never hides a cookie that the browser has, or puts it on a card with another verdict.
pub proof fn each_stored_cookie_keeps_its_card(played: History, held: Cookie) {
  require played.jar.cookies.has(held)

  spec own = played.entry(held.number)

  claim cards(played).has(own) and own.put_in() == held and played.fate(own) == :stored
}

pub proof fn with_no_repeats_nothing_is_shared(played: History) {
  require every entry in played.entries { is_last_copy(played, entry) }

  claim cards(played) == played.entries
  claim every entry in played.entries {
    card_of(played, entry) == entry.number and named_on(played, entry).is_empty()
  }
}
