import ./helpers { play }
import ./paste_box { PasteBox }

fn box(lines: Str, from: Str = "https://example.com/") -> PasteBox {
  PasteBox { address: from, lines }
}

// For each line, the number of the card that shows it.
fn card_numbers(boxes: [PasteBox]) -> List<Int> {
  played = play(boxes)
  played.entries.map(entry => card_of(played, entry))
}

test "copies share the last one's card, whatever became of them" {
  expect card_numbers([box("a=1\nb=2\na=1\na=1")]) == [4, 2, 4, 4]
  expect card_numbers([box("a=1\na=2\na=1\na=; Max-Age=0")]) == [3, 2, 3, 4]
  expect card_numbers([box("a=1; Partitioned"), box("a=1; Partitioned", from: "example.org")])
    == [2, 2]
  expect card_numbers([box("a=1; Secure", from: "http://example.com"), box("a=1; Secure")])
    == [2, 2]
}

test "the label and the spaces around a line don't count" {
  spelled = each("Set-Cookie: s=1", "  s=1\t", "set-cookie\n s=1", "<   s=1", "SET-COOKIE:\ts=1 ")
  expect card_numbers([box("s=1"), box(spelled)]) == [2, 2]
}

test "every other character counts" {
  other = each("a=1; path=/", "a=1;Path=/", "a=1;  Path=/", "a=1; Path=/;", "A=1; Path=/")
  expect card_numbers([box("a=1; Path=/\n{other}")]) == [1, 2]
}

test "copies that make separate cookies have a card for each" {
  elsewhere = each("https://id.example.com/", "https://example.com/app/x")
  (here, there) = (box("a=1"), box("a=1", from: elsewhere))
  expect card_numbers([here, there, here, there]) == [3, 4, 3, 4]
  expect card_numbers([here, there, box("a=2")]) == [2, 2, 3]
}

test "a cookie keeps its card when a later copy is rejected" {
  (secure, plain) = (box("a=1; Secure"), box("a=1; Secure", from: "http://example.com"))
  expect card_numbers([plain, secure, secure, plain]) == [4, 3, 3, 4]
}

table Source | written: Str {
  apex       | "https://example.com/"
  folder     | "https://example.com/app/x"
  subdomain  | "https://id.example.com/"
  plain      | "http://example.com/"
}

table Setting | written: Str {
  plain       | "a=1"
  changed     | "a=2"
  wide        | "a=1; Domain=example.com; Path=/"
  secure      | "a=1; Secure"
  deletion    | "a=; Max-Age=0"
  dated       | "a=1; Expires=1 Jan 2024 11:00:00"
  unsound     | "a=1; SameSite=None"
  unjudged    | "a=1; Domain=köln.de"
}

type Arrival { setting: Setting, source: Source, has_date: Bool }

fn Arrival.box(self) -> PasteBox {
  date = if @has_date { "Date: 1 Jan 2024 10:00:00\n" } else { "" }
  box("{date}Set-Cookie: {@setting.written}", from: @source.written)
}

test "each line is shown once, on a copy's card, and only a stored cookie keeps an earlier one" (
  arrivals: List<Arrival>,
) {
  played = play(arrivals.map(arrival => arrival.box()))
  numbers = List.filled_by(arrivals.size, at => at + 1)
  expect cards(played).map(card => card.number) == numbers.filter(number => {
    played.jar.cookies.any(held => held.number == number)
      or arrivals[number..].all(later => later.setting != arrivals[number - 1].setting)
  })

  var shown = List<Int>()
  for card in cards(played) {
    shown.push(card.number)
    sharing = [card] + other_cards(played, card)
    expect times_it_came(played, card) == sharing.sum(one => 1 + named_on(played, one).size)
    for earlier in named_on(played, card) {
      expect arrivals[earlier.number - 1].setting == arrivals[card.number - 1].setting
      shown.push(earlier.number)
    }
  }

  expect shown.sorted() == numbers
}
