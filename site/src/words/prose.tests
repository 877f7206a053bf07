// Whatever could be mistaken for a quote's end, a stand-in or an escape.
type Scrap =
  | backtick
  | lookalike
  | backslash
  | percent
  | escaped_backtick
  | escaped_percent
  | other(Text)

fn spell(scraps: [Scrap]) -> Text {
  text = scraps
    .map(scrap => match scrap {
      :backtick => "`"
      :lookalike => "\u{02cb}"
      :backslash => "\\"
      :percent => "%"
      :escaped_backtick => "%60"
      :escaped_percent => "%25"
      :other(any_text) => any_text
    })
    .join("")
  text.first_chars(max_quoted)
}

test "quoted text is shown just as it was, and stays inside its quote" (
  first: List<Scrap>,
  second: List<Scrap>,
) {
  (one, other) = (spell(first), spell(second))
  expect pieces("{code(one)} isn’t {code(other)}.") == ["", one, " isn’t ", other, "."]
}
