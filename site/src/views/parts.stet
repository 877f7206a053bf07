// Small pieces that several panels draw.
import icons { Icon }
import ../rules/copies
import ../rules/history { Entry, History }
import ../words/prose
import ../words/verdicts

// A name of up to this many bytes fits everywhere without being cut short.
const short_name = 11

pub view Prose(text: Str) {
  for index, piece in prose.pieces(text) key index {
    if index % 2 == 1 { <code>{piece}</code> } else { {piece} }
  }
}

pub view Caution(text: Str) {
  <p class="note caution"><Icon name={icons.triangle_alert}/><span><Prose text={text}/></span></p>
}

pub view Cautions(texts: [Text]) {
  for index, text in texts key index { <Caution text={text}/> }
}

// If it's long, only the summary shows until that's opened.
pub view Foldable(summary: Str, is_long: Bool, children: view()) {
  if is_long {
    <details><summary>{summary}</summary>children()</details>
  } else {
    children()
  }
}

// A cookie's number, which has the same color wherever it's drawn.
pub view Token(number: Int) {
  <span class="token" style.--hue={hue(number)}>{number}</span>
}

// Turning by the golden angle keeps neighbors' colors far apart.
pub fn hue(number: Int) -> Int { (number * 137 + 290) % 360 }

pub fn name_of(name: Str) -> Str {
  if name.is_empty() { "(no name)" } else { name }
}

// A cookie's number and name, which lead to the card that shows its line.
pub view CookieLink(history: History, number: Int, name: Str) {
  fn show_card() {
    card = copies.card_of(history, history.entry(number))
    Window.focus("cookie-{card}")
    Window.scroll_into_view("cookie-{card}")
  }

  <button
    class="cookie-link plain"
    aria-label="Show the card for {number}, {name_of(name)}"
    data-tip={if name.size > short_name { name } else { none }}
    on.click={show_card()}
  >
    <Token number={number}/>" "<b>{name_of(name)}</b>
  </button>
}

pub view Fates(entries: [Entry], history: History) {
  if entries.is_empty() { return }
  <ul class="fates">
    for entry in entries {
      card = copies.card_of(history, entry)
      <li>
        <CookieLink history={history} number={entry.number} name={entry.header.name}/>
        " "
        if card == entry.number {
          fate = history.fate(entry)
          <small class.success={fate == :stored} class.danger={fate == :refused}>
            {verdicts.label(fate)}
          </small>
        } else {
          <small>"Repeated as #{card}"</small>
        }
      </li>
    }
  </ul>
}
