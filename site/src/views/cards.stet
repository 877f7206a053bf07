// A card for each pasted line, which its earlier copies share.
import icons { Icon }
import ../rules/cookie { Cookie }
import ../rules/copies
import ../rules/header { Header }
import ../rules/history { Entry, History }
import ../words/facts { Fact }
import ../words/prose { code }
import ../words/verdicts
import ./parts { Caution, Foldable, Prose, Token, hue, name_of }

// A longer list of copies is folded.
const few_copies = 3

pub view Cards(history: History) {
  <section id="cards" aria-labelledby="cards-title">
    <h2 id="cards-title">"Each line, taken apart"</h2>
    if history.entries.is_empty() {
      <p class="empty">"Each Set-Cookie line that you paste gets a card here."</p>
    }
    <div class="grid">
      for entry in copies.cards(history) { <Card history={history} entry={entry}/> }
    </div>
  </section>
}

view Card(history: History, entry: Entry) {
  live fate = history.fate(entry)
  live times = copies.times_it_came(history, entry)

  <article
    id="cookie-{entry.number}"
    class="cookie"
    class.gone={@fate != :stored}
    style.--hue={hue(entry.number)}
    tabindex="-1"
  >
    <header>
      <Token number={entry.number}/>
      <h3><b>{name_of(entry.header.name)}</b><span>"={entry.header.value}"</span></h3>
      <span class="badge" class.success={@fate == :stored} class.danger={@fate == :refused}>
        {verdicts.label(@fate)}
      </span>
    </header>
    for text in verdicts.rejections(entry) {
      <p class="note rejection"><Icon name={icons.ban}/><span><Prose text={text}/></span></p>
    }
    if verdicts.why_unjudged(entry) is some(text) { <Caution text={text}/> }
    for text in verdicts.relations(history, entry) {
      <p class="note relation"><Icon name={icons.arrow_left_right}/><span>{text}</span></p>
    }
    for index, oddity in entry.header.oddities key index {
      <Caution text={verdicts.warning(oddity)}/>
    }
    match entry.outcome {
      :offered(made, _) => <Facts line={entry.header} made={made} response_date={entry.line.date}/>
      :refused(_) | :unjudged => <pre>{entry.line.text}</pre>
    }
    if @times > 1 {
      <Copies history={history} card={entry} times={@times}/>
    }
    <footer>
      <Prose text="Line {entry.line.number} from {code(entry.sender.address.text())}"/>
    </footer>
  </article>
}

view Copies(history: History, card: Entry, times: Int) {
  live earlier = copies.named_on(history, card)
  live others = copies.other_cards(history, card)

  <div class="copies">
    <strong>"This line came {times.with_commas()} times."</strong>
    if not @earlier.is_empty() {
      <Foldable summary="The earlier copies" is_long={@earlier.size > few_copies}>
        <ul>
          for one in @earlier {
            <li><Prose text={verdicts.earlier_copy(history, card, one)}/></li>
          }
        </ul>
      </Foldable>
    }
    if not @others.is_empty() { <p class="rest">{verdicts.rest_of_copies(@others)}</p> }
  </div>
}

view Facts(line: Header, made: Cookie, response_date: Moment?) {
  <dl>
    <dt>"Domain"</dt>
    <dd class="domain"><Explained fact={facts.domain(line, made)}/></dd>
    <dt>"Path"</dt>
    <dd class="path"><Explained fact={facts.path(line, made)}/></dd>
    <dt>"Lifetime"</dt>
    <dd class="lifetime"><Explained fact={facts.life(line, made, response_date)}/></dd>
    <dt>"Limits"</dt>
    for fact in facts.restrictions(line, made) { <dd class="limit"><Explained fact={fact}/></dd> }
  </dl>
}

view Explained(fact: Fact) {
  <strong><Prose text={fact.headline}/></strong>
  " "
  <small><Prose text={fact.detail}/></small>
}
