// The cookies that go with the request, and the reasons for those that don't.
import extra/code_view { Code }
import ../rules/clearing { Clearing }
import ../rules/cookie { Cookie }
import ../rules/copies
import ../rules/history { Entry, History }
import ../rules/jar { Jar }
import ../rules/remedy
import ../rules/request { Request }
import ../words/cautions
import ../words/costs { costs }
import ../words/reasons
import ../words/verdicts
import ./parts { Cautions, CookieLink, Prose }

pub view Answer(history: History, clearings: [Clearing], asked: Request) {
  live going = request.sent(history.jar.cookies, asked)
  live staying = request.left_behind(history.jar.cookies, asked)
  live cards = copies.cards(history)
  live not_kept = @cards.filter(entry => history.fate(entry) is not :stored | :unjudged)
  live unjudged = @cards.filter(entry => entry.outcome == :unjudged)

  <div class="answer panel">
    <h3 role="status">{headline(@going.size, history.jar.cookies.size)}</h3>
    <Cautions texts={cautions.about_jar(history.jar, clearings)}/>
    <Sent history={history} going={@going} asked={asked}/>
    if not @staying.is_empty() {
      <h4>"Left behind"</h4>
      <ul id="left-behind">
        for held in @staying key held.number {
          <LeftBehind history={history} stored={history.jar} held={held} asked={asked}/>
        }
      </ul>
    }
    <Absent id="not-kept" title="Not in the browser" entries={@not_kept} history={history}/>
    <Absent id="unjudged" title="Left out of this answer" entries={@unjudged} history={history}/>
  </div>
}

fn headline(going: Int, stored: Int) -> Text {
  if stored == 0 { return "The browser has no cookies to send" }
  "{going} of {stored.with_noun("cookie", "cookies")} would be sent"
}

view Sent(history: History, going: [Cookie], asked: Request) {
  if going.is_empty() {
    <p class="muted">"The request has no Cookie header."</p>
    return
  }

  <ul id="sent">
    for held in going key held.number {
      <li><CookieLink history={history} number={held.number} name={held.name}/></li>
    }
  </ul>
  <div id="cookie-header">
    <Code
      title="Request header"
      text="Cookie: {request.header_value(going)}"
      line_numbers={false}
      wrap
    />
  </div>
  if asked.origin is :same_site | :embedded {
    <small id="credentials" class="muted"><Prose text={cautions.credentials_reminder}/></small>
  }
  <Cautions texts={cautions.about_sent(history, going, asked)}/>
}

pub view LeftBehind(history: History, stored: Jar, held: Cookie, asked: Request) {
  live line = history.entry(held.number).header

  <li>
    <CookieLink history={history} number={held.number} name={held.name}/>
    for obstacle in request.obstacles(held, asked) {
      <p class="reason"><Prose text={reasons.reason(obstacle, @line, held, asked)}/></p>
    }
    if remedy.suggest(history, stored, held, asked) is some(wider) {
      <details>
        <summary>"A line that would get there"</summary>
        <Code title="Response header" text="Set-Cookie: {wider.line}" line_numbers={false} wrap/>
        <small><Prose text={costs(wider.changes)}/></small>
      </details>
    }
  </li>
}

// Lines that have no cookie in the jar.
view Absent(id: HtmlName, title: Str, entries: [Entry], history: History) {
  if entries.is_empty() { return }
  <h4>{title}</h4>
  <ul id={id}>
    for entry in entries {
      <li>
        <div class="title">
          <CookieLink history={history} number={entry.number} name={entry.header.name}/>
          " "
          <small>{verdicts.label(history.fate(entry))}</small>
        </div>
        for text in verdicts.rejections(entry) { <p class="reason"><Prose text={text}/></p> }
        if verdicts.why_unjudged(entry) is some(text) { <p class="reason"><Prose text={text}/></p> }
      </li>
    }
  </ul>
}
