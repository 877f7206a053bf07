// The steps of a chain of redirects, with what each sent and got back.
import extra/code_view
import ../rules/chain { Chain, Start }
import ../rules/cookie { Cookie }
import ../rules/history { History }
import ../rules/jar
import ../rules/paste_box { PasteBox }
import ../rules/request
import ../rules/trail { Step }
import ../words/cautions
import ../words/labels
import ./answer { LeftBehind }
import ./parts { Caution, Cautions, CookieLink, Fates, Foldable, name_of }

// A Cookie header of more bytes than this is folded.
const short_header = 80

// About the most that one site's steps can send in Chrome, all told.
const many_links = chain.max_redirects * jar.max_per_site

pub view Trail(index: Int, edit box: PasteBox, followed: Chain, history: History) {
  live steps = trail.steps(history, index, @box, followed)

  <div class="trail">
    <header>
      <h3>"The trail"</h3>
      if not @box.is_embedded {
        <div class="start">
          <label for="start-{index}">"How it began"</label>
          <select id="start-{index}" value={edit @box.start}>
            for start in Start.all {
              <option value={start.name}>{labels.start_label(start)}</option>
            }
          </select>
        </div>
      }
    </header>
    if cautions.about_trail(followed) is some(text) { <Caution text={text}/> }
    <ol>
      for at, step in @steps key at {
        <TrailStep number={at + 1} step={step} history={history}/>
      }
    </ol>
  </div>
}

view TrailStep(number: Int, step: Step, history: History) {
  <li class="step">
    <span class="step-number">{number}</span>
    <div class="asked">
      <h4>{step.asked.address.text()}</h4>
      <span class="badge kind" class.primary={step.asked.origin != :same_site}>
        {labels.kind_label(step.asked.origin)}
      </span>
    </div>
    <dl>
      <dt>"Sent"</dt>
      <dd class="sends"><Sends number={number} step={step} history={history}/></dd>
      <Leaves step={step} history={history}/>
      <dt>"Came back"</dt>
      <dd class="gets">
        if step.codes.is_empty() {
          <span class="codes muted">"Its response wasn’t pasted."</span>
        } else {
          <b class="codes">{step.codes.map(code => code.zero_pad(3)).join(", ")}</b>
        }
        <Fates entries={step.entries} history={history}/>
      </dd>
    </dl>
  </li>
}

view Sends(number: Int, step: Step, history: History) {
  var was_opened = false
  live going = request.sent(step.jar.cookies, step.asked)
  live header = request.header_value(@going)

  if @going.is_empty() {
    <span class="muted">"No Cookie header"</span>
    return
  }

  // Where each redirect adds a cookie, a link for each at every step would take minutes to draw.
  if number * @going.size > many_links {
    <details class="many" on.toggle={@was_opened = true}>
      <summary>{names(@going)}</summary>
      if @was_opened { <Links cookies={@going} history={history}/> }
    </details>
  } else {
    <Links cookies={@going} history={history}/>
  }
  <Foldable summary="The whole Cookie header" is_long={@header.size > short_header}>
    <div class="cookie-header">
      <code_view.Lines text="Cookie: {@header}" line_numbers={false} wrap/>
    </div>
  </Foldable>
  <Cautions texts={cautions.about_step(history, @going, step.asked)}/>
}

view Links(cookies: [Cookie], history: History) {
  <ul class="going">
    for held in cookies key held.number {
      <li><CookieLink history={history} number={held.number} name={held.name}/></li>
    }
  </ul>
}

fn names(cookies: [Cookie]) -> Text {
  cookies.map(held => "#{held.number}\u{a0}{name_of(held.name)}").join(", ")
}

view Leaves(step: Step, history: History) {
  var was_opened = false
  live staying = request.left_behind(step.jar.cookies, step.asked)

  if @staying.is_empty() { return }
  <dt>"Left behind"</dt>
  <dd class="leaves">
    <details on.toggle={@was_opened = true}>
      <summary>{names(@staying)}</summary>
      // Each suggestion is tried on a copy of the jar, which is too slow to do for every step.
      if @was_opened {
        <ul>
          for held in @staying key held.number {
            <LeftBehind history={history} stored={step.jar} held={held} asked={step.asked}/>
          }
        </ul>
      }
    </details>
  </dd>
}
