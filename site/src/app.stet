import icons { Icon }
import json
import site
import extra/undo
import widgets/menus
import widgets/tooltips
import ./examples { Scenario }
import ./rules/clearing
import ./rules/history { replay }
import ./rules/paste_box { read_all }
import ./views/answer { Answer }
import ./views/asking { QuestionForm }
import ./views/boxes { Boxes }
import ./views/cards { Cards }
import ./views/reach_tree { Reach }

const config = site.Config { base: "./" }

const storage_key = "scenario"

var scenario = saved_scenario() else examples.all[0].scenario
var now = Clock.now()

// The history doesn't hold the readings, so an edit that changes no cookie redraws only its box.
live readings = read_all(@scenario.boxes)
live history = replay(@readings, @now)
live clearings = clearing.find_all(@readings)
live asked = @scenario.question.request()

fn saved_scenario() -> Scenario? {
  json.try_decode<Scenario>(try Storage.get(:session, storage_key))
}

// Pasted cookies may be live credentials, so they're only saved for this tab.
claim before Storage.set(area, _, _) { area == :session }
claim never uses Storage except [Storage.get, Storage.set]

var is_saved = true

task save {
  restart on @scenario

  @is_saved = Storage.set(:session, storage_key, json.encode(@scenario))
}

// In a response with no Date, an Expires date draws nearer as time passes.
task keep_time {
  loop {
    await sleep(30s)
    @now = Clock.now()
  }
}

// What the buttons have replaced. Undo also takes back any edits since, which Redo restores.
var replaced = undo.History<Scenario>.new()

fn replace_with(next: Scenario) {
  if next == @scenario { return }
  @replaced.record(@scenario)
  @scenario = next
}

fn remove_box(index: Int) {
  var next = copy @scenario
  _ = next.boxes.remove(index)
  replace_with(next)
}

fn start_blank() {
  replace_with(Scenario {})
  Window.focus("sender-0")
}

view Page() {
  <div class="page">
    <Masthead/>
    <main>
      <Boxes
        boxes={edit @scenario.boxes}
        readings={@readings}
        history={@history}
        on.remove={remove_box(value)}
      />
      <section id="request" aria-labelledby="request-title">
        <header><h2 id="request-title">"What the browser sends back"</h2></header>
        <QuestionForm question={edit @scenario.question}/>
        if @asked is some(asked) {
          <Answer history={@history} clearings={@clearings} asked={asked}/>
        } else {
          <p class="empty">"Give the request’s address to see which cookies go with it."</p>
        }
      </section>
      <Reach
        history={@history}
        asked={@asked?.address}
        on.pick={@scenario.question.aim_at(value.host, value.path)}
      />
      <Cards history={@history}/>
    </main>
    <footer class="muted">
      "What you paste stays in this tab. The answers follow Chrome, and other browsers differ in places."
    </footer>
    <tooltips.Tooltips/>
  </div>
}

view Masthead() {
  <header class="masthead">
    <Icon name={icons.cookie} class="logo"/>
    <hgroup>
      <h1>"Where This Cookie Goes"</h1>
      <p>"Paste Set-Cookie headers to see which ones a browser keeps, and where it sends them."</p>
    </hgroup>
    <div class="row" tabindex="-1">
      if @replaced.can_undo() or @replaced.can_redo() {
        <button
          class="ghost"
          disabled={not @replaced.can_undo()}
          on.click={@replaced.undo(edit @scenario)}
        >
          <Icon name={icons.undo_2}/>"Undo"
        </button>
        <button
          class="ghost"
          disabled={not @replaced.can_redo()}
          on.click={@replaced.redo(edit @scenario)}
        >
          <Icon name={icons.redo_2}/>"Redo"
        </button>
      }
      <menus.Menu>
        view label() { "Examples" <Icon name={icons.chevron_down}/> }
        for example in examples.all {
          <menus.MenuItem on.click={replace_with(example.scenario)}>{example.title}</menus.MenuItem>
        }
      </menus.Menu>
      <button class="primary" on.click={start_blank()}>"Start with your own"</button>
    </div>
    if not @is_saved {
      <p class="note caution" role="alert">
        "This tab’s storage is full or blocked, so a reload would lose your latest changes."
      </p>
    }
  </header>
}
