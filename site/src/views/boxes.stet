// The boxes that responses are pasted into, in the order that they arrived.
import icons { Icon }
import extra/code_view { CodeField }
import ../rules/history { History }
import ../rules/paste_box { PasteBox, Reading }
import ../words/cautions
import ../words/prose
import ./address_field { AddressField }
import ./parts { Caution, Fates }
import ./trail { Trail }

pub view Boxes(edit boxes: List<PasteBox>, readings: [Reading], history: History, on.remove: Int) {
  fn add() {
    @boxes.push(PasteBox { address: @boxes.last()?.address else "" })
    Window.focus("sender-{@boxes.size - 1}")
  }

  <section id="responses" aria-labelledby="responses-title" tabindex="-1">
    <header>
      <h2 id="responses-title">"What the server sent"</h2>
      <button class="ghost small" on.click={add()}>
        <Icon name={icons.plus}/>"Add a later response"
      </button>
    </header>
    for index in 0..@boxes.size {
      <div class="response panel" role="group" aria-label="Response {index + 1}">
        <Editor index={index} box={edit @boxes[index]} reading={readings[index]} history={history}/>
        if @boxes.size > 1 {
          <button
            class="remove ghost icon small"
            aria-label="Remove response {index + 1}"
            on.click={on.remove(index)}
          >
            <Icon name={icons.x}/>
          </button>
        }
      </div>
    }
  </section>
}

view Editor(index: Int, edit box: PasteBox, reading: Reading, history: History) {
  live skipped = reading.pasted.skipped
  live followed = reading.followed
  live entries = history.entries.filter(entry => entry.box_index == index)

  <AddressField label="Response from" id="sender-{index}" typed={edit @box.address}/>
  <CodeField
    aria-label="Set-Cookie lines"
    placeholder="Paste Set-Cookie lines, or all the headers"
    value={edit @box.lines}
  />
  <label class="option">
    <input type="checkbox" checked={edit @box.is_embedded}/>
    "This answered a fetch or a frame on another site"
  </label>
  for text in cautions.about_box(reading) { <p class="note caution">{text}</p> }
  if cautions.about_dead_end(reading) is some(text) { <Caution text={text}/> }
  if not @skipped.is_empty() {
    noun = if @skipped.size == 1 { "line" } else { "lines" }
    <small class="skipped">"Found no Set-Cookie on {noun} {prose.ranges(@skipped)}."</small>
  }
  if @followed is some(followed) and not followed.redirects.is_empty() {
    <div class="outcome">
      <Trail index={index} box={edit @box} followed={followed} history={history}/>
    </div>
  } else if not @entries.is_empty() {
    <div class="outcome"><Fates entries={@entries} history={history}/></div>
  }
}
