// The request to try.
import ../rules/address { Address }
import ../rules/question { Delay, Question }
import ../rules/request { Origin }
import ../words/labels
import ../words/prose { code, duration }
import ./address_field { AddressField }
import ./parts { Prose }

pub view QuestionForm(edit question: Question) {
  <div class="panel">
    <AddressField label="Request to" id="target" typed={edit @question.address}/>
    <fieldset>
      <legend>"It comes from"</legend>
      for origin in Origin.all {
        <label>
          <input
            type="radio"
            name="origin"
            checked={@question.origin == origin}
            on.change={@question.origin = origin}
          />
          {labels.origin_label(origin)}
        </label>
      }
      if @question.origin == :embedded {
        <label class="option nested">
          <input type="checkbox" checked={edit @question.blocks_third_parties}/>
          "Third-party cookies are blocked"
        </label>
      }
      if @question.request() is some(asked) {
        <small id="same-site"><Prose text={same_site_hint(asked.address)}/></small>
      }
    </fieldset>
    <div class="timing">
      <select aria-label="When it’s made" value={edit @question.delay}>
        for delay in Delay.all {
          <option value={delay.name}>
            {if delay == :at_once { "Straight away" } else { "{duration(delay.seconds)} later" }}
          </option>
        }
      </select>
      <label>
        <input type="checkbox" checked={edit @question.is_after_restart}/>
        "After a browser restart"
      </label>
    </div>
  </div>
}

fn same_site_hint(to: Address) -> Text {
  scheme = if to.scheme.is_encrypted { "https" } else { "http" }
  place = if to.site is some(site) { "{code(site)} or a subdomain" } else { code(to.host) }
  "The same site is any {scheme} page on {place}."
}
