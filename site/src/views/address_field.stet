// A field for a web address, which says what's wrong with it or what was assumed.
import ../rules/address

pub view AddressField(label: Str, id: HtmlName, edit typed: Text) {
  live problem = problem_with(@typed)

  <div class="address">
    <label for={id}>{label}</label>
    <input
      id={id}
      value={edit @typed}
      inputmode="url"
      spellcheck="false"
      autocapitalize="off"
      autocomplete="off"
      aria-describedby="{id}-hint"
      aria-invalid={@problem is not none and not @typed.is_blank()}
    />
    <small id="{id}-hint" class.danger={@problem is not none and not @typed.is_blank()}>
      if @problem is some(problem) {
        {problem}
      } else if not @typed.contains(":/") {
        "This has no scheme, so it’s taken to be https."
      }
    </small>
  </div>
}

fn problem_with(typed: Str) -> Text? {
  _ = address.parse(typed) catch error { return error.message }
  none
}
