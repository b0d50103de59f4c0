// Where she types a need, and sees how it's read before she saves it.
import widgets/dialog
import ../desk
import ../rules/needs { Need }
import ../rules/typing
import ./wording { Wording }

type Reading = read_as(Need) | refused(reason: Text)

fn reading_of(typed: Str, shown: Need?, set_aside: [Text]) -> Reading {
  :read_as(typing.checked(typed, shown, set_aside) catch refusal {
    return :refused(refusal.reason())
  })
}

// `shown` is the need that she's rewording, if any.
pub view NeedEditor(title: Str, shown: Need?, on.save: Need, on.close) {
  var typed = shown.map(typing.written) else ""

  // Half of a need isn't a mistake until she tries to save it.
  var was_refused = false
  live reading = reading_of(@typed, shown, desk.skills_set_aside)

  fn save() {
    if @reading is :read_as(need) { return on.save(need) }
    @was_refused = true
    Window.focus("need-typed")
  }

  <dialog.Dialog aria-label={title} on.close={on.close()}>
    <form on.submit={save()}>
      <h2>{title}</h2>
      <label>
        "Skills"
        <input
          id="need-typed"
          autofocus
          autocomplete="off"
          autocapitalize="off"
          spellcheck="false"
          aria-describedby="need-reading need-help"
          aria-invalid={@was_refused}
          value={@typed}
          on.input={
            @typed = value
            @was_refused = false
          }
        />
      </label>
      <div id="need-reading" aria-live="polite">
        match @reading {
          :read_as(need) => {
            <p class="muted">"It’s read as"</p>
            <Wording need={need}>
              view chip(skill) { <span class="skill absent">{skill.label}</span> }
            </Wording>
          }
          :refused(reason) if @was_refused => <p class="danger" role="alert">
            "Not saved. {reason}"
          </p>
          :refused(reason) => <p class="muted">{reason}</p>
        }
      </div>
      <p id="need-help" class="hint">
        "Join skills with “and” or “or”, and group them with round brackets. Double quotes keep a name whole, as in “health and safety”."
      </p>
      <footer>
        <button class="primary">"Save"</button>
        <button type="button" on.click={on.close()}>"Cancel"</button>
      </footer>
    </form>
  </dialog.Dialog>
}
