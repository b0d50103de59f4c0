// What she can do to one row of the checklist.
import icons { Icon }
import widgets/menus
import ../analysis
import ../desk
import ../rules/corrections { Target }
import ../rules/needs { Need, Priority }
import ../rules/report { Row }
import ./need_editor { NeedEditor }

// `position` is the row's place in the whole checklist.
pub view NeedMenu(row: Row, position: Int) {
  var is_rewording = false
  live other_group = if row.priority == :required { Priority.preferred } else { Priority.required }

  fn target() -> Target {
    Target { shown: row.need, posted: analysis.posted, set_aside: desk.skills_set_aside }
  }

  // The focus follows the need, or goes to the nearest row if the need has gone.
  fn focus_on(need: Need) {
    if analysis.rows.is_empty() { return Window.focus("add-required") }
    wanted = need.key()
    at = analysis.rows.find_where(other => other.id == wanted)
      else min(position, analysis.rows.size - 1)
    Window.focus("need-{at}")
  }

  fn reword(need: Need) {
    chosen = target()
    desk.correct(hers => hers.reword(chosen, need))
    @is_rewording = false
    focus_on(need)
  }

  fn move() {
    (chosen, priority) = (target(), @other_group)
    desk.correct(hers => hers.move(chosen, priority))
    focus_on(row.need)
  }

  fn drop() {
    chosen = target()
    desk.correct(hers => hers.drop(chosen))
    focus_on(row.need)
  }

  <menus.Menu
    id="need-{position}"
    class="ghost icon small"
    aria-label="Correct {row.need.wording()}"
  >
    view label() { <Icon name={icons.ellipsis}/> }
    <menus.MenuItem on.click={@is_rewording = true}>
      <Icon name={icons.pencil}/>"Reword"
    </menus.MenuItem>
    <menus.MenuItem on.click={move()}>
      <Icon name={icons.arrow_up_down}/>"Move to {@other_group.label}"
    </menus.MenuItem>
    <menus.MenuItem on.click={drop()}><Icon name={icons.trash}/>"Drop"</menus.MenuItem>
  </menus.Menu>
  if @is_rewording {
    <NeedEditor
      title="Reword this need"
      shown={copy row.need}
      on.save={reword(value)}
      on.close={@is_rewording = false}
    />
  }
}
