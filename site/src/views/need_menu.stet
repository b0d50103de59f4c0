// What she can do to one row of the checklist.
import codec
import icons { Icon }
import widgets/menus
import ../analysis
import ../desk
import ../rules/corrections { Target }
import ../rules/needs { Need, Priority }
import ../rules/report { Row }
import ./need_editor { NeedEditor }

fn button_id(row_id: Str) -> HtmlName { "need-{codec.hex(row_id)}" }

// The focus follows the need, or goes to the nearest row if it's dropped.
pub view NeedMenu(row: Row) {
  var is_rewording = false
  live other_group = if row.priority == :required { Priority.preferred } else { Priority.required }

  fn target() -> Target {
    Target { shown: row.need, posted: analysis.posted, set_aside: desk.skills_set_aside }
  }

  fn reword(need: Need) {
    chosen = target()
    desk.correct(hers => hers.reword(chosen, need))
    @is_rewording = false
    Window.focus(button_id(need.key()))
  }

  fn move() {
    (chosen, priority) = (target(), @other_group)
    desk.correct(hers => hers.move(chosen, priority))
    Window.focus(button_id(row.id))
  }

  fn drop() {
    chosen = target()
    position = analysis.rows.find_where(other => other.id == row.id) else return
    desk.correct(hers => hers.drop(chosen))
    nearest =
      analysis.rows.first_items(position + 1).last() else return Window.focus("add-required")
    Window.focus(button_id(nearest.id))
  }

  <menus.Menu
    id={button_id(row.id)}
    class="ghost icon small"
    aria-label="Correct {row.need.wording()}"
  >
    view label() { <Icon name={icons.ellipsis}/> }
    <menus.MenuItem on.click={@is_rewording = true}>
      <Icon name={icons.pencil}/>"Reword"
    </menus.MenuItem>
    <menus.MenuItem on.click={move()}>
      <Icon name={icons.arrow_up_down}/>"Move to {@other_group.label}"
    </menus.MenuItem>
    <menus.MenuItem on.click={drop()}><Icon name={icons.trash}/>"Drop"</menus.MenuItem>
  </menus.Menu>
  if @is_rewording {
    <NeedEditor
      title="Reword this need"
      shown={copy row.need}
      on.save={reword(value)}
      on.close={@is_rewording = false}
    />
  }
}
