import icons { Icon }
import widgets/menus
import widgets/toasts
import ../desk
import ./sidebar

fn start_letter() {
  desk.start()
  sidebar.write_in(:posting)
}

action delete_letter() {
  overlap if running

  removed = copy desk.current
  desk.remove(removed.id)
  if await toasts.show_with_button("Deleted “{removed.title()}”.", "Undo") { desk.restore(removed) }
}

pub view TopBar() {
  <header class="bar">
    <h1><Icon name={icons.highlighter}/>"Cover Letter Coverage"</h1>
    <LetterMenu/>
    <div class="actions">
      <button class="small" on.click={start_letter()}>
        <Icon name={icons.plus}/>
        if desk.current.is_example() { "Start your own" } else { "New letter" }
      </button>
    </div>
  </header>
}

view LetterMenu() {
  <menus.Menu class="ghost small letters" aria-label="Your letters">
    view label() {
      if desk.current.is_example() { <span class="badge">"Example"</span> }
      <span class="title">{desk.current.title()}</span>
      <Icon name={icons.chevron_down}/>
    }
    for application in desk.applications {
      <menus.RadioItem checked={application.id == desk.id} on.click={desk.open(application.id)}>
        {application.title()}
      </menus.RadioItem>
    }
    <hr/>
    <menus.MenuItem on.click={delete_letter()}>
      <Icon name={icons.trash}/>"Delete this letter"
    </menus.MenuItem>
  </menus.Menu>
}
