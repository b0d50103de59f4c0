import browser
import icons { Icon }
import widgets/menus
import widgets/toasts
import ../desk
import ./guide { Guide }
import ./sidebar

fn start_letter() {
  desk.start()
  sidebar.write_in(:posting)
}

action delete_letter() {
  overlap if running

  removed = copy desk.current
  desk.remove(removed.id)
  if await toasts.show_with_button("Deleted “{removed.title()}”.", "Undo") { desk.restore(removed) }
}

action copy_letter() {
  skip if running

  if await Clipboard.write(desk.letter) {
    toasts.show("Your letter is copied.", kind: :success)
  } else {
    toasts.show("This browser wouldn’t copy it. Select the text and copy that.", kind: :error)
  }
}

fn download_letter() { Files.download(File([desk.letter], "cover-letter.txt")) }

pub view TopBar() {
  var shows_guide = false

  <header class="bar">
    <h1><Icon name={icons.highlighter}/>"Cover Letter Coverage"</h1>
    <LetterMenu/>
    <div class="actions">
      <span class="count muted wide-only">
        {desk.letter.words().list().size.with_noun("word", "words")}
      </span>
      <Tool label="Copy the letter" disabled={desk.letter.is_blank()} on.click={copy_letter()}>
        <Icon name={icons.clipboard_copy}/>
      </Tool>
      <Tool
        label="Download the letter"
        disabled={desk.letter.is_blank()}
        on.click={download_letter()}
      >
        <Icon name={icons.download}/>
      </Tool>
      <Tool label="How it’s scored" on.click={@shows_guide = true}><Icon name={icons.info}/></Tool>
      <button class="small" on.click={start_letter()}>
        <Icon name={icons.plus}/>
        if desk.current.is_example() { "Start your own" } else { "New letter" }
      </button>
    </div>
  </header>
  if @shows_guide { <Guide on.close={@shows_guide = false}/> }
}

view Tool(label: Str, children: view(), ...button) {
  <button class="ghost icon small" aria-label={label} data-tip={label} ...>children()</button>
}

view LetterMenu() {
  <menus.Menu class="ghost small letters" aria-label="Your letters">
    view label() {
      if desk.current.is_example() { <span class="badge">"Example"</span> }
      <span class="title">{desk.current.title()}</span>
      <Icon name={icons.chevron_down}/>
    }
    for application in desk.applications {
      <menus.RadioItem checked={application.id == desk.id} on.click={desk.open(application.id)}>
        {application.title()}
      </menus.RadioItem>
    }
    <hr/>
    <menus.MenuItem on.click={delete_letter()}>
      <Icon name={icons.trash}/>"Delete this letter"
    </menus.MenuItem>
  </menus.Menu>
}
