// The applications that are saved in this browser, and the one that's open in this tab.
import storage
import ./folder { Application, Document, Folder }
import ./rules/corrections { Corrections }
import ./rules/needs { name_key }

// The area `:unsent` outlasts a crash of the browser.
live saved = storage.slot("applications", Folder.with_example(), area: :unsent)
live chosen_id = storage.slot("open-application", -1, area: :session)

pub live applications = @saved.value.applications
pub live current = @saved.value.find(@chosen_id.value)
pub live id = @current.id
pub live posting = @current.posting
pub live resume = @current.resume
pub live letter = @current.letter
pub live skills_set_aside = @current.skills_set_aside
pub live corrected = @current.corrections

pub fn open(wanted: Int) { @chosen_id.set(wanted) }

// Returns the open letter's id, and keeps this tab on it even if another tab starts a newer one.
fn pinned_id() -> Int {
  if @chosen_id.value != @id { open(@id) }
  @id
}

pub fn write(document: Document, text: Str) {
  open_id = pinned_id()
  @saved.change(it => it.write(open_id, document, text))
}

pub fn set_aside(label: Str) {
  open_id = pinned_id()
  @saved.change(it => it.change(open_id, application => application.skills_set_aside.push(label)))
}

pub fn bring_back(label: Str) {
  open_id = pinned_id()
  @saved.change(
    it => it.change(
      open_id,
      application => application.skills_set_aside.retain(
        other => name_key(other) != name_key(label)
      ),
    )
  )
}

pub fn correct(make_change: fn(edit Corrections)) {
  open_id = pinned_id()
  @saved.change(it => it.change(open_id, application => make_change(edit application.corrections)))
}

pub fn start() { open(@saved.change(it => it.start())) }

pub fn remove(unwanted: Int) { @saved.change(it => it.remove(unwanted)) }

pub fn restore(removed: Application) {
  @saved.change(it => it.restore(removed))
  open(removed.id)
}
