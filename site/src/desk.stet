// The applications that are saved in this browser, and the one that's open in this tab.
import storage
import ./folder { Application, Folder }

pub type Document = posting | resume | letter

// The area `:unsent` outlasts a crash of the browser.
live saved = storage.slot("applications", Folder.with_example(), area: :unsent)
live chosen_id = storage.slot("open-application", -1, area: :session)

pub live applications = @saved.value.applications
pub live current = @saved.value.find(@chosen_id.value)
pub live id = @current.id
pub live posting = @current.posting
pub live resume = @current.resume
pub live letter = @current.letter

pub fn open(wanted: Int) { @chosen_id.set(wanted) }

pub fn write(document: Document, text: Str) {
  open_id = @id

  // This keeps the tab on its letter if another tab starts a newer one.
  if @chosen_id.value != open_id { open(open_id) }
  @saved.change(it => it.change(open_id, application => match document {
    :posting => application.posting = text
    :resume => application.resume = text
    :letter => application.letter = text
  }))
}

pub fn start() { open(@saved.change(it => it.start())) }

pub fn remove(unwanted: Int) { @saved.change(it => it.remove(unwanted)) }

pub fn restore(removed: Application) {
  @saved.change(it => it.restore(removed))
  open(removed.id)
}
