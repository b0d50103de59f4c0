// Her applications, as they're saved.
import json { Json }
import ./example
import ./rules/corrections { Corrections }

pub data Application {
  key id: Int,
  posting: Text = "",
  resume: Text = "",
  letter: Text = "",
  skills_set_aside: List<Text> = [],
  corrections: Corrections = Corrections {},
  // Which of her edits to a résumé made this one. A copy has its original's, and 0 is before any.
  resume_edit: Int = 0,
}

pub Application is Json

// The latest edit is kept here too, since a letter that's deleted may be brought back.
pub data Folder { applications: List<Application>, next_id: Int, latest_resume_edit: Int = 0 }
  where applications.size > 0

pub Folder is Json

pub type Document = posting | resume | letter

const longest_title = 48

pub fn Application.title(self) -> Text {
  line = @posting.lines().first_where(line => not line.is_blank()) else return "Untitled letter"
  title = line.trim()
  if title.char_count() > longest_title { "{title.first_chars(longest_title)}…" } else { title }
}

pub fn Application.is_example(self) -> Bool { @posting == example.posting }

fn Application.has_her_resume(self) -> Bool {
  not @resume.is_blank() and not has_made_up_lines(@resume)
}

pub fn Folder.with_example() -> Folder {
  sample = Application {
    id: 0,
    posting: example.posting,
    resume: example.resume,
    letter: example.letter,
  }

  Folder { applications: [sample], next_id: 1 }
}

// The application with this id, or the newest if there's none.
pub fn Folder.find(self, id: Int) -> Application {
  @applications.first_where(application => application.id == id)
    else @applications[@applications.size - 1]
}

// Use this for a new kind of edit, as setting a skill aside and correcting the checklist do. Don't
// set a résumé with it, since the edit wouldn't be numbered, and a new letter could miss it.
pub fn Folder.change(edit self, id: Int, make_change: fn(edit Application)) {
  for edit application in @applications {
    if application.id == id { make_change(edit application) }
  }
}

// Use this for any edit to the posting, the résumé or the letter. It numbers each edit to a résumé,
// by which `start` knows the latest.
pub fn Folder.write(edit self, id: Int, document: Document, text: Str) {
  claim @applications.size == old @applications.size
  claim every at, before in old @applications {
    @applications[at]
      == if before.id != id {
        before
      } else {
        match document {
          :posting => Application { ..before, posting: text }
          :resume => Application { ..before, resume: text, resume_edit: @latest_resume_edit }
          :letter => Application { ..before, letter: text }
        }
      }
  }

  // An edit to a résumé is later than every one before it.
  claim @latest_resume_edit >= old @latest_resume_edit
  claim if document == :resume {
    @latest_resume_edit > old @latest_resume_edit
      and every before in old @applications { @latest_resume_edit > before.resume_edit }
  }

  // The count alone can be too low. A tab that's still running the page from before edits were
  // numbered saves the folder without any numbers, so they all read back as 0. Undo in this tab can
  // then bring back a deleted letter that still has its own.
  if document == :resume {
    @latest_resume_edit = 1 + max(@latest_resume_edit, latest_edit_in(@applications))
  }

  for edit application in @applications {
    if application.id != id { continue }
    match document {
      :posting => application.posting = text
      :resume => (application.resume, application.resume_edit) = (text, @latest_resume_edit)
      :letter => application.letter = text
    }
  }
}

fn latest_edit_in(applications: [Application]) -> Int {
  applications.map(application => application.resume_edit).max() else 0
}

// Returns the id of a blank application, which is a new one unless there's one already.
pub fn Folder.start(edit self) -> Int {
  claim every hers in old @applications {
    @applications.has(hers) or any kept in @applications {
      kept.id == result and kept == Application { ..hers, resume_edit: kept.resume_edit }
    }
  }

  claim any blank in @applications {
    blank.id == result
      and blank.posting.is_blank()
      and blank.letter.is_blank()
      and blank.corrections.is_empty()
      and (blank.resume == "" or not has_made_up_lines(blank.resume))
  }

  // She never has to paste her résumé twice.
  claim if any hers in old @applications { hers.has_her_resume() } {
    any blank in @applications { blank.id == result and blank.has_her_resume() }
  }

  // It's a copy of one that she still has, and none of those was edited later.
  claim every hers in old @applications {
    if hers.has_her_resume() {
      any blank in @applications {
        blank.id == result
          and blank.resume_edit >= hers.resume_edit
          and any source in old @applications {
            source.resume == blank.resume and source.resume_edit == blank.resume_edit
          }
      }
    }
  }

  with_resumes = @applications.filter(it => it.has_her_resume())
  resume_edit = latest_edit_in(with_resumes)
  resume: Text = with_resumes.last_where(it => it.resume_edit == resume_edit)?.resume else ""
  if @applications.find_where(
    it => it.posting.is_blank()
      and it.letter.is_blank()
      and it.corrections.is_empty()
      and it.resume == resume
  ) is some(at) {
    @applications[at].resume_edit = resume_edit
    return @applications[at].id
  }

  @applications.push(Application { id: @next_id, resume, resume_edit })
  @next_id += 1
  @next_id - 1
}

// The example's achievements must never be offered as hers.
pub fn has_made_up_lines(resume: Str) -> Bool {
  example.resume.lines().any(line => line.starts_with("•") and resume.contains(line))
}

// Removing the only application leaves a blank one.
pub fn Folder.remove(edit self, id: Int) {
  claim every hers in old @applications { hers.id == id or @applications.has(hers) }
  claim every kept in @applications { kept.id != id or kept.letter == "" }

  if @applications.all(application => application.id == id) {
    @applications = [Application { id: @next_id }]
    @next_id += 1
  } else {
    @applications = @applications.filter(application => application.id != id)
  }
}

pub fn Folder.restore(edit self, removed: Application) {
  claim every hers in old @applications { @applications.has(hers) }
  claim @applications.has(removed) or any hers in old @applications { hers.id == removed.id }

  if @applications.any(application => application.id == removed.id) { return }
  @applications = (@applications + [removed]).sorted_by(application => application.id)
}
