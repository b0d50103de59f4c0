// Where she is in the letter, and the edits that the page makes there.
import browser
import ./analysis
import ./desk
import ./rules/insertion { Insertion }
import ./rules/reading { Sentence }

var placed: Int? = none

// Until she has put it somewhere, it waits after the last sentence that names a skill.
live resting = analysis.sentences.last_where(read => not read.mentions.is_empty())?.span.end
  else desk.letter.size

// The letter may have been changed in another tab, so the position is cut to fit it.
pub live text_before: Text = desk.letter.first_bytes(@placed else @resting)

// A word wraps as a whole, so this decides which line the cursor is on.
pub live rest_of_word: Text = desk.letter[@text_before.size..].cut('\n').0.cut(' ').0

pub live sentence: Sentence? =
  analysis.sentences.first_where(near => near.span.touches(@text_before.size))

fn letter_field() -> HTMLTextAreaElement? {
  (try document.get_element_by_id("letter")).as<HTMLTextAreaElement>()
}

// This is called for each letter that's opened.
pub fn watch() {
  @placed = none
  document.on_selectionchange(_ => follow())
}

pub fn follow() {
  field = letter_field() else return
  if document.active_element?.id != "letter" { return }
  @placed = String.slice(field.value, 0, field.selection_end).size
}

pub fn fitted(line: Str) -> Insertion { insertion.fit(desk.letter, @text_before.size, line) }

pub fn insert(line: Str) {
  field = letter_field() else return
  addition = fitted(line)
  longer = addition.applied_to(desk.letter)
  units = desk.letter.first_bytes(addition.at).utf16_size()

  // Typing it through the browser makes it a step that the browser's own Undo can take back.
  field.focus()
  field.set_selection_range(units, units)
  _ = document.exec_command(:insert_text, addition.text())
  desk.write(:letter, longer)
  move_to(addition.at + addition.text().size)
}

pub fn move_to(position: Int) {
  @placed = position
  Window.focus("letter")
  Window.place_caret("letter", desk.letter.first_bytes(position))
}
