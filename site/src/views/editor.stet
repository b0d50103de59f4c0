// The letter on its sheet of paper, and the notes that follow the cursor down its margin.
import icons { Icon }
import widgets/shortcuts { Command, Listener }
import ../analysis
import ../cursor
import ../desk
import ../rules/highlights
import ./marked_field { MarkedField }
import ./sentence_note { SentenceNote }
import ./suggestion { SuggestionCard }

pub view Editor() {
  var listener = Listener()
  live commands = [
    Command { id: true, label: "Insert the suggestion", keys: suggestion.accept_keys },
  ]

  <div
    class="editor"
    on.keydown={if @listener.press(event, @commands) is not none { suggestion.accept() }}
  >
    <div class="paper" on.mount={cursor.watch()}>
      <MarkedField
        id="letter"
        aria-label="Your letter"
        placeholder="Dear hiring team,"
        text={desk.letter}
        marks={analysis.sentences.flat_map(highlights.sentence_marks)}
        on.input={
          desk.write(:letter, value)
          cursor.follow()
        }
      />
      <MarginNotes/>
    </div>
  </div>
}

view MarginNotes() {
  // With no room for a margin the notes lie over the letter, so there they can be folded away.
  var is_folded = false

  // An unseen copy of the text before the cursor pushes the notes down to the cursor's line.
  <div class="follower">
    <div class="spacer" aria-hidden="true">{cursor.text_before + cursor.rest_of_word + "\n"}</div>
    <aside class="notes" class.folded={@is_folded} aria-label="Notes beside the cursor">
      <button
        class="fold small"
        aria-expanded={not @is_folded}
        on.click={@is_folded = not @is_folded}
      >
        <Icon name={icons.lightbulb}/>
        if @is_folded { "Show notes" } else { "Hide notes" }
      </button>
      <SuggestionCard/>
      <SentenceNote/>
    </aside>
  </div>
}
