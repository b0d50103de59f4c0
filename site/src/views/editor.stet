// The letter, on its sheet of paper.
import ../analysis
import ../desk
import ../rules/highlights
import ./marked_field { MarkedField }

pub view Editor() {
  <div class="editor">
    <div class="paper">
      <MarkedField
        id="letter"
        aria-label="Your letter"
        placeholder="Dear hiring team,"
        text={desk.letter}
        marks={analysis.sentences.flat_map(highlights.sentence_marks)}
        on.input={desk.write(:letter, value)}
      />
    </div>
  </div>
}
