// The two texts that the letter is written from.
import ../analysis
import ../desk
import ../rules/highlights
import ./marked_field { MarkedField }

pub view PostingPanel() {
  live found = analysis.rows.filter(row => row.source != "")
  live required = @found.count(row => row.priority == :required)
  live preferred = @found.count(row => row.priority == :preferred)

  <p class="hint">
    if desk.posting.is_blank() {
      "Paste the whole posting, headings and all."
    } else if analysis.posted.is_empty() {
      "No skills were found. Try listing them under a heading such as “Requirements”."
    } else {
      "Found "
      <b class="required">"{@required} required"</b>
      " and "
      <b class="preferred">"{@preferred} preferred"</b>
      ". If a need was misread, correct it under Coverage."
    }
  </p>
  <div class="source">
    <MarkedField
      id="posting"
      aria-label="Job posting"
      placeholder="Paste the job posting here."
      spellcheck="false"
      text={desk.posting}
      marks={highlights.posting_marks(analysis.asks)}
      on.input={desk.write(:posting, value)}
    />
  </div>
}

pub view ResumePanel() {
  <p class="hint">
    "Suggestions are quoted from here, word for word. Give each achievement its own line."
  </p>
  <div class="source">
    <MarkedField
      id="resume"
      aria-label="Your résumé"
      placeholder="Paste your résumé here."
      spellcheck="false"
      text={desk.resume}
      marks={analysis.resume_sentences.flat_map(highlights.sentence_marks)}
      on.input={desk.write(:resume, value)}
    />
  </div>
}
