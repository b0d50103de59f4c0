// Fits a line into a letter, so that it and its neighbors each stay a sentence of their own.
// Otherwise her "I have never" could swallow the line, or its result could back a claim of hers.
import ../text/sentences { sentence_texts }
import ../text/stops

pub data Insertion { at: Size, before: Text, words: Text, after: Text }

pub fn Insertion.text(self) -> Text { "{@before}{@words}{@after}" }

pub fn Insertion.applied_to(self, letter: Str) -> Text {
  require @at <= letter.size

  // None of her own text is lost.
  claim result == letter[..@at] + @before + @words + @after + letter[@at..]

  "{letter[..@at]}{@text()}{letter[@at..]}"
}

// `line` is a suggestion as rules/first_person has reworded it. It goes at the cursor, or after the
// sentence that the cursor is in. That can regroup her words, since how long a row of text is
// decides whether it runs on. Then it goes below the paragraph instead.
pub fn fit(letter: Str, cursor: Size, line: Str) -> Insertion {
  require cursor <= letter.size

  // Its words are joined by single spaces, and nothing is added but spacing and a full stop.
  claim result.words == line.words().list().join(" ")
  claim result.before is "" | " " | "\n" | "\n\n"
  claim result.after is "" | " " | "\n\n" | "." | ". " | ".\n\n"

  around = sentences.sentences(letter, :prose).first_where(span => span.start < cursor <= span.end)
  at = around?.end else cursor
  nearest = placed(letter, at, gap_before(letter[..at]), line)
  if nearest.keeps_sentences_of(letter) { return nearest }

  paragraph = sentences.passages(letter, :prose).first_where(span => at <= span.end)
  placed(letter, paragraph?.end else letter.size, "\n\n", line)
}

fn placed(letter: Str, at: Size, before: Str, line: Str) -> Insertion {
  words = line.words().list().join(" ")
  stop = if stops.has_stop(words) { "" } else { "." }
  Insertion { at, before, words, after: stop + gap_after(words + stop, letter[at..]) }
}

fn Insertion.keeps_sentences_of(self, letter: Str) -> Bool {
  sentence_texts(@applied_to(letter)).sorted()
    == (sentence_texts(letter) + sentence_texts(@text())).sorted()
}

fn gap_before(earlier: Str) -> Str {
  if earlier.is_empty() or earlier.ends_with("\n\n") { return "" }
  if not stops.can_end_at_space(earlier.trim_end()) {
    return if earlier.ends_with("\n") { "\n" } else { "\n\n" }
  }

  if earlier.ends_with(" ") or earlier.ends_with("\n") { "" } else { " " }
}

fn gap_after(line: Str, later: Str) -> Str {
  if stops.could_run_into(line, later) { return "\n\n" }
  if later.is_empty() or later.starts_with(" ") or later.starts_with("\n") { "" } else { " " }
}
