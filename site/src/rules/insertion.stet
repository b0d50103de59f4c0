// Fits a quote into a letter, so that it and its neighbors each stay a sentence of their own.
// Otherwise her "I have never" could swallow the quote, or its result could back a claim of hers.
import ../text/sentences { sentence_texts }
import ../text/stops

pub data Insertion { at: Size, before: Text, words: Text, after: Text }

pub fn Insertion.text(self) -> Text { "{@before}{@words}{@after}" }

pub fn Insertion.applied_to(self, letter: Str) -> Text {
  require @at <= letter.size

  // None of her own text is lost.
  claim result == letter[..@at] + @before + @words + @after + letter[@at..]

  "{letter[..@at]}{@text()}{letter[@at..]}"
}

// The quote goes at the cursor, or after the sentence that the cursor is in. A line's length
// decides whether it runs on, so that can regroup her words. Then it goes below the paragraph
// instead.
pub fn fit(letter: Str, cursor: Size, quote: Str) -> Insertion {
  require cursor <= letter.size

  // Its words are joined by single spaces, and nothing is added but spacing and a full stop.
  claim result.words == quote.words().list().join(" ")
  claim result.before is "" | " " | "\n" | "\n\n"
  claim result.after is "" | " " | "\n\n" | "." | ". " | ".\n\n"

  around = sentences.sentences(letter, :prose).first_where(span => span.start < cursor <= span.end)
  at = around?.end else cursor
  nearest = placed(letter, at, gap_before(letter[..at]), quote)
  if nearest.keeps_sentences_of(letter) { return nearest }

  paragraph = sentences.passages(letter, :prose).first_where(span => at <= span.end)
  placed(letter, paragraph?.end else letter.size, "\n\n", quote)
}

fn placed(letter: Str, at: Size, before: Str, quote: Str) -> Insertion {
  words = quote.words().list().join(" ")
  stop = if stops.has_stop(words) { "" } else { "." }
  Insertion { at, before, words, after: stop + gap_after(words + stop, letter[at..]) }
}

fn Insertion.keeps_sentences_of(self, letter: Str) -> Bool {
  sentence_texts(@applied_to(letter)).sorted()
    == (sentence_texts(letter) + sentence_texts(@text())).sorted()
}

fn gap_before(earlier: Str) -> Str {
  if earlier.is_empty() or earlier.ends_with("\n\n") { return "" }
  if not stops.can_end_at_space(earlier.trim_end()) {
    return if earlier.ends_with("\n") { "\n" } else { "\n\n" }
  }

  if earlier.ends_with(" ") or earlier.ends_with("\n") { "" } else { " " }
}

fn gap_after(quote: Str, later: Str) -> Str {
  if stops.could_run_into(quote, later) { return "\n\n" }
  if later.is_empty() or later.starts_with(" ") or later.starts_with("\n") { "" } else { " " }
}
