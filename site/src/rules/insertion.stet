// Fits a quote into a letter, so that it and its neighbors each stay a sentence of their own.
// Otherwise her "I have never" could swallow the quote, or its result could back a claim of hers.
import ../text/sentences { is_closed, is_finished }

pub data Insertion { at: Size, before: Text, words: Text, after: Text }

pub fn Insertion.text(self) -> Text { "{@before}{@words}{@after}" }

pub fn Insertion.applied_to(self, letter: Str) -> Text { "{letter[..@at]}{@text()}{letter[@at..]}" }

// The quote goes at the cursor, or after the sentence that the cursor is in.
pub fn fit(letter: Str, cursor: Size, quote: Str) -> Insertion {
  // Its wrapped lines are joined, and nothing is added but spacing and a full stop.
  claim result.words == quote.replace("\n", " ")
  claim result.before is "" | " " | "\n" | "\n\n"
  claim result.after is "" | " " | "\n\n" | "." | ". " | ".\n\n"

  around = sentences.sentences(letter, :prose).first_where(span => span.start < cursor <= span.end)
  at = around?.end else cursor
  words = quote.replace("\n", " ")
  stop = if is_finished(words) { "" } else { "." }
  Insertion {
    at,
    before: gap_before(letter[..at]),
    words,
    after: stop + gap_after(words + stop, letter[at..]),
  }
}

fn gap_before(earlier: Str) -> Str {
  if earlier.is_empty() or earlier.ends_with("\n\n") { return "" }
  if not is_closed(earlier.trim_end()) {
    return if earlier.ends_with("\n") { "\n" } else { "\n\n" }
  }

  if earlier.ends_with(" ") or earlier.ends_with("\n") { "" } else { " " }
}

fn gap_after(quote: Str, later: Str) -> Str {
  if later.is_empty() or later.starts_with("\n") { return "" }
  if not is_closed(quote) { return "\n\n" }
  if later.starts_with(" ") { "" } else { " " }
}
