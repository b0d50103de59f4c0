// Gives a résumé's line the subject that it lacks, so that it goes into a letter as her own words.
import ../text/sentences
import ../text/spans { Span }
import ../text/tokens { text_at, tokenize }
import ./deeds { opening_verb, opens_with_her_deed }

pub fn reworded(line: Str) -> Text { parts_of(line).map(part => with_subject(part)).join("") }

// Whether any of the line would go in as something other than a sentence in the first person.
pub fn needs_reading_over(line: Str) -> Bool {
  own = reworded(line)
  sentences.sentences_in(own, Span { start: 0, end: own.size })
    .any(span => not is_in_first_person(span.text_in(own)))
}

fn is_in_first_person(sentence: Str) -> Bool {
  words = tokenize(sentence)

  // An abbreviation can hide the start of another sentence, as in "at Acme Inc. Moved 40 services".
  // An "I" there would part the two, and they'd no longer cover what the suggestion said.
  for at, word in words {
    follows_stop = sentences.is_finished(sentence[..word.span.start].trim_end())
    if follows_stop and word.is_capitalized and opening_verb(words[at..]) is not none {
      return false
    }
  }

  text_at(words, 0) is "i" | "my" | "we"
}

// Each sentence, with the spacing after it. One that starts in lower case stays with the one
// before, since that may have ended in an abbreviation, as in "3 govt. funded projects".
fn parts_of(line: Str) -> List<Text> {
  var parts = List<Text>(), start: Size = 0
  for span in sentences.sentences_in(line, Span { start: 0, end: line.size }) {
    if span.start > start and line[span.start] is not 'a'..='z' {
      parts.push(line[start..span.start])
      start = span.start
    }
  }

  parts.push(line[start..])
  parts
}

fn with_subject(sentence: Str) -> Text {
  if not opens_with_her_deed(sentence) { return sentence }
  size = sentence.bytes.find_where(c => not is_in_word(c)) else sentence.size
  "I {sentence[..size].lower_ascii()}{sentence[size..]}"
}

fn is_in_word(c: u8) -> Bool { c is 'a'..='z' | 'A'..='Z' | '-' }
