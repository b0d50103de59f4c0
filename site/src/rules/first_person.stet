// Gives a résumé's line the subject that it lacks, so that it goes into a letter as her own words.
import ../text/sentences
import ../text/spans { Span }
import ./deeds { opens_with_her_deed }

pub fn reworded(line: Str) -> Text { parts_of(line).map(part => with_subject(part)).join("") }

// Each sentence, with the spacing after it. One that starts in lower case stays with the one
// before, since that may have ended in an abbreviation, as in "3 govt. funded projects".
fn parts_of(line: Str) -> List<Text> {
  var parts = List<Text>(), start: Size = 0
  for span in sentences.sentences_in(line, Span { start: 0, end: line.size }) {
    if span.start > start and line[span.start] is not 'a'..='z' {
      parts.push(line[start..span.start])
      start = span.start
    }
  }

  parts.push(line[start..])
  parts
}

fn with_subject(sentence: Str) -> Text {
  if not opens_with_her_deed(sentence) { return sentence }
  size = sentence.bytes.find_where(c => not is_in_word(c)) else sentence.size
  "I {sentence[..size].lower_ascii()}{sentence[size..]}"
}

fn is_in_word(c: u8) -> Bool { c is 'a'..='z' | 'A'..='Z' | '-' }
