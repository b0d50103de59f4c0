// Gives a résumé's line the subject that it lacks, so that it goes into a letter as her own words.
import ../text/sentences
import ../text/spans { Span }
import ../text/stops
import ../text/tokens { text_at, tokenize }
import ./coverage { Finding, Standing, standing_of }
import ./deeds { opening_verb, opens_with_her_deed }
import ./lexicon { Lexicon }
import ./reading { said_in }

// Whether `own` is the sentence, or else that after an "I" and with its first word in lower case.
spec fn is_word_for_word(own: Str, sentence: Str) -> Bool {
  own == sentence or any size in 0..=sentence.size {
    own.bytes == "I ".bytes + sentence.bytes[..size].lower_ascii() + sentence.bytes[size..]
      and not sentence.bytes[..size].has(' ')
  }
}

// Whether `own` earns as much for each skill, denies the same ones, and is evidence only for those
// that the sentence at least claimed.
spec fn is_as_good(own: Str, sentence: Str, lexicon: Lexicon) -> Bool {
  every id: Text {
    (was, now) =
      (standing_of(id, said_in(sentence, lexicon)), standing_of(id, said_in(own, lexicon)))
    now.level.credit >= was.level.credit
      and (now == :denied) == (was == :denied)
      and (now != :evidenced or was is :claimed | :evidenced)
  }
}

spec fn is_faithful(own: [Text], parts: [Text], lexicon: Lexicon) -> Bool {
  own.size == parts.size and every at, part in parts {
    is_word_for_word(own[at], part) and is_as_good(own[at], part, lexicon)
  }
}

pub fn reworded(line: Str, lexicon: Lexicon) -> Text {
  claim any parts: List<Text> {
    any own: List<Text> {
      parts.join("") == line and own.join("") == result and is_faithful(own, parts, lexicon)
    }
  }

  parts = parts_of(line)
  own = with_subjects(parts, lexicon)
  prove parts.join("") == line and is_faithful(own, parts, lexicon)
  own.join("")
}

// Whether a line that has been reworded still has a sentence that isn't in the first person.
pub fn needs_reading_over(own: Str) -> Bool {
  not parts_of(own).all(part => is_in_first_person(part))
}

fn is_in_first_person(sentence: Str) -> Bool {
  words = tokenize(sentence)

  // A hidden sentence gets no "I", since that would part the two, and they'd no longer cover what
  // the suggestion said.
  for at, word in words {
    if stops.may_start_sentence(word, sentence) and opening_verb(words[at..]) is not none {
      return false
    }
  }

  text_at(words, 0) is "i" | "my" | "we"
}

// Each sentence, with the spacing after it.
fn parts_of(line: Str) -> List<Text> {
  claim result.join("") == line

  var parts = List<Text>(), start: Size = 0
  for span in sentences.sentences_in(line, Span { start: 0, end: line.size }) {
    if span.start > start {
      parts.push(line[start..span.start])
      start = span.start
    }
  }

  parts.push(line[start..])
  parts
}

fn with_subjects(parts: [Text], lexicon: Lexicon) -> List<Text> {
  claim is_faithful(result, parts, lexicon)

  List.filled_by(parts.size, at => {
    // The full stop before it may be an abbreviation's, as in "3 fed. funded projects".
    may_run_on = at > 0 and parts[at].get(0) is some('a'..='z')
    if may_run_on { parts[at] } else { with_subject(parts[at], lexicon) }
  })
}

fn with_subject(sentence: Str, lexicon: Lexicon) -> Text {
  claim is_word_for_word(result, sentence)
  claim is_as_good(result, sentence, lexicon)

  // No "I" goes before what was found to be a title, a name or something that was done to her.
  claim result == sentence or opens_with_her_deed(sentence)

  if not opens_with_her_deed(sentence) { return sentence }
  size = sentence.bytes.find_where(c => not is_in_word(c)) else sentence.size
  own = "I {sentence[..size].lower_ascii()}{sentence[size..]}"

  // A line is offered for what it says in the résumé, and an "I" can change how the rest is read.
  if keeps_findings(said_in(sentence, lexicon), said_in(own, lexicon)) { own } else { sentence }
}

fn is_in_word(c: u8) -> Bool { c is 'a'..='z' | 'A'..='Z' | '-' }

fn keeps_findings(before: [Finding], after: [Finding]) -> Bool {
  (before + after).all(
    found => may_become(standing_of(found.skill_id, before), standing_of(found.skill_id, after))
  )
}

// Any "I" makes a claim of a skill that was only named. And without its capitals, the 3 of "Co-Led
// 3" is a result, and no longer a version.
fn may_become(was: Standing, now: Standing) -> Bool {
  now == was or (was, now) is (:named, :claimed) | (:claimed, :evidenced)
}
