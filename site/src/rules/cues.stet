// Finds the words in a clause that signal a denial, such as "never" and "new territory".
import ../text/patterns { pattern_at }
import ../text/tokens { Token, phrase_at, text_at }
import ./clauses { Clause, is_statement }
import ./denial_words
import ./evidence { is_action }
import ./lexicon { Hit }

// An exception denies what follows it, and an admission its subject too. A negation may do either.
pub type CueKind = exception | admission | negation

pub data Cue { start: Int, end: Int, kind: CueKind }

pub fn cues_in(words: [Token], clause: Clause, hits: [Hit]) -> List<Cue> {
  var found = List<Cue>(), at = clause.start
  while at < clause.end {
    // "No problem" isn't harmless in "no problem solving experience".
    if phrase_at(words, at, denial_words.harmless) is some(size)
        and not hits.any(hit => hit.first == at + 1) {
      at += size
      continue
    }

    if cue_at(words, clause, at) is some(cue) and not is_false_alarm(cue, words, hits) {
      found.push(cue)
    }

    at += 1
  }

  found
}

fn is_false_alarm(cue: Cue, words: [Token], hits: [Hit]) -> Bool {
  // The "zero" of "zero trust" belongs to the skill.
  if hits.any(hit => hit.first == cue.start and hit.last >= cue.end) { return true }
  if is_another_one(cue, words) { return true }
  if denial_words.deductions.has(words[cue.start].text) {
    return not hits.any(hit => hit.first == cue.end)
  }

  near = words[cue.end..].first_items(2)
  may_boast =
    words[cue.start].text is "without" | "never" or text_at(words, cue.start - 1) == "with"
  may_boast
    and near.any(word => denial_words.mishaps.has(word.text))
    and not hits.any(hit => cue.end <= hit.first <= cue.end + near.size + 1)
}

// She isn't the beginner in "I taught a beginner", though "I found a gap in my skills" is hers.
fn is_another_one(cue: Cue, words: [Token]) -> Bool {
  before = text_at(words, cue.start - 1)
  words[cue.start].text is "a" | "an"
    and before is not ("" | "remained" | "stayed")
    and (denial_words.remedies.has(before) or is_action(words, cue.start - 1))
    and text_at(words, cue.end + 1) != "my"
}

fn cue_at(sentence: [Token], clause: Clause, start: Int) -> Cue? {
  is_afterthought = sentence[start].text == "either" and start == sentence.size - 1
  if is_afterthought { return Cue { start, end: start + 1, kind: :negation } }

  (words, at) = (sentence[clause.start..clause.end], start - clause.start)
  if phrase_at(words, at, denial_words.exceptions) is some(size) {
    return Cue { start, end: start + size, kind: :exception }
  }

  if (pattern_at(words, at, denial_words.admissions) else low_rating_at(words, at)) is some(size) {
    return Cue { start, end: start + size, kind: :admission }
  }

  size = pattern_at(words, at, denial_words.negations)
    else pattern_at(words, at, denial_words.hopes)
    else try ambition_at(words, at)
  Cue { start, end: start + size, kind: :negation }
}

fn ambition_at(clause: [Token], at: Int) -> Int? {
  size = try pattern_at(clause, at, denial_words.ambitions)
  object_size = try pattern_at(clause, at + size, denial_words.own_know_how)
  object = clause[at + size..].first_items(object_size + 1)
  if tokens.has_phrase(object, denial_words.products) { none } else { size }
}

// "My experience with Kafka is minimal" has her know-how as its subject. "I have experience with
// clusters whose downtime is minimal" doesn't.
fn low_rating_at(clause: [Token], at: Int) -> Int? {
  size = try pattern_at(clause, at, denial_words.low_ratings)
  subject = try clause[..at].find_last_where(word => is_know_how(word) or word.text == "use")
  start = clause[..subject].find_last_where(word => word.text == "my") else 0
  if is_statement(clause[start..subject]) { none } else { size }
}

pub fn is_know_how(word: Token) -> Bool {
  denial_words.know_how_words.has(word.text)
    or word.text is "education" | "qualifications" | "training"
}
