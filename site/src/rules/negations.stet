// Works out which words each of a sentence's cues is about.
import ../text/little_words { is_little_or_mark }
import ../text/patterns { is_qualifier }
import ../text/tokens { Token, text_at }
import ./clause_breaks { clauses_of }
import ./clauses { Clause, has_skill, is_statement }
import ./cues { Cue, cues_in, is_know_how }
import ./denial_words
import ./evidence { has_action }
import ./lexicon { Hit }

// The stretches of a sentence that its cues deny. `settled` is where any cues start whose object is
// already known, so that none is sought for them elsewhere.
pub fn negated_in(words: [Token], hits: [Hit], settled: [Int]) -> List<Clause> {
  all_clauses = clauses_of(words, hits)
  var negated = List<Clause>()
  for clause in all_clauses {
    for cue in cues_in(words, clause, hits) {
      negated.push(Clause { start: cue.start, end: reach(words, clause, cue) })
      if cue.kind == :exception or settled.has(cue.start) { continue }
      if earlier_part(words, clause, cue) is some(start) {
        negated.push(Clause { start, end: cue.start })
      }

      if has_skill(clause, hits) { continue }
      if referent(all_clauses, clause, hits) is some(other)
          and is_about(other, words, clause, cue) {
        negated.push(other)
      }
    }
  }

  negated
}

// A denial runs to the end of its clause, or to the "than" of "less familiar with Go than with R".
fn reach(words: [Token], clause: Clause, cue: Cue) -> Int {
  if not words[cue.start..cue.end].any(word => word.text is "less" | "newer") { return clause.end }
  cue.end
    + (words[cue.end..clause.end].find_where(word => word.text == "than") else return clause.end)
}

// Where a denial starts, if it takes in words of its own clause that come before the cue.
fn earlier_part(words: [Token], clause: Clause, cue: Cue) -> Int? {
  before = words[clause.start..cue.start]
  if cue.kind == :admission { return clause.start + subject_start(before) }
  is_denied =
    reaches_back(words, clause, cue) and not is_unaided(before, words[cue.start..clause.end])
  if is_denied { clause.start } else { none }
}

// In "I know SQL, and Kafka is new ground", the subject only starts at the comma.
fn subject_start(before: [Token]) -> Int {
  comma = before.find_where(word => word.text == ",") else return 0
  is_second = text_at(before, comma + 1) is "and" | "yet" and is_statement(before[..comma])
  if is_second and has_own_subject(before[comma..]) { comma } else { 0 }
}

// Whether a denial in a clause with no skill is about the skills of the other.
fn is_about(other: Clause, words: [Token], clause: Clause, cue: Cue) -> Bool {
  if cue.kind == :admission { return not has_own_subject(words[clause.start..cue.start]) }
  (said, denial) = (words[other.start..other.end], words[cue.start..clause.end])

  // After "Regarding Kafka", experience of any kind is experience with Kafka.
  (other.end == clause.start and is_topic(said) and denial.any(is_know_how))
    or (is_dangling(words[cue.end..clause.end]) and not is_unaided(said, denial))
}

// Whether a clause only names what the next is about.
fn is_topic(clause: [Token]) -> Bool {
  at = tokens.find_phrase(clause, denial_words.topics) else return false
  clause[..at].all(
    word => word.kind == :mark or word.text is "and" | "but" | "however" | "though" | "yet"
  ) and not clause.any(word => word.text is "i" | "we")
}

// "My retail experience" is a subject of its own, and "my experience" and "it" aren't.
fn has_own_subject(before: [Token]) -> Bool {
  start = before.find_last_where(word => word.text is "it" | "my") else 0
  for at in start..before.size {
    if not is_little_or_mark(before[at]) and not is_vague(before, at) { return true }
  }

  false
}

// Whether the denial only says what she did a thing without.
fn is_unaided(said: [Token], denial: [Token]) -> Bool {
  at = denial.find_where(word => denial_words.advantages.has(word.text)) else return false
  not denial[..at].any(is_know_how)
    and not denial.any(word => denial_words.pronouns.has(word.text) or word.text == "used")
    and is_deed(said)
}

fn is_deed(words: [Token]) -> Bool {
  has_action(words) and not words.any(word => word.text is "noticed" | "which" | "you" | "your")
}

// "Kafka is not my strength" denies what came before. "I know Python, not Java" doesn't, and nor
// does "Moved to AWS with no downtime".
fn reaches_back(words: [Token], clause: Clause, cue: Cue) -> Bool {
  if is_dangling(words[cue.end..clause.end]) { return true }
  before = words[clause.start..cue.start]
  if before.last()?.text == "," { return false }
  if tokens.has_phrase(before, denial_words.relatives) { return true }
  verb = before.find_last_where(word => denial_words.be_verbs.has(word.text) or word.text == ":")
    else return not is_statement(before)
  text_at(before, verb - 1) is not ("i" | "that" | "there" | "we" | "who")
}

// Whether a denial's object is somewhere else, as in "but I have never used it".
fn is_dangling(after: [Token]) -> Bool {
  var own_words = 0
  for at, word in after {
    if is_vague(after, at) { continue }
    if word.kind == :mark or word.text == "and" { break }

    // The one word that's allowed is the verb, as in "never had the chance to deploy it".
    if denial_words.pronouns.has(word.text) { return true }
    own_words += 1
    if own_words > 1 { return false }
  }

  own_words == 0
}

fn is_vague(words: [Token], at: Int) -> Bool {
  word = words[at].text

  // In "training experience", it's a skill of its own.
  if word == "training" {
    return not denial_words.know_how_words.has(text_at(words, at + 1))
  }

  denial_words.vague_words.has(word)
    or denial_words.know_how_words.has(word)
    or is_qualifier(words, at)
}

// The clause that such a denial is about is the nearest earlier one with a skill, or else a later.
fn referent(all_clauses: [Clause], clause: Clause, hits: [Hit]) -> Clause? {
  with_skills = all_clauses.filter(other => has_skill(other, hits))
  with_skills.last_where(other => other.end <= clause.start) else try with_skills.first()
}
