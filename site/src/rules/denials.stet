// Finds the words of a sentence that its writer disowns. Where English leaves that unclear, this
// errs toward denying, since she can reword a sentence but can't unsend a false claim.
import ../text/patterns { is_qualifier, pattern_at }
import ../text/stops
import ../text/tokens { Token, phrase_at, text_at }
import ./concessions
import ./denial_words
import ./evidence { has_action, is_action }
import ./lexicon { Hit }
import ./posting_words
import ./qualifications

pub data Clause { start: Int, end: Int }

// For each of a sentence's words, whether it's denied.
pub fn denied_words(words: [Token], hits: [Hit]) -> List<Bool> {
  var denied = List.filled(words.size, false)
  lacks = qualifications.lacks_in(words)
  for lack in lacks { denied[lack.name.start..lack.name.end].fill(true) }

  hidden_starts = hits.filter_map(hit => start_after_initials(words, hit))
  all_clauses = clauses(words)
    .flat_map(clause => parted_at(hidden_starts, clause, words, hits))
    .flat_map(clause => sides_of(clause, words, hits))
  for clause in all_clauses {
    for cue in cues_in(words, clause, hits) {
      denied[cue.start..reach(words, clause, cue)].fill(true)
      if cue.kind == :exception or qualifications.is_said_again(lacks, cue.start) { continue }
      if earlier_part(words, clause, cue) is some(start) { denied[start..cue.start].fill(true) }
      if has_skill(clause, hits) { continue }
      if referent(all_clauses, clause, hits) is some(other)
          and is_about(other, words, clause, cue) {
        denied[other.start..other.end].fill(true)
      }
    }
  }

  denied
}

fn clauses(words: [Token]) -> List<Clause> {
  var found = List<Clause>(), start = 0
  for end in 1..=words.size {
    if end == words.size or starts_clause(words, end) {
      found.push(Clause { start, end })
      start = end
    }
  }

  found
}

// Initials can hide a sentence's end, as in "I used SQL in L.A. Kafka never came up".
fn parted_at(starts: [Int], clause: Clause, words: [Token], hits: [Hit]) -> List<Clause> {
  at = starts.first_where(start => clause.start < start < clause.end) else return [clause]
  first = Clause { ..clause, end: at }
  is_whole = is_statement(words[first.start..at]) and cues_in(words, first, hits).is_empty()
  if is_whole { [first, Clause { ..clause, start: at }] } else { [clause] }
}

// Where a skill's name starts, with a word or two like "Apache", if that's just after initials.
fn start_after_initials(words: [Token], hit: Hit) -> Int? {
  for at in reverse max(1, hit.first - 2)..hit.first + 1 {
    if not words[at].is_capitalized or words[at].is_possessive { return none }
    if stops.may_start_after_initials(words[at], words[at - 1]) { return at }
  }

  none
}

fn sides_of(clause: Clause, words: [Token], hits: [Hit]) -> List<Clause> {
  if not words[..clause.end].any(concessions.is_concession) { return [clause] }
  denial = cues_in(words, clause, hits).first()?.start else clause.end
  at = concessions.second_side(words, clause, denial, hits) else return [clause]
  [Clause { ..clause, end: at }, Clause { ..clause, start: at }]
}

fn starts_clause(words: [Token], at: Int) -> Bool {
  (before, after) = (words[at - 1], text_at(words, at + 1))
  match words[at].text {
    ";" => phrase_at(words, at + 1, denial_words.instances) is none
    // "Kafka and I are" has one subject.
    "i" if after == "are" => false
    "but" => before.text is not ("all" | "anything" | "everything" | "nothing")
    "although" | "though" | "whereas" | "while" =>
      denial_words.subjects.has(after) or (before.kind == :mark and after != ",")
    else => (before.kind == :mark or before.text is "and" | "so" | "yet")
      and (denial_words.subjects.has(words[at].text)
        or (before.kind != :mark and phrase_at(words, at, denial_words.topics) is not none))
  }
}

// An exception denies what follows it, and an admission its subject too. A negation may do either.
type CueKind = exception | admission | negation

data Cue { start: Int, end: Int, kind: CueKind }

fn cues_in(words: [Token], clause: Clause, hits: [Hit]) -> List<Cue> {
  var cues = List<Cue>(), at = clause.start
  while at < clause.end {
    // "No problem" isn't harmless in "no problem solving experience".
    if phrase_at(words, at, denial_words.harmless) is some(size)
        and not hits.any(hit => hit.first == at + 1) {
      at += size
      continue
    }

    if cue_at(words, clause, at) is some(cue) and not is_false_alarm(cue, words, hits) {
      cues.push(cue)
    }

    at += 1
  }

  cues
}

fn is_false_alarm(cue: Cue, words: [Token], hits: [Hit]) -> Bool {
  // The "zero" of "zero trust" belongs to the skill.
  if hits.any(hit => hit.first == cue.start and hit.last >= cue.end) { return true }
  if is_another_one(cue, words) { return true }
  if denial_words.deductions.has(words[cue.start].text) {
    return not hits.any(hit => hit.first == cue.end)
  }

  near = words[cue.end..].first_items(2)
  may_boast =
    words[cue.start].text is "without" | "never" or text_at(words, cue.start - 1) == "with"
  may_boast
    and near.any(word => denial_words.mishaps.has(word.text))
    and not hits.any(hit => cue.end <= hit.first <= cue.end + near.size + 1)
}

// She isn't the beginner in "I taught a beginner", though "I found a gap in my skills" is hers.
fn is_another_one(cue: Cue, words: [Token]) -> Bool {
  before = text_at(words, cue.start - 1)
  words[cue.start].text is "a" | "an"
    and before is not ("" | "remained" | "stayed")
    and (denial_words.remedies.has(before) or is_action(words, cue.start - 1))
    and text_at(words, cue.end + 1) != "my"
}

fn cue_at(sentence: [Token], clause: Clause, start: Int) -> Cue? {
  is_afterthought = sentence[start].text == "either" and start == sentence.size - 1
  if is_afterthought { return Cue { start, end: start + 1, kind: :negation } }

  (words, at) = (sentence[clause.start..clause.end], start - clause.start)
  if phrase_at(words, at, denial_words.exceptions) is some(size) {
    return Cue { start, end: start + size, kind: :exception }
  }

  if (pattern_at(words, at, denial_words.admissions) else shortfall_at(words, at)) is some(size) {
    return Cue { start, end: start + size, kind: :admission }
  }

  size = pattern_at(words, at, denial_words.negations)
    else pattern_at(words, at, denial_words.hopes)
    else try ambition_at(words, at)
  Cue { start, end: start + size, kind: :negation }
}

fn ambition_at(clause: [Token], at: Int) -> Int? {
  size = try pattern_at(clause, at, denial_words.ambitions)
  object_size = try pattern_at(clause, at + size, denial_words.own_know_how)
  object = clause[at + size..].first_items(object_size + 1)
  if tokens.has_phrase(object, denial_words.products) { none } else { size }
}

// "My experience with Kafka is minimal" has her know-how as its subject. "I have experience with
// clusters whose downtime is minimal" doesn't.
fn shortfall_at(clause: [Token], at: Int) -> Int? {
  size = try pattern_at(clause, at, denial_words.shortfalls)
  subject = try clause[..at].find_last_where(word => is_know_how(word) or word.text == "use")
  start = clause[..subject].find_last_where(word => word.text == "my") else 0
  if is_statement(clause[start..subject]) { none } else { size }
}

// A denial runs to the end of its clause, or to the "than" of "less familiar with Go than with R".
fn reach(words: [Token], clause: Clause, cue: Cue) -> Int {
  if not words[cue.start..cue.end].any(word => word.text is "less" | "newer") { return clause.end }
  cue.end
    + (words[cue.end..clause.end].find_where(word => word.text == "than") else return clause.end)
}

// Where a denial starts, if it takes in words of its own clause that come before the cue.
fn earlier_part(words: [Token], clause: Clause, cue: Cue) -> Int? {
  before = words[clause.start..cue.start]
  if cue.kind == :admission { return clause.start + subject_start(before) }
  is_denied =
    reaches_back(words, clause, cue) and not is_unaided(before, words[cue.start..clause.end])
  if is_denied { clause.start } else { none }
}

// In "I know SQL, and Kafka is new ground", the subject only starts at the comma.
fn subject_start(before: [Token]) -> Int {
  comma = before.find_where(word => word.text == ",") else return 0
  is_second = text_at(before, comma + 1) is "and" | "yet" and is_statement(before[..comma])
  if is_second and has_own_subject(before[comma..]) { comma } else { 0 }
}

// Whether a denial in a clause with no skill is about the skills of the other.
fn is_about(other: Clause, words: [Token], clause: Clause, cue: Cue) -> Bool {
  if cue.kind == :admission { return not has_own_subject(words[clause.start..cue.start]) }
  (said, denial) = (words[other.start..other.end], words[cue.start..clause.end])

  // After "Regarding Kafka", experience of any kind is experience with Kafka.
  (other.end == clause.start and is_topic(said) and denial.any(is_know_how))
    or (is_dangling(words[cue.end..clause.end]) and not is_unaided(said, denial))
}

// Whether a clause only names what the next is about.
fn is_topic(clause: [Token]) -> Bool {
  at = tokens.find_phrase(clause, denial_words.topics) else return false
  clause[..at].all(
    word => word.kind == :mark or word.text is "and" | "but" | "however" | "though" | "yet"
  ) and not clause.any(word => word.text is "i" | "we")
}

fn is_know_how(word: Token) -> Bool {
  denial_words.know_how_words.has(word.text)
    or word.text is "education" | "qualifications" | "training"
}

// "My retail experience" is a subject of its own, and "my experience" and "it" aren't.
fn has_own_subject(before: [Token]) -> Bool {
  start = before.find_last_where(word => word.text is "it" | "my") else 0
  for at in start..before.size {
    is_little = before[at].kind == :mark or posting_words.little.has(before[at].text)
    if not is_little and not is_vague(before, at) { return true }
  }

  false
}

// Whether the denial only says what she did a thing without.
fn is_unaided(said: [Token], denial: [Token]) -> Bool {
  at = denial.find_where(word => denial_words.advantages.has(word.text)) else return false
  not denial[..at].any(is_know_how)
    and not denial.any(word => denial_words.pronouns.has(word.text) or word.text == "used")
    and is_deed(said)
}

fn is_deed(words: [Token]) -> Bool {
  has_action(words) and not words.any(word => word.text is "noticed" | "which" | "you" | "your")
}

// "Kafka is not my strength" denies what came before. "I know Python, not Java" doesn't, and nor
// does "Moved to AWS with no downtime".
fn reaches_back(words: [Token], clause: Clause, cue: Cue) -> Bool {
  if is_dangling(words[cue.end..clause.end]) { return true }
  before = words[clause.start..cue.start]
  if before.last()?.text == "," { return false }
  if tokens.has_phrase(before, denial_words.relatives) { return true }
  verb = before.find_last_where(word => denial_words.be_verbs.has(word.text) or word.text == ":")
    else return not is_statement(before)
  text_at(before, verb - 1) is not ("i" | "that" | "there" | "we" | "who")
}

// Whether the words already say something of her, as the "Kafka" of "Kafka never came up" doesn't.
pub fn is_statement(words: [Token]) -> Bool {
  words.any(word => word.text is "i" | "we") or has_action(words)
}

// Whether a denial's object is somewhere else, as in "but I have never used it".
fn is_dangling(after: [Token]) -> Bool {
  var own_words = 0
  for at, word in after {
    if is_vague(after, at) { continue }
    if word.kind == :mark or word.text == "and" { break }

    // The one word that's allowed is the verb, as in "never had the chance to deploy it".
    if denial_words.pronouns.has(word.text) { return true }
    own_words += 1
    if own_words > 1 { return false }
  }

  own_words == 0
}

fn is_vague(words: [Token], at: Int) -> Bool {
  word = words[at].text

  // In "training experience", it's a skill of its own.
  if word == "training" {
    return not denial_words.know_how_words.has(text_at(words, at + 1))
  }

  denial_words.vague_words.has(word)
    or denial_words.know_how_words.has(word)
    or is_qualifier(words, at)
}

// The clause that such a denial is about is the nearest earlier one with a skill, or else a later.
fn referent(all_clauses: [Clause], clause: Clause, hits: [Hit]) -> Clause? {
  with_skills = all_clauses.filter(other => has_skill(other, hits))
  with_skills.last_where(other => other.end <= clause.start) else try with_skills.first()
}

pub fn has_skill(clause: Clause, hits: [Hit]) -> Bool {
  hits.any(hit => clause.start <= hit.first < clause.end)
}
