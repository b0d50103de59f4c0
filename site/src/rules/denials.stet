// Finds the words of a sentence that its writer disowns. Where English leaves that unclear, this
// errs toward denying, since she can reword a sentence but can't unsend a false claim.
import ../text/tokens { Token, phrase_at, text_at }
import ./denial_words
import ./evidence { is_action }
import ./lexicon { Hit }

data Clause { start: Int, end: Int }

// For each of a sentence's words, whether it's denied.
pub fn denied_words(words: [Token], hits: [Hit]) -> List<Bool> {
  var denied = List.filled(words.size, false)
  all_clauses = clauses(words)
  for clause in all_clauses {
    for cue in cues_in(words, clause, hits) {
      denied[cue.start..clause.end].fill(true)
      if cue.is_exception { continue }
      if reaches_back(words, clause, cue) { denied[clause.start..cue.start].fill(true) }
      if has_skill(clause, hits) or not is_dangling(words[cue.end..clause.end]) { continue }
      if referent(all_clauses, clause, hits) is some(other) {
        denied[other.start..other.end].fill(true)
      }
    }
  }

  denied
}

fn clauses(words: [Token]) -> List<Clause> {
  var found = List<Clause>(), start = 0
  for end in 1..=words.size {
    if end == words.size or starts_clause(words, end) {
      found.push(Clause { start, end })
      start = end
    }
  }

  found
}

fn starts_clause(words: [Token], at: Int) -> Bool {
  (before, after) = (words[at - 1], text_at(words, at + 1))
  match words[at].text {
    ";" => true
    "but" => before.text is not ("all" | "anything" | "everything" | "nothing")
    "although" | "though" | "whereas" | "while" =>
      denial_words.subjects.has(after) or (before.kind == :mark and after != ",")
    else => denial_words.subjects.has(words[at].text)
      and (before.kind == :mark or before.text is "and" | "so" | "yet")
  }
}

data Cue { start: Int, end: Int, is_exception: Bool }

fn cues_in(words: [Token], clause: Clause, hits: [Hit]) -> List<Cue> {
  var cues = List<Cue>(), at = clause.start
  while at < clause.end {
    if phrase_at(words, at, denial_words.harmless) is some(size) {
      at += size
      continue
    }

    if cue_at(words, at) is some(cue) and not is_false_alarm(cue, words, hits) { cues.push(cue) }

    at += 1
  }

  cues
}

fn is_false_alarm(cue: Cue, words: [Token], hits: [Hit]) -> Bool {
  // The "zero" of "zero trust" belongs to the skill.
  if hits.any(hit => hit.first == cue.start and hit.last >= cue.end) { return true }
  near = words[cue.end..].first_items(2)
  may_boast =
    words[cue.start].text is "without" | "never" or text_at(words, cue.start - 1) == "with"
  may_boast
    and near.any(word => denial_words.mishaps.has(word.text))
    and not hits.any(hit => cue.end <= hit.first <= cue.end + near.size + 1)
}

fn cue_at(words: [Token], start: Int) -> Cue? {
  is_wish = denial_words.wishing_words.has(words[start].text)
    and phrase_at(words, start + 1, denial_words.wishes) is not none
  is_afterthought = words[start].text == "either" and start == words.size - 1
  if is_wish or is_afterthought {
    return Cue { start, end: min(start + 3, words.size), is_exception: false }
  }

  exception = phrase_at(words, start, denial_words.exceptions)
  size = exception
    else phrase_at(words, start, denial_words.negations)
    else try phrase_at(words, start, denial_words.hopes)
  Cue { start, end: start + size, is_exception: exception is not none }
}

// "Kafka is not my strength" denies what came before. "I know Python, not Java" doesn't, and nor
// does "Moved to AWS with no downtime".
fn reaches_back(words: [Token], clause: Clause, cue: Cue) -> Bool {
  if is_dangling(words[cue.end..clause.end]) { return true }
  before = words[clause.start..cue.start]
  if before.last()?.text == "," { return false }
  if tokens.has_phrase(before, denial_words.relatives) { return true }
  verb = before.find_last_where(word => denial_words.be_verbs.has(word.text) or word.text == ":")
    else return not is_statement(before)
  text_at(before, verb - 1) is not ("i" | "that" | "there" | "we" | "who")
}

// Whether the words already say something of her, as the "Kafka" of "Kafka never came up" doesn't.
fn is_statement(words: [Token]) -> Bool {
  for at, word in words {
    if word.text is "i" | "we" or is_action(words, at) { return true }
  }

  false
}

// Whether a denial's object is somewhere else, as in "but I have never used it".
fn is_dangling(after: [Token]) -> Bool {
  object =
    after[..after.find_where(word => word.kind == :mark or word.text == "and") else after.size]
  pronoun =
    object.find_where(word => denial_words.pronouns.has(word.text)) else return object.all(is_vague)

  // The one word that's allowed is the verb, as in "never had the chance to deploy it".
  object[..pronoun].count(word => not is_vague(word)) <= 1
}

fn is_vague(word: Token) -> Bool { denial_words.vague_words.has(word.text) }

// The clause that such a denial is about is the nearest earlier one with a skill, or else a later.
fn referent(all_clauses: [Clause], clause: Clause, hits: [Hit]) -> Clause? {
  with_skills = all_clauses.filter(other => has_skill(other, hits))
  with_skills.last_where(other => other.end <= clause.start) else try with_skills.first()
}

fn has_skill(clause: Clause, hits: [Hit]) -> Bool {
  hits.any(hit => clause.start <= hit.first < clause.end)
}
