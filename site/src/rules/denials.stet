// Finds the words of a sentence that its writer disowns. Where English leaves that unclear, this
// errs toward denying, since she can reword a sentence but can't unsend a false claim.
import ../text/tokens { Token, phrase_at, text_at }
import ../text/word_lists { phrase_list, word_set }
import ./lexicon { Hit }

const negations = phrase_list("""
  not, no, never, none, neither, nor, nothing, without, zero, lack, lacks, lacked, lacking, am missing,
  barely, hardly, scarcely, rarely, seldom, unfamiliar, inexperienced, inexperience, unable, unqualified,
  untrained, unskilled, unacquainted, clueless, ignorant, yet to, new to, new at, new for me, foreign to,
  unknown to, beyond me, outside my, outside of my, little experience, limited experience,
  minimal experience, little knowledge, limited knowledge, little exposure, limited exposure, know little,
  very little, is limited, 0 years, bad at, poor at, terrible at, weak, weakness, weakest, a gap, my gap,
  only gap, i struggle, i avoid, have avoided, failed to, forgotten, a beginner, a novice
  """)

// To hope for a skill is to say that she hasn't got it.
const hopes = phrase_list("""
  to learn, will learn, can learn, would learn, could learn, quickly learn, am learning, still learning,
  currently learning, to learning, in learning, on learning, about learning, started learning, pick up,
  to gain, to try, to explore, up to speed, wish i
  """)

// These deny what follows them, and never what comes before.
const exceptions = phrase_list("""
  except, instead of, rather than, other than, apart from, aside from, everything but, anything but,
  all but
  """)

const harmless = phrase_list("""
  not only, not just, not merely, not least, not to mention, no stranger, no doubt, no fewer, no less,
  no more than, no matter, no problem, no trouble, can not wait, not hesitate, not afraid, second to none,
  without a doubt, without fail, nothing but, to zero, from zero, not new to
  """)

const subjects = word_set("i my we")
const be_verbs = word_set("are has is remains was were")
const relatives = phrase_list("which i, something i, where i")
const pronouns = word_set("either it latter them these those")

// A denial that's followed only by these has no object of its own, as in "I have no experience".
const vague_words = word_set("""
  a actually all an any area at background been before chance directly done ever expert expertise
  experience exposure familiar far had hands-on have in job knowledge know learned me much myself of on
  one opportunity practical prior production professional professionally quickly real really so something
  soon that the there this though to tool tools touched tried use used with work worked yet
  """)

data Clause { start: Int, end: Int }

// For each of a sentence's words, whether it's denied.
pub fn denied_words(words: [Token], hits: [Hit]) -> List<Bool> {
  var denied = List.filled(words.size, false)
  all_clauses = clauses(words)
  for clause in all_clauses {
    for cue in cues_in(words, clause, hits) {
      denied[cue.start..clause.end].fill(true)
      if cue.is_exception { continue }
      if reaches_back(words, clause, cue) { denied[clause.start..cue.start].fill(true) }
      if has_skill(clause, hits) or not is_dangling(words[cue.end..clause.end]) { continue }
      if referent(all_clauses, clause, hits) is some(other) {
        denied[other.start..other.end].fill(true)
      }
    }
  }

  denied
}

fn clauses(words: [Token]) -> List<Clause> {
  var found = List<Clause>(), start = 0
  for end in 1..=words.size {
    if end == words.size or starts_clause(words, end) {
      found.push(Clause { start, end })
      start = end
    }
  }

  found
}

fn starts_clause(words: [Token], at: Int) -> Bool {
  (before, after) = (words[at - 1], text_at(words, at + 1))
  match words[at].text {
    ";" => true
    "but" => before.text is not ("all" | "anything" | "everything" | "nothing")
    "although" | "though" | "whereas" | "while" =>
      subjects.has(after) or (before.kind == :mark and after != ",")
    else =>
      subjects.has(words[at].text) and (before.kind == :mark or before.text is "and" | "so" | "yet")
  }
}

data Cue { start: Int, end: Int, is_exception: Bool }

fn cues_in(words: [Token], clause: Clause, hits: [Hit]) -> List<Cue> {
  var cues = List<Cue>(), at = clause.start
  while at < clause.end {
    if phrase_at(words, at, harmless) is some(size) {
      at += size
      continue
    }

    // The "zero" of "zero trust" belongs to the skill.
    if cue_at(words, at) is some(cue)
        and not hits.any(hit => hit.first == at and hit.last >= cue.end) {
      cues.push(cue)
    }

    at += 1
  }

  cues
}

fn cue_at(words: [Token], start: Int) -> Cue? {
  exception = phrase_at(words, start, exceptions)
  size = exception else phrase_at(words, start, negations) else try phrase_at(words, start, hopes)
  Cue { start, end: start + size, is_exception: exception is not none }
}

// "Kafka is not my strength" denies what came before. "I know Python, not Java" doesn't, and nor
// does "Moved to AWS with no downtime".
fn reaches_back(words: [Token], clause: Clause, cue: Cue) -> Bool {
  if is_dangling(words[cue.end..clause.end]) { return true }
  before = words[clause.start..cue.start]
  if before.last()?.text == "," { return false }
  if tokens.has_phrase(before, relatives) { return true }
  verb =
    before.find_last_where(word => be_verbs.has(word.text) or word.text == ":") else return false
  text_at(before, verb - 1) is not ("i" | "that" | "there" | "we" | "who")
}

// Whether a denial's object is somewhere else, as in "but I have never used it".
fn is_dangling(after: [Token]) -> Bool {
  object =
    after[..after.find_where(word => word.kind == :mark or word.text == "and") else after.size]
  object.all(word => vague_words.has(word.text)) or object.any(word => pronouns.has(word.text))
}

// The clause that such a denial is about is the nearest earlier one with a skill, or else a later.
fn referent(all_clauses: [Clause], clause: Clause, hits: [Hit]) -> Clause? {
  with_skills = all_clauses.filter(other => has_skill(other, hits))
  with_skills.last_where(other => other.end <= clause.start) else try with_skills.first()
}

fn has_skill(clause: Clause, hits: [Hit]) -> Bool {
  hits.any(hit => clause.start <= hit.first < clause.end)
}
