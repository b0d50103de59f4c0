// Finds the degrees, licenses and exams that a sentence says she has fallen short of. What it says
// last of each one stands, so "I started my degree in 2016 and graduated" lacks nothing.
import ../text/little_words { is_little_or_mark }
import ../text/patterns { is_qualifier, pattern_at }
import ../text/tokens { Token, phrase_at, text_at }
import ./denial_words { helping_verbs }
import ./evidence { is_action }
import ./qualification_words { exams, gains, kinds, lead_ins, titles }

// The words that name a qualification. In "nursing degree in pediatrics", "degree" is the head.
pub data Name { start: Int, head: Int, end: Int }

pub data Unfinished {
  names: List<Name>,
  // Where she says again that she fell short of one of those. So the "never finished it" of "I
  // started a degree but never finished it" has its object, and can't be about a skill.
  restatements: List<Int>,
}

// `cue` is where she says that she fell short of it.
data Lack { cue: Int, name: Name }

// On either side of the head.
const most_words_in_name = 4

pub fn unfinished_in(words: [Token]) -> Unfinished {
  lacks = lacks_in(words)
  restated = lacks.filter(
    again => lacks.any(lack => lack.cue < again.cue and overlaps(lack.name, again.name))
  )
  Unfinished { names: lacks.map(lack => lack.name), restatements: restated.map(lack => lack.cue) }
}

fn lacks_in(words: [Token]) -> List<Lack> {
  names = names_in(words)
  var lacks = List<Lack>(), gained = List<Name>(), at = 0
  while at < words.size and not names.is_empty() {
    is_negated = text_at(words, at - 1) is "never" | "not" | "without"
    if phrase_at(words, at, denial_words.harmless) is some(size) {
      at += size
    } else if is_negated {
      at += 1
    } else if shortfall_at(words, at, names, gained) is some((size, name)) {
      lacks.push(Lack { cue: at, name })
      at += size
    } else {
      if gain_at(words, at, names) is some(name) {
        lacks.retain(lack => not is_same(lack.name, name, words))
        gained.push(name)
      }

      at += 1
    }
  }

  lacks
}

// Whether the word at `at` is wedged into a phrase for falling short, which would be found without
// it. In "I paid for my CPA license, but I did not license graduate", the repeat looks like what
// "not" is about. If it were kept for that, "not graduate" would go unread, and the denial with it.
pub fn hides_shortfall(words: [Token], at: Int) -> Bool {
  before = words[..at].last_items(3)
  closed_up = before + words[at + 1..].first_items(3)
  for start in 0..before.size {
    size = pattern_at(closed_up, start, qualification_words.stops) else continue
    if start + size > before.size { return true }
  }

  false
}

fn names_in(words: [Token]) -> List<Name> {
  var names = List<Name>()
  for head in 0..words.size {
    if not is_head(words, head) or is_head(words, head + 1) { continue }
    if qualification_words.other_things.has(text_at(words, head + 1)) { continue }
    var start = head, end = head + 1
    while head - start < most_words_in_name and is_plain(words, start - 1) { start -= 1 }
    if text_at(words, end) is "in" | "of" and is_plain(words, end + 1) {
      end += 1
      while end - head <= most_words_in_name and is_plain(words, end) { end += 1 }
    }

    names.push(Name { start, head, end })
  }

  names
}

fn is_head(words: [Token], at: Int) -> Bool {
  word = text_at(words, at)
  exams.has(word)
    or kinds.has(word)
    or titles.has(word)
    or (word is "associate" | "master"
      and (words[at].is_possessive or text_at(words, at + 1) == "of"))
}

fn is_plain(words: [Token], at: Int) -> Bool {
  word = words.get(at) else return false
  not is_little_or_mark(word)
    and word.text.to_int() is none
    and not qualification_words.breaks.has(word.text)
    and not gains.has(word.text)
    and not is_action(words, at)
}

// How many words it takes to say that she fell short, and of what.
fn shortfall_at(words: [Token], at: Int, names: [Name], gained: [Name]) -> (Int, Name)? {
  if pattern_at(words, at, qualification_words.states) is some(size)
      and nearest(names, at) is some(name)
      and is_subject(name, words, at) {
    return (size, name)
  }

  if pattern_at(words, at, qualification_words.stops) is some(size) {
    if named_from(words, at + size, names) is some(name) { return (size, name) }
    name = try meant_by(words, at, size, names)
    is_hers = gained.any(other => overlaps(other, name)) and not is_subject(name, words, at)
    return if is_hers { none } else { (size, name) }
  }

  is_sitting = qualification_words.sittings.has(words[at].text)
  size = pattern_at(words, at, qualification_words.steps)
    else if is_sitting { 1 } else { return none }
  name = try named_from(words, at + size, names)
  is_whole = words[at..at + size].any(word => word.text is "all" | "both" | "every")
  is_exam = words[name.start..name.end].any(word => exams.has(word.text))
  if is_whole or (is_sitting and size == 1 and not is_exam) { none } else { (size, name) }
}

fn gain_at(words: [Token], at: Int, names: [Name]) -> Name? {
  if not gains.has(words[at].text) { return none }
  object = at + if text_at(words, at + 1) is "from" | "with" { 2 } else { 1 }
  if words.get(object)?.kind != :number and named_from(words, object, names) is some(name) {
    return name
  }

  // As in "after I graduated", and in "graduated from a bootcamp".
  is_earlier = words[..at].last_items(3).any(word => word.text is "after" | "since" | "when")
    and text_at(words, at - 2) != "have"
  is_elsewhere = text_at(words, at + 1) == "from"
    and words.get(at + 2)?.is_capitalized == false
    and has_own_object(words, at + 2)
  if is_earlier or is_elsewhere { none } else { meant_by(words, at, 1, names) }
}

// The qualification that's named next, with any that's joined on, as in "the exam for my license".
fn named_from(words: [Token], from: Int, names: [Name]) -> Name? {
  var found: Name? = none, at = from
  for name in names.filter(later => later.head >= from) {
    start = max(name.start, at)
    is_next = words[at..start].all(
      word => lead_ins.has(word.text)
        or word.kind == :number
        or (found is not none and word.text is "and" | "or")
    )
    if not is_next { break }
    at = max(at, name.end)
    found = Name { start: found?.start else start, head: name.head, end: at }
  }

  found
}

// The qualification that a verb with no object is about, as in "but I did not graduate".
fn meant_by(words: [Token], at: Int, size: Int, names: [Name]) -> Name? {
  name = nearest(names, at) else names[0]
  takes_object = words[at + size - 1].text is not ("graduate" | "graduated" | "graduating" | "out")
  if takes_object and has_own_object(words, at + size) { return none }
  subject = subject_of(words, at) else return name
  is_hers = words[subject].kind == :mark
    or words[subject].text is "and" | "but" | "i"
    or words[at].text == "without"
  if is_hers or is_subject(name, words, at) { name } else { none }
}

fn nearest(names: [Name], at: Int) -> Name? { names.last_where(name => name.head < at) }

fn has_own_object(words: [Token], from: Int) -> Bool {
  at = from + if text_at(words, from) is "my" | "the" { 1 } else { 0 }
  word = words.get(at) else return false
  word.kind != :mark and not qualification_words.no_objects.has(word.text) and not is_adverb(word)
}

// The word before a verb, once those like "did" and "finally" are passed over.
fn subject_of(words: [Token], verb: Int) -> Int? {
  for at in reverse 0..verb {
    is_passed = helping_verbs.has(words[at].text) or is_adverb(words[at]) or is_qualifier(words, at)
    if not is_passed { return at }
  }

  none
}

fn is_adverb(word: Token) -> Bool {
  word.text.ends_with("ly") or word.text is "later" | "since" | "then"
}

// As in "my degree is unfinished", "my MBA program, which is" and "but it is".
fn is_subject(name: Name, words: [Token], verb: Int) -> Bool {
  subject = subject_of(words, verb) else return false
  words[subject].text == "it"
    or (subject >= name.head
      and words[min(name.end, subject + 1)..subject + 1].all(
        word => word.kind == :mark or word.text is "course" | "program" | "studies" | "which"
      ))
}

fn overlaps(one: Name, other: Name) -> Bool { one.start < other.end and other.start < one.end }

// Whether a later name could be the earlier one again, as "the degree" and "the exam" could.
fn is_same(earlier: Name, later: Name, words: [Token]) -> Bool {
  said = words[earlier.start..earlier.end].map(word => word.text)
  again =
    words[later.start..later.end].map(word => word.text).filter(word => not lead_ins.has(word))
  overlaps(earlier, later)
    or (again.all(word => exams.has(word)) and not said.has("degree"))
    or (again.any(word => said.has(word))
      and again.all(word => said.has(word) or kinds.has(word) or exams.has(word)))
}
