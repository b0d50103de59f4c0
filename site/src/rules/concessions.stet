// Parts the two sides of "Although I know SQL, Kafka is new to me", where no "I" or "but" starts
// the second. A comma may be a list's, so in doubt they stay one clause, and the denial covers
// both.
import ../text/tokens { Token, phrase_at, text_at }
import ../text/word_lists { phrase_list, word_set }
import ./clauses { Clause, has_skill, is_statement }
import ./denial_words { helping_verbs }
import ./evidence { has_action, is_action }
import ./lexicon { Hit }

const pointing_back = word_set("either it its them these they those")
const list_words = word_set("& / and are nor or were")
const boasts = phrase_list("is my, of mine")

pub fn is_concession(word: Token) -> Bool {
  word.text is "although" | "though" | "whereas" | "while"
}

// Where a clause's second side starts. `denial` is where its first denial does, or else its end.
pub fn second_side(words: [Token], clause: Clause, denial: Int, hits: [Hit]) -> Int? {
  concession = try words[..denial].find_last_where(is_concession)
  start = max(clause.start, concession)
  openings = openings_in(words, start, denial)
  if openings.first_where(at => is_new_topic(words, Clause { ..clause, start: at }, hits))
      is some(at) {
    return at
  }

  if denial == clause.end { return none }
  subject = Clause { start: openings.last() else start, end: denial }
  if not openings.is_empty() and is_one_thing(words, subject, hits) { return subject.start }
  if concession < clause.start { return none }

  // As in "I know SQL even though Kafka is new to me".
  if not opens_contrast(words, concession) {
    is_second = is_complete(words[clause.start..concession]) and names_another(words, subject, hits)
    return if is_second { concession } else { none }
  }

  // The denial itself is conceded if the other side comes after it.
  if side_after(words, denial, clause.end) is some(at) {
    is_second = has_skill(Clause { start, end: at }, hits) and is_strength(words[at..clause.end])
    return if is_second { at } else { none }
  }

  // A list may have begun at any of the commas, so it's taken from the first that has no deed.
  first = try openings.first_where(at => not is_action(words, at))
  is_resumed = helping_verbs.has(words[subject.start].text)
  is_second = names_another(words, Clause { start: first, end: denial }, hits)
    and (is_resumed or names_another(words, subject, hits))
  if is_second { first } else { none }
}

// Where a second side could start, which is after any comma once the first is complete.
fn openings_in(words: [Token], start: Int, end: Int) -> List<Int> {
  var openings = List<Int>(), piece_start = start
  for at in start..end {
    if words[at].text != "," { continue }
    if not openings.is_empty() or is_complete(words[piece_start..at]) { openings.push(at + 1) }
    piece_start = at
  }

  openings
}

// What follows the last comma, unless it's only tacked on, as ", sadly" and ", but I learn" are.
fn side_after(words: [Token], start: Int, end: Int) -> Int? {
  at = start + 1 + try words[start..end].find_last_where(word => word.text == ",")
  if at + 1 >= words.size or words[at].text is "and" | "but" | "so" | "though" { none } else { at }
}

// As in "when it comes to Kafka".
fn is_new_topic(words: [Token], rest: Clause, hits: [Hit]) -> Bool {
  phrase_at(words, rest.start, denial_words.topics) is not none and has_skill(rest, hits)
}

// Whether the words could stand alone, as "Although SQL," couldn't.
fn is_complete(words: [Token]) -> Bool {
  words.any(word => helping_verbs.has(word.text) or word.text is "me" | "you")
    or is_statement(words)
}

fn opens_contrast(words: [Token], concession: Int) -> Bool {
  before = words[..concession]
  before.last_where(word => word.text != "even")?.text
      is some(";" | ":" | "and" | "but" | "so" | "that")
    or not is_complete(before)
}

// As in "Kafka is", which can't be the end of a list.
fn is_one_thing(words: [Token], subject: Clause, hits: [Hit]) -> Bool {
  if not names_another(words, subject, hits) { return false }
  said = words[subject.start..].first_items(subject.end - subject.start + 1)
  is_name(words, subject.start, hits)
    and said.any(word => word.text is "has" | "is" | "never" | "remains" | "was")
    and not said.any(word => list_words.has(word.text))
}

// Whether what's denied has a name of its own, and doesn't take in the first side's skill, as
// "never used it" and "using SQL and have no training" may.
fn names_another(words: [Token], subject: Clause, hits: [Hit]) -> Bool {
  denial = words[subject.end..]
  size = denial.find_where(word => word.kind == :mark or word.text == "and") else denial.size
  if words[subject.start..subject.end + size].any(word => pointing_back.has(word.text)) {
    return false
  }

  var has_name = false
  for at in subject.start..subject.end {
    next = words[at + 1].text
    ends_list = at + 1 == subject.end or helping_verbs.has(next) or next is "all" | "both"
    if words[at].text == "and" and ends_list { return false }
    if is_name(words, at, hits) { has_name = true }
  }

  has_name
}

fn is_name(words: [Token], at: Int, hits: [Hit]) -> Bool {
  (words[at].is_capitalized and words[at].text != "i") or hits.any(hit => hit.first == at)
}

fn is_strength(words: [Token]) -> Bool {
  first = words.first() else return false
  first.text is not ("nor" | "or" | "which")
    and (has_action(words[1..]) or tokens.has_phrase(words, boasts))
}
