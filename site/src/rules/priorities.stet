// Finds the parts of a posting's sentence that ask for something, and how firmly each asks.
import ../text/tokens { Token, find_phrase, has_phrase, text_at }
import ../text/word_lists { phrase_list, word_set }
import ./headings { Section }
import ./needs { Priority }
import ./phrases { is_conjunction }
import ./prose

pub data Wish { words: [Token], priority: Priority }

const preferred_cues = phrase_list("""
  preferred, preferably, ideally, a plus, big plus, huge plus, strong plus, a bonus, bonus points,
  bonus if, nice to have, nice-to-have, desirable, desired, an advantage, an asset, advantageous,
  helpful, beneficial, optional, we prefer, would be great, would be nice
  """)
const required_cues = phrase_list("required, is essential, are essential, mandatory, a must")

const demands =
  phrase_list("must, requires, we require, you need, you will need, degree, diploma, years")

const waivers = phrase_list(
  "not required, not need, not necessary, not needed, not essential, no need, not expect, not require"
)

const contrasts = word_set("although but though while – —")

// No letter could show evidence for these.
const formalities = phrase_list("""
  authorized to work, authorised to work, eligible to work, right to work, work authorization,
  visa sponsorship, background check
  """)

const fine_print = phrase_list(
  "equal opportunity, salary range, pay range, benefits include, perks include, you will receive"
)

pub fn wishes(sentence: [Token], section: Section) -> List<Wish> {
  var found = List<Wish>()
  if section.asks_nothing() or has_phrase(sentence, fine_print) { return found }
  for clause in clauses(sentence) { found.append(wishes_in(clause, section)) }
  if not has_phrase(sentence, formalities) { return found }

  var kept = List<Wish>()
  for wish in found {
    for words in around_formalities(wish.words) {
      kept.push(Wish { words, priority: wish.priority })
    }
  }

  kept
}

fn wishes_in(clause: [Token], section: Section) -> List<Wish> {
  start = prose.wish_start(clause) else clause.size
  var found = List<Wish>(), end = 0
  for part in parts(clause) {
    end += part.size
    if has_phrase(part, preferred_cues) {
      found.push(Wish { words: part, priority: :preferred })
    } else if is_waived(part) {
      continue
    } else if has_phrase(part, required_cues) {
      found.push(Wish { words: part, priority: :required })
    } else if section is :wants(priority) and text_at(part, 0) is not ("we" | "our") {
      found.push(Wish { words: part, priority })
    } else if start < end {
      found.push(Wish { words: part.last_items(end - start), priority: :required })
    }
  }

  found
}

fn is_waived(part: [Token]) -> Bool {
  start = part.find_where(word => not is_joiner(word)) else return false
  (part[start].text == "no" and text_at(part, start + 1) is not ("fewer" | "less"))
    or (part is [.., verb, last] and verb.text is "are" | "is" and last.text == "not")
    or has_phrase(part, waivers)
}

fn is_joiner(word: Token) -> Bool {
  word.kind == :mark or word.text is "and" | "with" or contrasts.has(word.text)
}

// The license in "a license and a background check" is still asked for.
fn around_formalities(words: [Token]) -> List<[Token]> {
  var pieces = List<[Token]>(), rest = words
  while find_phrase(rest, formalities) is some(at) {
    pieces.push(rest[..rest[..at].find_last_where(word => word.text == "and") else 0])
    rest = rest[at..]
    rest = rest[rest.find_where(word => word.text == "and") else rest.size..]
  }

  pieces.push(rest)
  pieces.filter(piece => prose.names_a_credential(piece))
}

// A semicolon ends a clause, unless it's in a list such as "SQL; R; and Go".
fn clauses(sentence: [Token]) -> List<[Token]> {
  var found = List<[Token]>(), start = 0
  for at in 1..sentence.size {
    if sentence[at].text != ";" { continue }
    if text_at(sentence, at + 1) is "and" | "or" | "and/or" { return [sentence] }
    found.push(sentence[start..at])
    start = at
  }

  found.push(sentence[start..])
  found
}

// One sentence can hold two priorities, as "SQL (Postgres preferred)" does.
fn parts(sentence: [Token]) -> List<[Token]> {
  var found = List<[Token]>(), start = 0
  for at in 1..sentence.size {
    (before, rest) = (sentence[start..at], sentence[at..])
    if starts_part(before, rest) or (start > 0 and ends_preference(before, rest)) {
      found.push(sentence[start..at])
      start = at
    }
  }

  found.push(sentence[start..])
  found
}

fn starts_part(before: [Token], rest: [Token]) -> Bool {
  if opens_with_preference(before) { return before.last()?.text == ")" }
  match rest[0].text {
    ";" | "preferably" | "ideally" => true
    "(" => opens_with_preference(rest)
    "and" => ends_with_cue(before) and has_own_priority(rest)
    "," => (ends_with_cue(before) or ends_demand(before, rest)) and has_own_priority(rest)
    else => contrasts.has(rest[0].text) and phrases.names_a_skill(before) and has_own_priority(rest)
  }
}

fn has_own_priority(words: [Token]) -> Bool {
  (has_cue(words) or is_waived(words)) and phrases.names_a_skill(words)
}

// The comma of "2 years of SQL, Go preferred" ends a demand. Those of "2 years of SQL, R, and Go
// preferred" are a list's.
fn ends_demand(before: [Token], rest: [Token]) -> Bool {
  list_goes_on =
    rest[1..].any(word => word.text == "," or (text_at(rest, 1) != "and" and is_conjunction(word)))
  is_list_open = before.find_last_where(word => word.text == ",") is some(comma)
    and not before[comma..].any(is_conjunction)
  not list_goes_on
    and not is_list_open
    and has_phrase(before, demands)
    and not has_phrase(before, preferred_cues)
}

// Whether the words start with a bracket such as "(Postgres preferred)".
fn opens_with_preference(words: [Token]) -> Bool {
  if text_at(words, 0) != "(" { return false }
  inside = words[..words.find_where(word => word.text == ")") else words.size]
  has_phrase(inside, preferred_cues) and phrases.names_a_skill(inside)
}

// In "a degree, ideally in law, and SQL", the SQL is as firmly asked for as the degree.
fn ends_preference(before: [Token], rest: [Token]) -> Bool {
  text_at(before, 0) is "ideally" | "preferably"
    and rest[0].text == ","
    and text_at(rest, 1) == "and"
    and not before.any(word => word.text == ",")
}

fn ends_with_cue(words: [Token]) -> Bool {
  has_cue(words.last_items(3)) and not phrases.names_a_skill(words.last_items(1))
}

fn has_cue(words: [Token]) -> Bool {
  has_phrase(words, preferred_cues) or has_phrase(words, required_cues)
}
