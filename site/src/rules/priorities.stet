// Finds the parts of a posting's sentence that ask for something, and how firmly each asks.
import ../text/tokens { Token, find_phrase, has_phrase, text_at }
import ../text/word_lists { phrase_list }
import ./headings { Section }
import ./needs { Priority }
import ./phrases

pub data Wish { words: [Token], priority: Priority }

const preferred_cues = phrase_list("""
  preferred, preferably, ideally, a plus, big plus, huge plus, strong plus, a bonus, bonus points,
  bonus if, nice to have, nice-to-have, desirable, desired, an advantage, an asset, advantageous,
  helpful, beneficial, optional, we prefer, would be great, would be nice
  """)
const required_cues = phrase_list("required, is essential, are essential, mandatory, a must")

const waivers = phrase_list(
  "not required, not need, not necessary, not needed, not essential, no need, not expect, not require"
)

// No letter could show evidence for these.
const fine_print = phrase_list("""
  authorized to work, authorised to work, eligible to work, right to work, work authorization,
  visa sponsorship, background check, equal opportunity, salary range, pay range, benefits include,
  perks include, you will receive
  """)

// In prose, what's asked for comes after one of these.
const lead_ins = phrase_list("""
  must, you have, you will need, you should, you bring, requires, we require, experience in,
  experience with, years of, proficient, proficiency, knowledge of, familiarity, skilled in,
  fluent in
  """)
const searches = phrase_list("looking for, seeking, we need, we want, we expect, we would like")

pub fn wishes(sentence: [Token], section: Section) -> List<Wish> {
  var found = List<Wish>()
  if section.asks_nothing() or has_phrase(sentence, fine_print) { return found }
  for part in parts(sentence) {
    if has_phrase(part, preferred_cues) {
      found.push(Wish { words: part, priority: :preferred })
    } else if is_waived(part) {
      continue
    } else if has_phrase(part, required_cues) {
      found.push(Wish { words: part, priority: :required })
    } else if section is :wants(priority) and text_at(part, 0) is not ("we" | "our") {
      found.push(Wish { words: part, priority })
    } else if wish_start(part) is some(start) {
      found.push(Wish { words: part[start..], priority: :required })
    }
  }

  found
}

fn is_waived(part: [Token]) -> Bool { text_at(part, 0) == "no" or has_phrase(part, waivers) }

fn wish_start(prose: [Token]) -> Int? {
  search = find_phrase(prose, searches) else return find_phrase(prose, lead_ins)

  // This passes over the job's title, as in "looking for an analyst who knows SQL".
  search + (prose[search..].find_where(word => word.text is "who" | "with") else 2)
}

// One sentence can hold two priorities, as "SQL (Postgres preferred)" does.
fn parts(sentence: [Token]) -> List<[Token]> {
  var found = List<[Token]>(), start = 0
  for at in 1..sentence.size {
    if starts_part(sentence[start..at], sentence[at..]) {
      found.push(sentence[start..at])
      start = at
    }
  }

  found.push(sentence[start..])
  found
}

fn starts_part(before: [Token], rest: [Token]) -> Bool {
  if text_at(before, 0) == "(" { return before.last()?.text == ")" }
  match rest[0].text {
    ";" | "preferably" | "ideally" => true
    "(" => {
      inside = rest[..rest.find_where(word => word.text == ")") else rest.size]
      has_phrase(inside, preferred_cues) and phrases.names_a_skill(inside)
    }
    "," | "and" | "but" | "while" | "though" => ends_with_cue(before) and has_cue(rest)
    else => false
  }
}

fn ends_with_cue(words: [Token]) -> Bool {
  has_cue(words.last_items(3)) and not phrases.names_a_skill(words.last_items(1))
}

fn has_cue(words: [Token]) -> Bool {
  has_phrase(words, preferred_cues) or has_phrase(words, required_cues)
}
