// Finds where a sentence of prose starts to ask for something.
import ../text/patterns { pattern_at, pattern_list }
import ../text/tokens { Token, find_phrase, phrase_at, text_at }
import ../text/word_lists { phrase_list, word_set }
import ./categories { is_category }
import ./phrases

// What's asked for comes after one of these.
const demands =
  phrase_list("must, you have, you will need, you should, you bring, requires, we require")

const searches = phrase_list("""
  looking for, seeking, we seek, we ask for, we need, we want, we expect, we would like
  """)

// These are part of one thing that's asked for, which may be the last of a list.
const measures = phrase_list("""
  experience in, experience with, years of, proficient, proficiency, knowledge of, familiarity,
  skilled in, fluent in
  """)
const lead_ins = demands + measures

// Any more are the company's, since no posting asks for them.
const most_years_asked = 20

const her = "applicant/applicants/candidate/candidates/hire/you"

const having =
  "bring/brings/has/have/hold/holds/know/knows/need/needs/possess/possesses/speak/speaks"

const her_words = word_set(her.replace("/", " "))
const having_verbs = word_set(having.replace("/", " "))
const list_openers = word_set("{having}/include/who/with".replace("/", " "))

const she_has = pattern_list("""
  {her} {having}, {her} should/will/would {having}, job/position/role calls for,
  job/position/role demands/needs
  """)

const credentials = word_set("""
  ability bachelor background certificate certification certified degree diploma experience
  expertise familiarity knowledge licence license licensed master proficiency qualification skills
  understanding
  """)
const offers = word_set("access chance freedom opportunities opportunity")
const conjunctions = word_set("& along and or plus well")

pub fn wish_start(prose: [Token]) -> Int? {
  start = try cued_start(prose)

  // In "Python: 3 years of Django" and "Python (3 years of Django or Flask)", the cue is for Python
  // too.
  mark = prose[..start].first_items(4).find_where(word => word.text is ":" | "(") else return start
  is_apart = phrases.names_a_skill(prose[mark..start])
    or prose[..start].any(word => word.text == "we")
    or (prose[mark].text == "(" and not asks_in_brackets(prose[mark..], start - mark))
  if is_apart or is_category(prose[..mark]) { start } else { 0 }
}

// Whether the brackets that open the words hold the cue, and an "and" or an "or".
fn asks_in_brackets(words: [Token], cue: Int) -> Bool {
  inside = words[..phrases.closing_bracket(words, 0)]
  cue < inside.size and inside.any(phrases.is_conjunction)
}

fn cued_start(prose: [Token]) -> Int? {
  search = search_end(prose)
  cue = search else first_lead_in(prose) else return object_start(prose, false)
  if object_start(prose, true) is some(start) and start <= cue { return start }
  search else list_start(prose, cue)
}

fn first_lead_in(prose: [Token]) -> Int? {
  first = try find_phrase(prose, lead_ins)
  if not is_boast(prose, first) { return first }
  end = first + try prose[first..].find_where(word => word.text is "," | "and")
  end + try find_phrase(prose[end..], lead_ins)
}

// Whether the years at `at` are the company's, as in "We have over 8 years of".
fn is_boast(prose: [Token], at: Int) -> Bool {
  if prose[at].text != "years" { return false }
  years = text_at(prose, at - 1).trim_suffix("+").to_int() else return false
  opening = prose[..at - 1].filter(word => word.text is not ("more" | "over" | "than"))
  years > most_years_asked
    or (opening is [.., subject, verb] and subject.text == "we" and verb.text is "bring" | "have")
}

pub fn names_a_credential(words: [Token]) -> Bool { words.any(word => credentials.has(word.text)) }

fn has_conjunction(words: [Token]) -> Bool { words.any(word => conjunctions.has(word.text)) }

// Where what she's to have begins, as in "The ideal candidate will have".
fn object_start(prose: [Token], has_cue: Bool) -> Int? {
  for at in 0..prose.size {
    start = at + (pattern_at(prose, at, she_has) else continue)

    // "The chance to travel", "the tools you need to grow" and "you will have a desk" ask nothing.
    is_offer = text_at(prose, start) == "to"
      or prose[start..].first_items(3).any(word => offers.has(word.text))
    is_wanted = text_at(prose, at - 1) == "ideal" or names_a_credential(prose[start..])
    if is_offer { continue }
    if has_cue or (is_wanted and has_conjunction(prose[start..])) { return start }
  }

  none
}

fn search_end(prose: [Token]) -> Int? {
  search = try find_phrase(prose, searches)
  start = search + try phrase_at(prose, search, searches)

  // This passes over the job's title, as in "looking for an analyst who knows SQL".
  size = prose[start..].find_where(word => word.text is "who" | "with") else return start
  title = prose[start..start + size]
  is_list = names_a_credential(if has_conjunction(title) { title } else { title.last_items(1) })
  if is_list { start } else { start + size }
}

// If a lead-in is in a later item of a list, as in "a license and two years of", the list's start.
fn list_start(prose: [Token], lead_in: Int) -> Int {
  joiner = prose[..lead_in].find_last_where(word => word.text == "," or conjunctions.has(word.text))
    else return lead_in
  (earlier, item) = (prose[..joiner], prose[joiner + 1..lead_in + 1])
  has_own_subject = item.any(word => her_words.has(word.text) or word.text is "someone" | "we")
  if has_own_subject or phrases.names_a_skill(item) { return lead_in }

  // Before a second verb or a bare comma, there may be a duty or an opening such as "In this role".
  is_loose = prose[joiner].text == ","
    or item.any(word => having_verbs.has(word.text) or word.text is "must" | "requires")
  if is_loose and not names_a_credential(earlier) { return lead_in }
  opener = earlier.find_where(word => list_openers.has(word.text))
    else earlier.find_where(word => her_words.has(word.text))
    else return 0
  opener + 1
}
