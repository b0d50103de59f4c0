// Tells which section of a posting a heading begins.
import ../text/tokens { Token, has_phrase }
import ../text/word_lists { phrase_list, word_set }
import ./needs { Priority }
import ./posting_words

// Only some sentences of `prose` ask for something, and none of an `aside`, such as the benefits.
pub type Section = wants(Priority) | prose | aside

const preferred = phrase_list("""
  preferred, nice, nice-to-have, nice-to-haves, bonus, desired, desirable, plus, pluses,
  extra credit, good to have, great to have, stand out, even better, great if, optional, ideally,
  additional skills
  """)
const required = phrase_list("""
  required, requirements, qualifications, must, must-have, must-haves, essential, essentials,
  skills, experience, education, bring, you have, you will have, need, looking for, look for,
  about you, you are, profile, candidate, certifications, good fit, great fit
  """)

const duties = phrase_list(
  "responsibilities, duties, you will do, you will be doing, role, job, overview, summary"
)

const asides = phrase_list(
  "benefits, perks, offer, compensation, salary, pay, to apply, equal opportunity, location"
)

const aside_openers = phrase_list("about, our, why, life at, working at, meet the, what in it")

const heading_words = word_set("""
  abilities additional apply attributes benefits better certifications compensation competencies
  credit criteria description doing duties education employer equal essentials even extra fit haves
  job key location look make makes must-have must-haves nice-to-haves offer opportunity overview pay
  perks pluses profile qualifications range requirements responsibilities salary stand succeed
  summary table technical
  """)

// It's none unless the words could only be a heading, so "SQL preferred" isn't one.
pub fn section_named(words: [Token]) -> Section? {
  if words.all(is_heading_word) and section_hinted(words) is some(section) { return section }
  if words.size <= 6 and tokens.phrase_at(words, 0, aside_openers) is not none {
    :aside
  } else {
    none
  }
}

// For words that are known to introduce a list, such as "It'd be great if you also know:".
pub fn section_hinted(words: [Token]) -> Section? {
  if has_phrase(words, asides) { return :aside }
  if has_phrase(words, preferred) { return :wants(:preferred) }
  if has_phrase(words, required) { return :wants(:required) }
  if has_phrase(words, duties) { :prose } else { none }
}

fn is_heading_word(word: Token) -> Bool {
  word.kind == :mark
    or heading_words.has(word.text)
    or posting_words.little.has(word.text)
    or posting_words.padding.has(word.text)
}
