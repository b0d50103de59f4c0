// Tells which section of a posting a heading begins.
import ../text/little_words { is_little_or_mark }
import ../text/tokens { Token, has_phrase, phrase_at, text_at }
import ../text/word_lists { phrase_list, word_set }
import ./categories { is_category }
import ./evidence
import ./needs { Priority }
import ./posting_words

// Only some sentences of `prose` ask for something. None do in an `aside`, such as the benefits, or
// in the `company`'s account of itself.
pub type Section = wants(Priority) | prose | aside | company

pub fn Section.asks_nothing(self) -> Bool { self is :aside | :company }

// How a remark in the section is read, as opposed to an item of its list.
pub fn Section.as_remark(self) -> Section {
  if self is :wants(_) { :prose } else { self }
}

const preferred = phrase_list("""
  preferred, nice, nice-to-have, nice-to-haves, bonus, desired, desirable, plus, pluses,
  extra credit, good to have, great to have, stand out, even better, great if, optional, ideally,
  additional skills, standout, you apart, yourself apart, might also, may also, could also,
  you an edge, extra points, brownie points
  """)
const required = phrase_list("""
  required, requirements, qualifications, must, must-have, must-haves, essential, essentials,
  skills, experience, education, bring, you have, you will have, need, looking for, look for,
  about you, you are, profile, candidate, certifications, good fit, great fit, we expect, it takes,
  certification, license
  """)

const duties = phrase_list(
  "responsibilities, duties, you will do, you will be doing, role, job, overview, summary"
)

// These are too loose to make a heading, but an unknown heading that has one isn't for the needs.
const daily_work = phrase_list("day to day, day-to-day, daily, typical day, tasks, you will")

const essential_duties =
  phrase_list("essential duties, essential functions, essential responsibilities, essential job")

const asides = phrase_list("""
  benefits, perks, offer, offers, compensation, salary, pay, to apply, equal opportunity, location,
  rewards, you get, you will get, you receive, you will receive, you will gain, you will enjoy,
  you will love, we provide, we give, in return, you can expect, to expect, are eligible for,
  interview process, hiring process, recruitment process, recruiting process, selection process,
  application process, we hire, we interview, we support you, we reward, care of you, look after you
  """)

// These only make a heading along with `aside_words`, so "Schedule management" isn't one.
const aside_titles = phrase_list("""
  schedule, hours, shift pattern, job type, employment type, working conditions,
  work environment, work setting, time off, next steps, happens next, interview stages,
  interview steps, hiring steps, the interview, the package, the process, the good stuff,
  eeo statement, diversity statement, equal employment opportunity, equal opportunities, disclaimer,
  privacy notice, in it for you, look forward to
  """)

// These could be skills, so they're only headings if they're set off as one.
const set_off_titles = phrase_list("""
  accommodation, accommodations, belonging, culture, dei, diversity, eeo, inclusion, interviews,
  mission, shift, shifts, values, wellbeing, well-being, wellness
  """)

const company_titles = phrase_list("company, who we are, who are we, what we do, how we work")

const aside_words = word_set("""
  accommodation accommodations application background belonging benefits commitment company
  compensation conditions culture dei description details disclaimer diversity eeo employee employer
  employment enjoy environment equal equity expect expected forward get give good happens health
  here hiring hours inclusion information interview interviews job look mission next notice off
  opportunities opportunity overview package paid pattern pay perks privacy process profile provide
  reasonable receive recognition recruiting recruitment return rewards schedule selection setting
  shift shifts stages statement steps stuff summary supplemental time total type typical values
  weekly well-being wellbeing wellness work working
  """)

const company_openers = phrase_list("about, our, why, life at, working at, meet the")
const aside_openers = phrase_list("what in it, benefits at, benefits of, perks at, perks of")

const perk_names = word_set("bonus certifications education")
const asking_words = word_set("""
  experience familiarity if knowledge points preferred qualifications required requirements skills
  understanding
  """)

const title_words = word_set("""
  about benefits desirable desired duties functions must must-have must-haves nice nice-to-have
  nice-to-haves perks points preferred qualifications required requirements responsibilities what
  who
  """)

const group_names = word_set("frameworks languages platforms stack technologies toolkit tools")

const heading_words = word_set("""
  abilities additional apart apply attributes benefits better brownie certifications compensation
  competencies credit criteria crowd description doing duties education employer equal essentials
  even expect extra fit functions give gives haves help job key location look make makes might
  must-have must-haves nice-to-haves offer opportunity overview pay perks pluses profile
  qualifications range requirements responsibilities salary set sets stand standout succeed summary
  table takes technical things ways yourself
  """)

// The section that a line with no bullet begins, if it's a heading that the page knows.
pub fn heading_of(words: [Token], is_set_off: Bool, above: Section) -> Section? {
  if above == :aside and not is_set_off and may_be_perk(words) { return none }
  if section_named(words, is_set_off) is some(section) { return section }
  if words.last()?.text == ":" { section_hinted(words) } else { none }
}

// It's none unless the words could only be a heading, so "SQL preferred" isn't one.
pub fn section_named(words: [Token], is_set_off: Bool) -> Section? {
  if words.all(is_aside_word) {
    if has_phrase(words, asides) or has_phrase(words, aside_titles) { return :aside }
    if has_phrase(words, company_titles) { return :company }
    if is_set_off and has_phrase(words, set_off_titles) { return :aside }
  }

  if words.all(is_heading_word) and section_hinted(words) is some(section) {
    // "Experience with compensation and benefits" is a need.
    return if section == :aside and has_asking_word(words[..words.size - 1]) {
      none
    } else {
      section
    }
  }

  // The first word is the company's name.
  if is_set_off and words is [_, last] and last.text is "benefits" | "perks" { return :aside }

  // No need is worded like "What Acme offers" or "What will help you stand out".
  is_question = text_at(words, 0) is "how" | "what"
    and words.size <= 9
    and not words[..words.size - 1].any(word => word.text is ":" | "are" | "is")
  if is_question
      and section_hinted(words) is some(section)
      and section is :aside | :wants(:preferred) {
    return section
  }

  // "About 3 years of SQL" isn't about the company.
  is_length = text_at(words, 0) == "about" and words.any(word => word.text is "year" | "years")
  if words.size > 6 or is_length { return none }
  if phrase_at(words, 0, aside_openers) is not none { return :aside }
  if phrase_at(words, 0, company_openers) is not none { :company } else { none }
}

// A benefit can go by the same name as a heading, as a bonus does.
pub fn may_be_perk(words: [Token]) -> Bool {
  words.any(word => perk_names.has(word.text)) and not has_asking_word(words)
}

// An item such as "Experience with:" says what follows, and not whether it's required.
pub fn has_section_title(words: [Token]) -> Bool { words.any(word => title_words.has(word.text)) }

fn has_asking_word(words: [Token]) -> Bool { words.any(word => asking_words.has(word.text)) }

// Whether the words could head a group of needs, as "Data tools" does.
pub fn may_name_group(words: [Token]) -> Bool {
  words.size <= 3 and group_names.has(text_at(words, words.size - 1))
}

// Whether an unknown heading could be for the required needs, and not for more of the section that
// it's in. `has_lines` says whether that section has had any yet.
pub fn may_begin_needs(words: [Token], above: Section, has_lines: Bool) -> Bool {
  if section_hinted(words) is some(section) { return section == :wants(:required) }
  is_duty = has_phrase(words, daily_work) or evidence.present_deeds.has(text_at(words, 0))

  // Benefits often come in groups, with headings such as "Time away".
  has_lines and not is_duty and (above != :aside or is_category(words))
}

// For words that are known to introduce a list, such as "It'd be great if you also know:".
pub fn section_hinted(words: [Token]) -> Section? {
  if has_phrase(words, asides) { return :aside }
  if has_phrase(words, preferred) { return :wants(:preferred) }
  if has_phrase(words, essential_duties) and not has_asking_word(words) { return :prose }
  if has_phrase(words, required) { return :wants(:required) }
  if has_phrase(words, duties) { :prose } else { none }
}

fn is_heading_word(word: Token) -> Bool {
  is_little_or_mark(word) or heading_words.has(word.text) or posting_words.padding.has(word.text)
}

fn is_aside_word(word: Token) -> Bool {
  aside_words.has(word.text) or (is_little_or_mark(word) and word.text != "must")
}
