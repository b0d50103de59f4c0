// Knows the employer's own statements when they come with no heading.
import ../text/patterns { pattern_at, pattern_list }
import ../text/tokens { Token }
import ../text/word_lists { word_set }

// No need is worded like these, not even one for knowing employment law.
const stock_phrases = pattern_list("""
  without regard to, regardless/irrespective of … race/age/sex/gender/religion/ethnicity/disability,
  receive … consideration, considered for employment, national origin, sexual orientation,
  veteran/marital status, protected veteran/veterans/characteristic/characteristics/class/status,
  protected by law, their race, not discriminate, prohibits/tolerate discrimination,
  opportunity/opportunities/equal-opportunity/action/eeo/inclusive … employer, eoe,
  encouraged/welcome to apply, welcome/welcomes/encourage/encourages applications/applicants,
  is/are committed to … diversity/diverse/inclusion/inclusive/equality,
  need/require/request a/an … accommodation/adjustment, accommodation/accommodations may/will/are
  """)

const statement_words = word_set("""
  are believes celebrates embraces encourages has helps is makes offers our prides provides sells
  serves strives us values was we welcomes were
  """)

const her_words = word_set("""
  ability able applicant applicants candidate candidates degree experience familiarity knowledge
  proficiency skills that understanding which who you
  """)

// Whether a sentence is part of an equal opportunity notice.
pub fn is_notice(words: [Token]) -> Bool {
  for at in 0..words.size {
    if pattern_at(words, at, stock_phrases) is not none { return true }
  }

  false
}

// Whether a sentence has a subject that isn't her, as "Acme is a family firm" does.
pub fn is_about_others(words: [Token]) -> Bool {
  at = words.find_where(word => statement_words.has(word.text)) else return false
  at > 0
    and not words[..at].any(word => her_words.has(word.text))
    and not words[at..].any(word => word.text is "expected" | "necessary" | "needed")
}
