// Guesses whether a sentence goes on past the full stop of initials, or of a short form like "yrs."
import ./word_lists { word_set }

const short_forms = word_set("""
  apr assoc aug ave avg blvd bros dec est exp feb ft govt hr hrs intl jan jul jun lb lbs mar mgmt
  mgr min mins mo mos mth mths natl nov oct oz pct qtr sec secs sep sept sq wk wks yr yrs
  """)

// These are skills or words by themselves.
const whole_letters = word_set("C. D. I. R. X.")

// The letter after one of these is nobody's initial.
const lettered = word_set("""
  a an class embedded grade microsoft objective option part phase plan series title type vitamin
  """)

// No name starts with one of these.
const plain_openers = word_set("""
  A Admittedly After Also Although An And As At Before But During Experience For He However If In It
  It's It’s No Not Now On Our Sadly She Since So Thank That The Their Then There These They This
  Though Unfortunately When While With Working You Your
  """)

// Whether a sentence goes on after `words[at]`, given its words so far and those that follow.
// Without `has_names`, initials are only taken as any other short form is.
pub fn goes_on(words: [Str], at: Int, has_names: Bool) -> Bool {
  (next, has_initials) = (words[at + 1], is_initials(words[at]) or is_lone_initial(words, at))
  if not has_initials and not is_short_form(words[at]) { return false }
  if not has_capital(next) { return true }
  if plain_openers.has(next.trim_suffix(",")) { return false }

  // As in "J.P. Morgan" and "5 yrs. Kafka experience".
  (has_initials and has_names) or words[at + 1..].first_items(3)[1..].any(is_experience)
}

// Whether it depends on what follows if a sentence ends at this word.
pub fn may_go_on(word: Str) -> Bool { is_initials(word) or is_letter(word) or is_short_form(word) }

// As in "J.P." and "a.m."
pub fn is_initials(word: Str) -> Bool {
  pairs = letters_of(word).bytes.chunks(2).list()
  pairs.size > 1 and pairs.all(pair => pair is [letter, '.'] and letter != '.')
}

// In capitals, "HR." and "SEC." are names.
fn is_short_form(word: Str) -> Bool {
  letters = letters_of(word).strip_suffix(".") else return false
  short_forms.has(letters.lower_ascii()) and letters != letters.upper_ascii()
}

// The letters and stops that a word ends in, as "hr." is of "($40/hr.)".
fn letters_of(word: Str) -> Str {
  bare = word.trim_suffix(")")
  bare[1 + (bare.bytes.find_last_where(c => c is not ('a'..='z' | 'A'..='Z' | '.')) else -1)..]
}

pub fn is_letter(word: Str) -> Bool { word.bytes is ['A'..='Z', '.'] }

// As in "Jane R. Smith", but not in "with R." or a list's "B."
fn is_lone_initial(words: [Str], at: Int) -> Bool {
  if not is_letter(words[at]) { return false }
  if is_letter(words[at + 1]) { return true }
  if at == 0 or lettered.has(words[at - 1].lower_ascii()) { return false }

  // A sentence's first word has a capital anyway.
  before = words[at - 1]
  follows_name = has_capital(before)
    and (before.ends_with(".") or (at > 1 and before.bytes[1..].all(c => c is 'a'..='z')))
  follows_name or not whole_letters.has(words[at])
}

fn has_capital(word: Str) -> Bool { word[0] is 'A'..='Z' }

fn is_experience(word: Str) -> Bool {
  word.starts_with("experience") or word.starts_with("expertise")
}
