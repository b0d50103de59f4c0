// Decides whether a stop ends its sentence. After a whole word it does. After a shortened one, that
// depends on how the word was shortened, and on the word that comes next:
//
//   After                        a space ends the sentence before
//   an abbreviation, or "..."    a sure opener
//   initials, as in "J.P."       a sure or a likely opener
//   a short form                 any capital, except in "5 yrs. Kafka experience"
//
// In a posting, initials are taken as a short form is.
import ./tokens { Token }
import ./word_lists { word_set }

// A shortened word goes here if its sentence often goes on with a name, as in "Sgt. Smith". It may
// be written in any capitals. One that's also initials, as "U.S." is, is an abbreviation first.
const abbreviations = word_set("""
  approx asst b.a b.s b.sc capt cf co corp dept dr e.g eg esp etc excl i.e inc incl jr lt ltd m.a
  m.b.a m.s m.sc mr mrs ms mt mx ph.d prof sgt sr st u.k u.s univ vs
  """)

// It goes here if a capital after it usually starts a new sentence, as in "for 6 mos. Kafka is".
const short_forms = word_set("""
  apr assoc aug ave avg blvd bros dec est exp feb ft govt hr hrs intl jan jul jun lb lbs mar mgmt
  mgr min mins mo mos mth mths natl nov oct oz pct qtr sec secs sep sept sq wk wks yr yrs
  """)

// A word goes here if it starts a new sentence after any stop at all, and at the start of any line.
const sure_openers = word_set("i I I'm I’m I've I’ve My We")

// It goes here if it's just that no name starts with it, as none does in "D.C. Unfortunately".
const likely_openers = word_set("""
  A Admittedly After Also Although An And As At Before But During Experience For He However If In It
  It's It’s No Not Now On Our Sadly She Since So Thank That The Their Then There These They This
  Though Unfortunately When While With Working You Your
  """)

// These are skills or words by themselves.
const whole_letters = word_set("C. D. I. R. X.")

// The letter after one of these is nobody's initial.
const lettered = word_set("""
  a an class embedded grade microsoft objective option part phase plan series title type vitamin
  """)

const closers: List<Text> = ["\"", "'", ")", "”", "’"]

// A posting's initials are more often a license than a name, as in "R.N. Spanish is a plus".
pub type Source = her_writing | posting

// Whether it ends in a full stop, a "!" or a "?", whether or not that ends a sentence.
pub fn has_stop(text: Str) -> Bool {
  var rest = text
  for closer in closers { rest = rest.trim_suffix(closer) }
  rest.bytes.last() is some('.' | '!' | '?')
}

pub fn is_sure_opener(word: Str) -> Bool { sure_openers.has(word) }

// Whether a sentence ends at `words[at]`, given its words so far and those that follow.
pub fn ends_sentence(words: [Str], at: Int, source: Source) -> Bool {
  (word, next) = (words[at], words[at + 1])
  if not has_stop(word) { return false }
  if is_sure_opener(next) { return true }
  if ends_in_abbreviation(word) { return false }

  has_initials = is_initials(word) or is_lone_initial(words, at)
  if not has_initials and not is_short_form(word) { return true }
  if not has_capital(next) { return false }
  if likely_openers.has(next.trim_suffix(",")) { return true }
  if has_initials and source == :her_writing { return false }
  not words[at + 1..].first_items(3)[1..].any(is_experience)
}

// Whether a space after it can end its sentence with no sure opener to follow.
pub fn can_end_at_space(text: Str) -> Bool { has_stop(text) and not ends_in_abbreviation(text) }

// Whether one line break after it ends its sentence, whatever follows. After initials or a short
// form, the line may only have been wrapped.
pub fn ends_at_line_break(text: Str) -> Bool {
  if not has_stop(text) { return false }
  word = last_word(text)
  not (is_initials(word) or is_letter(word) or is_short_form(word))
}

// Whether a sentence that has its stop could take in the start of `later`, if that came right after
// it with no more than a space added.
pub fn could_run_into(sentence: Str, later: Str) -> Bool {
  breaks = later[..later.size - later.trim_start().size].bytes.count(byte => byte == '\n')
  if breaks == 1 and not later.is_blank() and not ends_at_line_break(sentence) { return true }
  not later.is_empty() and not later.starts_with("\n") and not can_end_at_space(sentence)
}

// A stop that was passed over may have ended a sentence after all. This is whether `word`, a token
// of the sentence, could be the first of one that's hidden so, as in "at Acme Inc. Moved".
pub fn may_start_sentence(word: Token, sentence: Str) -> Bool {
  word.is_capitalized and has_stop(sentence[..word.span.start].trim_end())
}

// The same for initials alone, as in "in L.A. Kafka". An abbreviation doesn't count, since it's
// more often part of a name like "U.S. GAAP". Tokens have no stops, so a wide gap stands for one.
pub fn may_start_after_initials(word: Token, before: Token) -> Bool {
  word.span.start - before.span.end > 1
    and before.is_capitalized
    and (before.text.bytes is ['a'..='z'] or spells_initials(letters_of(before.text)))
    and not abbreviations.has(before.text)
}

pub fn last_word(text: Str) -> Str {
  text[1 + (text.bytes.find_last_where(c => c.is_space()) else -1)..]
}

fn ends_in_abbreviation(text: Str) -> Bool {
  text.ends_with("...")
    or abbreviations.has(last_word(text).trim_prefix("(").trim_suffix(".").lower_ascii())
}

// As in "J.P." and "a.m."
fn is_initials(word: Str) -> Bool {
  spells_initials(letters_of(word).strip_suffix(".") else return false)
}

// As "J.P" does, which is initials without their last stop.
fn spells_initials(letters: Str) -> Bool {
  for at, c in letters.bytes {
    if (c == '.') != (at % 2 == 1) { return false }
  }

  letters.size > 1 and letters.size % 2 == 1
}

// In capitals, "HR." and "SEC." are names.
fn is_short_form(word: Str) -> Bool {
  letters = letters_of(word).strip_suffix(".") else return false
  short_forms.has(letters.lower_ascii()) and letters != letters.upper_ascii()
}

// The letters and stops that a word ends in, as "hr." is of "($40/hr.)".
fn letters_of(word: Str) -> Str {
  bare = word.trim_suffix(")")
  bare[1 + (bare.bytes.find_last_where(c => c is not ('a'..='z' | 'A'..='Z' | '.')) else -1)..]
}

fn is_letter(word: Str) -> Bool { word.bytes is ['A'..='Z', '.'] }

// As in "Jane R. Smith", but not in "with R." or a list's "B."
fn is_lone_initial(words: [Str], at: Int) -> Bool {
  if not is_letter(words[at]) { return false }
  if is_letter(words[at + 1]) { return true }
  if at == 0 or lettered.has(words[at - 1].lower_ascii()) { return false }

  // A sentence's first word has a capital anyway.
  before = words[at - 1]
  follows_name = has_capital(before)
    and (before.ends_with(".") or (at > 1 and before.bytes[1..].all(c => c is 'a'..='z')))
  follows_name or not whole_letters.has(words[at])
}

fn has_capital(word: Str) -> Bool { word[0] is 'A'..='Z' }

fn is_experience(word: Str) -> Bool {
  word.starts_with("experience") or word.starts_with("expertise")
}
