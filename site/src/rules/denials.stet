// Finds the words of a sentence that its writer disowns. Where English leaves that unclear, this
// errs toward denying, since she can reword a sentence but can't unsend a false claim.
import ../text/tokens { Token, text_at }
import ./denial_words
import ./lexicon { Hit }
import ./negations
import ./qualifications

// There are two ways to disown a word, and each is found by its own file.
pub type Denial =
  | not_denied
  // A cue such as "never" or "new to me" is about it (rules/negations).
  | negated
  // It names a qualification that she fell short of, negated or not (rules/qualifications).
  | unfinished

// There's one for each of the sentence's words.
pub fn denials_in(words: [Token], hits: [Hit]) -> List<Denial> {
  unfinished = qualifications.unfinished_in(words)
  var found = List.filled(words.size, Denial.not_denied)
  for stretch in negations.negated_in(words, hits, unfinished.restatements) {
    found[stretch.start..stretch.end].fill(:negated)
  }

  for name in unfinished.names { found[name.start..name.end].fill(:unfinished) }
  found
}

// For each of a sentence's words, whether it's denied in either way.
pub fn denied_words(words: [Token], hits: [Hit]) -> List<Bool> {
  denials_in(words, hits).map(denial => denial != :not_denied)
}

// Whether a keyword is there to say what a negation is about, as the last one is in "Of SQL and
// Kafka, I know SQL, not Kafka". A negation with an "it" already has its object.
//
// A keyword that's in an unfinished qualification's name, or that hides one, is no such object. So
// a repeat can't take that denial back, as in "I dropped license out of my CPA license".
pub fn is_object_of_negation(at: Int, words: [Token], found: [Denial]) -> Bool {
  if found[at] != :negated or text_at(words, at - 1) == words[at].text { return false }
  if qualifications.hides_shortfall(words, at) { return false }
  for other, word in words {
    if found[other] == :negated and denial_words.pronouns.has(word.text) { return false }
  }

  true
}
