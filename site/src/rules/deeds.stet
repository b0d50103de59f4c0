// Guesses whether a résumé's sentence opens with a deed of hers, so that "I" could go before it. In
// doubt it doesn't, since she can mend a fragment, and "I awarded 3 prizes" would be untrue.
import ../text/tokens { Token, text_at, tokenize }
import ../text/word_lists { word_set }
import ./evidence { bare_verb }

// These take an "I" too. They aren't among the actions of evidence, which decide the score.
const other_verbs = word_set("""
  achieve administer advise analyse assist became bought broke caught collaborate conduct configure
  contribute create cross-trained cut debug define deploy drive edit ensure evaluate facilitate fed
  fine-tuned fought generate got grow hit hold implement improve integrate keep laid load-tested
  make migrate monitor negotiate open-sourced optimise optimize organise organize perform prepare
  produce provide reconcile recruit redrew reduce reran resolve save shot shrank sought spent split
  spun stood stress-tested translate troubleshoot tune undertook upheld work
  """)

// These are actions in evidence, but need a "have" after an "I".
const participles = word_set("grown overseen written")

// These usually start a title, a name or something that was done to her.
const not_her_deeds = word_set("""
  accepted accomplished accredited acknowledged admitted allied appointed asked assigned awarded
  certified charged chartered commended commissioned considered credentialed credited decorated
  designated distinguished educated elected employed endorsed entrusted exposed featured granted
  honored honoured inducted invited involved licenced licensed limited listed named nominated offered
  picked praised promoted ranked rated recognised recognized recommended regarded registered renowned
  respected retired rewarded seconded selected shortlisted stationed tapped tasked trusted united
  voted
  """)

// These go either way, as in "Lead 12 analysts" and "Lead analyst", so they need a plain object.
const doubtful_verbs = word_set("""
  applied audit care coach design distributed embedded forecast help hired increase lead mentor plan
  process query recruited research review schedule support test track use
  """)

const determiners = word_set("a all an our the")

// "Kelly" and "Family" end in "ly" too, so a longer ending has to fit.
const adverb_endings = word_set("antly ately ently fully ically ively lessly onally ously")
const adverbs = word_set("""
  also always closely completely continually correctly directly eventually formerly greatly
  initially jointly later manually now often once primarily promptly proudly quickly rapidly
  regularly reliably remotely repeatedly routinely safely securely single-handedly singlehandedly
  smoothly steadily substantially swiftly then thoroughly twice voluntarily
  """)

pub fn opens_with_her_deed(sentence: Str) -> Bool {
  words = tokenize(sentence)
  verb = opening_verb(words) else return false

  // Other capitals make it a name or a title, as in "LED lighting" and "Professionally Managed".
  if sentence[1] is 'A'..='Z' or (verb > 0 and words[verb].is_capitalized) { return false }
  if words[0].span.start > 0 or tells_what_was_done_to_her(words, verb) { return false }

  var last_verb = verb, object = verb + 1
  while object < words.size and is_among_verbs(words, object) {
    if is_verb(words[object]) { last_verb = object }
    object += 1
  }

  if doubtful_verbs.has(words[last_verb].text) {
    return words.get(object) is some(word) and (word.kind == :number or determiners.has(word.text))
  }

  text_at(words, object) is not ("by" | "of" | ":")
}

// Where the verb is, if only words like "Successfully" come before it.
pub fn opening_verb(words: [Token]) -> Int? {
  at = try words.find_where(word => not is_adverb(word.text))
  if is_verb(words[at]) { at } else { none }
}

fn is_adverb(word: Str) -> Bool {
  adverbs.has(word)
    or (word.ends_with("ly") and adverb_endings.keys().any(end => word.ends_with(end)))
}

fn is_verb(word: Token) -> Bool {
  verb = bare_verb(word.text)
  is_listed = evidence.present_deeds.has(verb) or other_verbs.has(verb) or doubtful_verbs.has(verb)
  (is_listed or evidence.is_past_deed(verb))
    and not participles.has(verb)
    and not word.is_possessive
}

// The "I" would be the subject of a later verb too, as in "Built 3 apps and awarded 2 prizes".
fn tells_what_was_done_to_her(words: [Token], verb: Int) -> Bool {
  for at in verb..words.size {
    is_listed = not_her_deeds.has(bare_verb(words[at].text))
    if is_listed and (at == verb or is_joining(words[at - 1].text)) { return true }
  }

  false
}

// As in "Coached and mentored weekly". Each part of "co-led" has the same text.
fn is_among_verbs(words: [Token], at: Int) -> Bool {
  (word, before) = (words[at], words[at - 1].text)
  is_joining(word.text)
    or word.text.ends_with("ly")
    or word.text == before
    or (is_joining(before) and is_verb(word) and not word.is_capitalized)
}

fn is_joining(word: Str) -> Bool { word is "and" | "&" | "," | ";" | "/" }
