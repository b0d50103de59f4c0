// Phrases that are found however they're qualified, as "a beginner" is in "a complete beginner".
import ./tokens { Token, text_at }
import ./word_lists { phrase_list, word_set }

// These say how much of a thing there is, or how real it is, and not which thing it is. Each also
// gives an adverb in "ly".
const adjectives = word_set("""
  absolute active actual additional adequate advanced applied big biggest brand clear commercial
  comparative complete comprehensive concrete considerable current day-to-day dedicated deep deeper
  definite demonstrable direct enough entire extensive extra extreme fair first-hand firsthand formal
  full further genuine great hands-on honest in-depth industry initial main major meaningful mere
  more much obvious official on-the-job paid particular past personal practical previous prior
  production production-grade production-level professional proper proven pure rank real real-life
  real-world recent related relative relevant serious significant slight small solid some specific
  strong substantial substantive sufficient technical total true utter working
  """)

const adverbs = word_set("""
  admittedly almost also altogether basically certainly essentially far frankly however just largely
  likely mostly only perhaps pretty probably quite rather sadly somewhat still truly unfortunately
  very virtually wholly
  """)

const prepositions = word_set("at by for from in into of on through to upon using with")
const most_words_in_gap = 3

pub type Slot = one_of(List<Text>) | gap

// As a phrase list, but "is/are" stands for either word, and "…" for a few words of a name, or
// none.
pub fn pattern_list(patterns: Str) -> List<List<Slot>> {
  phrase_list(patterns).map(pattern => pattern.map(written => slot_for(written)))
}

fn slot_for(written: Str) -> Slot {
  if written == "…" { :gap } else { :one_of(written.split('/').list().map(word => "{word}")) }
}

// The number of words that it takes to match the first of `patterns` that starts at `at`.
pub fn pattern_at(words: [Token], at: Int, patterns: [List<Slot>]) -> Int? {
  first = (try words.get(at)).text
  for pattern in patterns {
    if pattern[0] is :one_of(choices) and not choices.has(first) { continue }
    if match_end(words, at, pattern) is some(end) { return end - at }
  }

  none
}

fn match_end(words: [Token], start: Int, slots: [Slot]) -> Int? {
  var at = start, room = 0
  for slot in slots {
    :one_of(choices) = slot else {
      room = most_words_in_gap
      continue
    }

    while not choices.has((try words.get(at)).text) {
      if not is_qualifier(words, at) {
        if room == 0 or words[at].kind == :mark or prepositions.has(words[at].text) { return none }
        room -= 1
      }

      at += 1
    }

    (at, room) = (at + 1, 0)
  }

  at
}

// This includes what joins two of them, as in "direct or formal", and the commas around "however".
pub fn is_qualifier(words: [Token], at: Int) -> Bool {
  word = words[at].text
  if word is not ("," | "and" | "or") { return qualifies(words, at) }
  (follows_one, precedes_one) = (qualifies(words, at - 1), qualifies(words, at + 1))
  other_end = if follows_one { at - 2 } else { at + 2 }
  (follows_one and precedes_one)
    or ((follows_one or precedes_one) and word == "," and text_at(words, other_end) == ",")
}

fn qualifies(words: [Token], at: Int) -> Bool {
  word = text_at(words, at)

  // "Deep learning" and "hands-on learning" are subjects, and not ways of learning one.
  if adjectives.has(word) { return text_at(words, at + 1) != "learning" }
  adverbs.has(word) or adjectives.has(word.trim_suffix("ly"))
}
