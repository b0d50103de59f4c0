// Tells what she says of herself from what she says of the employer.
import ../text/tokens { Token, phrase_at, text_at }
import ../text/word_lists { phrase_list, word_set }
import ./evidence { is_action }

const words_for_herself = word_set("i me mine my myself our ours us we")

// These turn a sentence to her, as the "us" of "you gave us" doesn't.
const her_as_topic = phrase_list("i, me, my, we, our, having")

const employer = phrase_list("""
  you, your, applying for, apply for, application for, interest in, interested in, curious about,
  the posting, this role, the role, this job, the job, this position, the position
  """)

// In these, she's still speaking of herself.
const in_passing =
  phrase_list("assure you, bring you, give you, offer you, show you, tell you, on the job")

// Whether a sentence mentions her at all. With capitals, "US" is a country.
pub fn has_word_for_herself(words: [Token]) -> Bool {
  words.any(
    word => words_for_herself.has(word.text) and not (word.text == "us" and word.is_capitalized)
  )
}

// Whether the words turn from anyone else to her. "Having" does, and "mine" and "us" don't.
pub fn makes_her_the_topic(words: [Token]) -> Bool { tokens.has_phrase(words, her_as_topic) }

// "Your Kafka platform" claims nothing. It goes by whoever was spoken of last before `place`.
// `of_company` marks the words that are said of a company by its name.
pub fn is_about_employer(words: [Token], of_company: [Bool], place: Int) -> Bool {
  of_company[place] or turn_to_employer(words, place) is not none
}

fn turn_to_employer(words: [Token], place: Int) -> Int? {
  for at in reverse 0..place {
    if phrase_at(words, at, her_as_topic) is not none { return none }
    if phrase_at(words, at, employer) is not none and phrase_at(words, at - 1, in_passing) is none {
      return at
    }
  }

  none
}

// Whether an action or a result at `place` would be the employer's. A deed of hers carries on past
// a mention of them, as in "I used your API to save 30%", until a new clause starts.
pub fn is_employers_feat(words: [Token], place: Int) -> Bool {
  var end = place
  while turn_to_employer(words, end) is some(turn) {
    // What was done "in this role" was done in one of hers.
    if text_at(words, turn - 1) == "in" and words[turn].text is "the" | "this" { return false }
    if opens_clause(words, turn) { return true }
    end = turn
  }

  if end == place { return false }
  for at in reverse 0..end {
    if is_action(words, at) { return false }
    if words[at].text is "i" | "we" { break }
  }

  true
}

fn opens_clause(words: [Token], at: Int) -> Bool {
  before = text_at(words, at - 1)
  before == ";" or (before is "and" | "but" | "while" and text_at(words, at - 2) == ",")
}
