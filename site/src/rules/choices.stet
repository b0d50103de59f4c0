// Tells a "one" that counts the things in a list, and so offers a choice, from any other. In doubt
// it offers none, since she'll notice a need that's wrong sooner than one that's missing.
import ../text/little_words { is_little, is_little_or_mark }
import ../text/tokens { Token, phrase_at }
import ../text/word_lists { word_set }
import ./posting_words { choice_cues }

const times = word_set("""
  decade month months quarter season seasons semester semesters week weeks year years yr yrs
  """)

const teams = word_set("""
  branches clients companies crews customers departments divisions groups locations offices partners
  sites squads studios teams units
  """)

const pointers = word_set("below following these those")

// After what's counted, these bring in the list on its own account, as "if you have" does.
const asking_words = word_set("all both bring each has have know need needs require requires using")

// As in "at least one of our | core tools | in production".
data Count { cue: [Token], name: [Token], rest: [Token] }

// Whether a lead has words like "one of" or "either", whatever they count.
pub fn has_count(lead: [Token]) -> Bool { not counts_in(lead).is_empty() }

// Whether the lines under a lead such as "One of the following:" are its options.
pub fn offers_choice(lead: [Token]) -> Bool {
  counts_in(lead)
    .any(count => not count.is_of_time_or_teams() and not count.is_followed_by_demand())
}

// Whether the words that lead up to a skill in a line, along with its name, open a choice. There an
// "either" has its own "or".
pub fn opens_choice(words: [Token]) -> Bool {
  counts_in(words).any(count => count.cue[0].text != "either" and not count.is_of_time_or_teams())
}

fn counts_in(words: [Token]) -> List<Count> {
  var counts = List<Count>()
  for at, word in words {
    if word.text == "either" or phrase_at(words, at, choice_cues) is not none {
      counts.push(count_in(words[at..]))
    }
  }

  counts
}

fn count_in(words: [Token]) -> Count {
  start = words.find_where(word => not is_in_cue(word)) else words.size
  size = words[start..].find_where(ends_name) else (words.size - start)
  Count { cue: words[..start], name: words[start..start + size], rest: words[start + size..] }
}

fn is_in_cue(word: Token) -> Bool {
  is_little(word) or word.kind == :number or word.text is "(" | ")" | "least"
}

fn ends_name(word: Token) -> Bool { is_little_or_mark(word) or asking_words.has(word.text) }

// "One of 3 years in SQL or a degree" counts no years, and "Microsoft Teams" is a skill.
fn Count.is_of_time_or_teams(self) -> Bool {
  if @cue.any(word => word.text == "of") {
    @name is [.., last] and teams.has(last.text) and not last.is_capitalized
  } else {
    @name.any(word => times.has(word.text))
  }
}

fn Count.is_followed_by_demand(self) -> Bool {
  not (@cue + @name).any(word => pointers.has(word.text))
    and (@rest.any(word => asking_words.has(word.text))
      or (@rest is [.., last, _] and last.text == "with"))
}
