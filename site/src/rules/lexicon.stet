// Finds where a sentence names a posting's skills, by their stems and their synonyms.
import ../text/tokens { Token, tokenize }
import ./needs { Skill }
import ./phrases
import ./synonyms { Group }

// So that "project management" is found in "managed three large projects".
const most_words_between = 2

// One way to name a skill.
data Wording { skill_id: Text, stems: List<Text> }

// Each wording is filed under all of its stems, since a sentence may have them in any order.
pub type Lexicon { by_stem: Map<Text, List<Wording>> }

// A skill that's named by the words from `first` to `last` of a sentence.
pub data Hit { skill_id: Text, first: Size, last: Size } where first <= last

pub fn Lexicon.new(skills: [Skill], groups: [Group]) -> Lexicon {
  synonym_ids = groups.map(group => group.terms.map(term => term_id(term)).filter(id => id != ""))
  var by_stem = Map<Text, List<Wording>>()
  for skill_id in Set.of(skills.map(skill => skill.id)) {
    for id in rewordings(skill_id, synonym_ids) {
      stems = id.words().list().map(stem => "{stem}")
      for stem in stems {
        by_stem.get_or_insert(stem, []).push(Wording { skill_id, stems })
      }
    }
  }

  Lexicon { by_stem }
}

pub fn term_id(term: Str) -> Text { phrases.skill_id(tokenize(term)) }

// A synonym can replace all of a skill or a part of it, so "client" gives "client research".
fn rewordings(skill_id: Str, synonym_ids: [List<Text>]) -> Set<Text> {
  var ids = Set<Text>()
  ids.add(skill_id)
  padded = " {skill_id} "
  for group in synonym_ids {
    for term in group.filter(term => padded.contains(" {term} ")) {
      for other in group { ids.add(padded.replace(" {term} ", " {other} ").trim()) }
    }
  }

  ids
}

pub fn Lexicon.has_stem(self, stem: Str) -> Bool { @by_stem.has(stem) }

pub fn Lexicon.is_word_of(self, skill_id: Str, stem: Str) -> Bool {
  @by_stem.get(stem) is some(wordings) and wordings.any(wording => wording.skill_id == skill_id)
}

pub fn Lexicon.hits(self, words: [Token]) -> List<Hit> {
  var hits = List<Hit>(), latest_end = Map<Text, Int>()
  for first, word in words {
    wordings = @by_stem.get(word.stem) else continue
    for wording in wordings {
      if latest_end.get(wording.skill_id) is some(end) and first < end { continue }
      size = matched_size(words[first..], wording.stems) else continue
      hits.push(Hit { skill_id: wording.skill_id, first, last: first + size - 1 })
      latest_end[wording.skill_id] = first + size
    }
  }

  hits
}

// As `hits`, with the names that repeats would hide. "9001 and ISO" hides the one at the end of
// "9001 and ISO 9001", and "ISO SQL SQL SQL 9001" has its words too far apart.
pub fn Lexicon.overlapping_hits(self, words: [Token]) -> List<Hit> {
  var hits = Set.of(@hits(words))
  for first, word in words {
    wordings = @by_stem.get(word.stem) else continue
    for wording in wordings {
      size = @size_in_order(words[first..], wording.stems) else continue
      _ = hits.add(Hit { skill_id: wording.skill_id, first, last: first + size - 1 })
    }
  }

  hits.keys()
}

// How many of the leading words it takes to meet the stems in order, with only keywords between.
fn Lexicon.size_in_order(self, words: [Token], stems: [Text]) -> Int? {
  var met = 0
  for i, word in words {
    if word.stem == stems[met] {
      met += 1
    } else if i == 0 or not @has_stem(word.stem) {
      return none
    }

    if met == stems.size { return i + 1 }
  }

  none
}

// How many of the leading words it takes to meet every stem. A match never crosses punctuation.
fn matched_size(words: [Token], stems: [Text]) -> Int? {
  var wanted = stems.list()
  for i, word in words.first_items(stems.size + most_words_between) {
    if word.kind == :mark { return none }
    if wanted.find(word.stem) is some(at) { _ = wanted.remove(at) }
    if wanted.is_empty() { return i + 1 }
  }

  none
}
