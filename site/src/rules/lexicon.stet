// Finds where a sentence names a posting's skills, by their stems and their synonyms.
import ../text/little_words { is_little_or_mark }
import ../text/tokens { Token, tokenize }
import ./needs { Skill }
import ./phrases
import ./synonyms { Group }

// So that "project management" is found in "managed three large projects".
const most_words_between = 2

// One way to name a skill. `fillers` are the marks and little words of its name, such as the slash
// of "UI/UX". `room` is how many other words or marks a match may take in.
data Wording { skill_id: Text, stems: List<Text>, fillers: List<Text>, room: Int }

// Each wording is filed under all of its stems, since a sentence may have them in any order.
pub type Lexicon { by_stem: Map<Text, List<Wording>> }

// A skill that's named by the words from `first` to `last` of a sentence.
pub data Hit { skill_id: Text, first: Size, last: Size } where first <= last

pub fn Lexicon.new(skills: [Skill], groups: [Group]) -> Lexicon {
  by_id = Set.of(skills).keys().group_by(skill => skill.id)
  synonym_ids = groups.map(
    group => group.terms
      .filter(term => has_real_word(term) or by_id.has(term_id(term)))
      .map(term => term_id(term))
  )
  var by_stem = Map<Text, List<Wording>>()
  for skill_id, namesakes in by_id {
    left_out = namesakes.map(skill => tokenize(skill.label).filter(is_little_or_mark))
    fillers = left_out.flatten().map(word => word.text)
    room = max(most_words_between, left_out.map(words => words.size).max() else 0)
    for id in rewordings(skill_id, synonym_ids) {
      stems = id.words().list().map(stem => "{stem}")
      for stem in stems {
        by_stem.get_or_insert(stem, []).push(Wording { skill_id, stems, fillers, room })
      }
    }
  }

  Lexicon { by_stem }
}

// A name that has only little words, such as "IT" or "one on one", keeps them all.
pub fn term_id(term: Str) -> Text {
  id = phrases.skill_id(tokenize(term))
  if id != "" { return id }
  tokenize(term.upper_ascii()).filter(word => word.kind != :mark).map(word => word.stem).join(" ")
}

fn has_real_word(term: Str) -> Bool { not tokenize(term).all(is_little_or_mark) }

// A synonym can replace all of a skill or a part of it, so "client" gives "client research".
fn rewordings(skill_id: Str, synonym_ids: [List<Text>]) -> Set<Text> {
  var ids = Set<Text>()
  ids.add(skill_id)
  padded = " {skill_id} "
  for group in synonym_ids {
    for term in group.filter(term => padded.contains(" {term} ")) {
      for other in group { ids.add(padded.replace(" {term} ", " {other} ").trim()) }
    }
  }

  ids
}

pub fn Lexicon.has_stem(self, stem: Str) -> Bool { @by_stem.has(stem) }

pub fn Lexicon.is_word_of(self, skill_id: Str, stem: Str) -> Bool {
  @by_stem.get(stem) is some(wordings) and wordings.any(wording => wording.skill_id == skill_id)
}

// Where a hit has the marks and little words of the skill's own name.
pub fn Lexicon.filler_places(self, hit: Hit, words: [Token]) -> List<Int> {
  wordings = @by_stem.get(words[hit.first].stem) else return []
  wording = wordings.first_where(other => other.skill_id == hit.skill_id) else return []
  List
    .filled_by(hit.last - hit.first, n => hit.first + n)
    .filter(at => wording.fillers.has(words[at].text))
}

pub fn Lexicon.hits(self, words: [Token]) -> List<Hit> {
  var hits = List<Hit>(), latest_end = Map<Text, Int>()
  for first, word in words {
    wordings = @by_stem.get(word.stem) else continue
    for wording in wordings {
      if latest_end.get(wording.skill_id) is some(end) and first < end { continue }
      size = matched_size(words[first..], wording) else continue
      hits.push(Hit { skill_id: wording.skill_id, first, last: first + size - 1 })
      latest_end[wording.skill_id] = first + size
    }
  }

  hits
}

// As `hits`, with the names that repeats would hide. "9001 and ISO" hides the one at the end of
// "9001 and ISO 9001", and "ISO SQL SQL SQL 9001" has its words too far apart.
pub fn Lexicon.overlapping_hits(self, words: [Token]) -> List<Hit> {
  var hits = Set.of(@hits(words))
  for first, word in words {
    wordings = @by_stem.get(word.stem) else continue
    for wording in wordings {
      size = @size_in_order(words[first..], wording.stems) else continue
      _ = hits.add(Hit { skill_id: wording.skill_id, first, last: first + size - 1 })
    }
  }

  hits.keys()
}

// How many of the leading words it takes to meet the stems in order, with only keywords between.
fn Lexicon.size_in_order(self, words: [Token], stems: [Text]) -> Int? {
  var met = 0
  for i, word in words {
    if word.stem == stems[met] {
      met += 1
    } else if i == 0 or not @has_stem(word.stem) {
      return none
    }

    if met == stems.size { return i + 1 }
  }

  none
}

// How many of the leading words it takes to meet every stem. A match never crosses punctuation,
// unless the skill's own name has it.
fn matched_size(words: [Token], wording: Wording) -> Int? {
  var wanted = copy wording.stems
  for i, word in words.first_items(wording.stems.size + wording.room) {
    if word.kind == :mark and not wording.fillers.has(word.text) { return none }
    if wanted.find(word.stem) is some(at) { _ = wanted.remove(at) }
    if wanted.is_empty() { return i + 1 }
  }

  none
}
