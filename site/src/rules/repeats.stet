// Takes the repeats out of a sentence. Any word changes how its neighbors are read, so a repeat
// could otherwise break up a denial, or turn the 3 of "Python 3" into a result.
import ../text/patterns { is_qualifier }
import ../text/tokens { Token, text_at }
import ../text/word_lists { word_set }
import ./companies { said_of_company }
import ./denial_words { helping_verbs }
import ./denials { denials_in, is_object_of_negation }
import ./evidence { is_action, is_result }
import ./lexicon { Hit, Lexicon }
import ./speakers { is_about_employer }

// Each choice has to be read, and their number doubles with each skill that's named twice.
const most_choices = 64

const determiners = word_set("a all an each every its my our the their")
const joining_words = word_set("; and but so that which")

// Without its noun, one of these would start a denial such as "new to".
const risky_adjectives = word_set("brand-new failed foreign new newer unknown")

// Positions among a sentence's words.
type Places = List<Int>

pub type Repeats =
  | no_repeats
  // There's no telling which copy was added, so there's a version for each choice of those to keep.
  | versions(List<List<Token>>)
  // There are too many choices to read. This has every place where a skill may be named.
  | too_many(List<Hit>)

pub fn repeats_in(words: [Token], lexicon: Lexicon) -> Repeats {
  hits = lexicon.overlapping_hits(words)
  by_skill = hits.group_by(hit => hit.skill_id).values()
  named = Set.of(hits.flat_map(hit => name_places(hit, words, lexicon)))
  keywords = Set.of(named.keys().map(at => words[at].stem))
  places = List.filled_by(words.size, at => at)
  strays = places.filter(at => keywords.has(words[at].stem) and is_stray(at, words, named))
  if hits.size == by_skill.size and strays.is_empty() { return :no_repeats }

  // A version keeps one name of each skill, and one stray or none.
  var options = by_skill.map(names => names.map(hit => name_places(hit, words, lexicon)))
  options.push([Places()] + strays.map(at => List.filled(1, at)))
  choices = one_of_each(options) else return :too_many(hits)
  stays = staying_words(words, hits, keywords)
  var versions = List<List<Token>>()
  for chosen in choices {
    var is_kept = places.map(at => stays[at] or chosen.has(at))

    // The slash of "UI/UX" goes with the rest of that name.
    for hit in hits {
      if is_kept[hit.first] or is_kept[hit.last] { continue }
      for at in lexicon.filler_places(hit, words) { is_kept[at] = false }
    }

    kept = places.filter(at => is_kept[at])
    versions.push(kept.map(at => words[at]))

    marks = enclosing_marks(kept, words)
    if not marks.is_empty() {
      versions.push(kept.filter(at => not marks.has(at)).map(at => words[at]))
    }
  }

  :versions(versions)
}

// A repeat may have brought commas or brackets with it, as in "as opposed, SQL, to". A lone comma
// is more likely a list's, and without it "to design, learn and adapt" would be a hope to learn.
fn enclosing_marks(kept: Places, words: [Token]) -> Places {
  var marks = Places()
  for n in 1..kept.size {
    (before, after) = (kept[n - 1], kept[n])
    if before + 1 < after and words[before].text is "," | "(" and words[after].text is "," | ")" {
      marks.extend([before, after])
    }
  }

  marks
}

// Where a skill's own words are, which leaves out the "three" of "managed three projects".
fn name_places(hit: Hit, words: [Token], lexicon: Lexicon) -> Places {
  List
    .filled_by(hit.last - hit.first + 1, n => hit.first + n)
    .filter(at => lexicon.is_word_of(hit.skill_id, words[at].stem))
}

// A keyword that's outside any skill's name may be a repeat, or a word in its own right. So may the
// "learn" of "to learn machine learning", though it reads as part of one.
fn is_stray(at: Int, words: [Token], named: Set<Int>) -> Bool {
  not named.has(at) or words[at].text == "learn"
}

// Every way to pick one from each group, or none if there are too many.
fn one_of_each(groups: [List<Places>]) -> List<Places>? {
  var choices: List<Places> = [[]]
  for group in groups {
    if choices.size * group.size > most_choices { return none }
    choices = choices.flat_map(chosen => group.map(places => chosen + places))
  }

  choices
}

// For each word, whether it's in every version. A keyword is if it says what no other copy of it
// could, and so isn't a mere repeat.
fn staying_words(words: [Token], hits: [Hit], keywords: Set<Text>) -> List<Bool> {
  (denied, of_company) = (denials_in(words, hits), said_of_company(words, hits))
  theirs = hits.filter(hit => is_about_employer(words, of_company, hit.first))
  List.filled_by(words.size, at => {
    if not keywords.has(words[at].stem) { return true }
    skill_ids = hits.filter(hit => hit.first <= at <= hit.last).map(hit => hit.skill_id)
    next = hits.first_where(hit => hit.first > at and skill_ids.has(hit.skill_id))?.first
    asked = theirs.first_where(hit => skill_ids.has(hit.skill_id))?.first
    is_own_deed(at, words, next)
      or is_object_of_negation(at, words, denied)
      or (asked is some(place) and answers_employer(at, words, of_company, place))
      or is_counted(at, words)
      or is_described(at, words, keywords)
  })
}

// As in "As a teacher, I taught 90 students", where the verb has an object or a result of its own.
fn is_own_deed(at: Int, words: [Token], next_mention: Int?) -> Bool {
  if not is_action(words, at) { return false }
  next = words.get(at + 1) else return false
  if determiners.has(next.text) { return true }
  if next.kind == :mark or helping_verbs.has(next.text) or next.text is "i" | "we" { return false }
  for later in at + 1..(next_mention else words.size) {
    if words[later].stem == words[at].stem { return false }
    if is_result(words, later) { return true }
  }

  false
}

// As in "You ask for SQL, and I know SQL", or in "I'd bring my SQL skills to your SQL team".
fn answers_employer(at: Int, words: [Token], of_company: [Bool], their_mention: Int) -> Bool {
  if is_about_employer(words, of_company, at) { return false }
  has_spoken = speakers.makes_her_the_topic(words[..at])
  pause = words[at..].find_where(
    word => joining_words.has(word.text) or (word.text == "i" and has_spoken)
  )
  their_mention < at
    or (pause is some(size) and not is_about_employer(words, of_company, at + size))
    or words[..at].any(word => word.text == "my")
    or evidence.has_action(words[..at])
}

// As in "12 projects this year", which without its noun would be a length of service.
fn is_counted(at: Int, words: [Token]) -> Bool {
  at > 0
    and words[at].text.ends_with("s")
    and not words[at].is_capitalized
    and (words[at - 1].kind == :number or words[at - 1].text == "all")
}

// As in "I brought new dashboards to Acme", but not in "I am new Kafka to Kafka".
fn is_described(at: Int, words: [Token], keywords: Set<Text>) -> Bool {
  if not risky_adjectives.has(text_at(words, at - 1)) { return false }
  before = words[..at - 1].find_last_where(word => not keywords.has(word.stem)) else return false
  not helping_verbs.has(words[before].text) and not is_qualifier(words, before)
}
