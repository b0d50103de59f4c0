// Splits a sentence into clauses, which are what a denial reaches across.
import ../text/stops
import ../text/tokens { Token, phrase_at, text_at }
import ./clauses { Clause, is_statement }
import ./concessions
import ./cues { cues_in }
import ./denial_words
import ./lexicon { Hit }

pub fn clauses_of(words: [Token], hits: [Hit]) -> List<Clause> {
  hidden_starts = hits.filter_map(hit => start_after_initials(words, hit))
  concession = words.find_where(concessions.is_concession) else words.size
  plain_clauses(words)
    .flat_map(clause => parted_at(hidden_starts, clause, words, hits))
    .flat_map(clause => sides_of(clause, concession, words, hits))
}

fn plain_clauses(words: [Token]) -> List<Clause> {
  var found = List<Clause>(), start = 0
  for end in 1..=words.size {
    if end == words.size or starts_clause(words, end) {
      found.push(Clause { start, end })
      start = end
    }
  }

  found
}

// Initials can hide a sentence's end, as in "I used SQL in L.A. Kafka never came up".
fn parted_at(starts: [Int], clause: Clause, words: [Token], hits: [Hit]) -> List<Clause> {
  at = starts.first_where(start => clause.start < start < clause.end) else return [clause]
  first = Clause { ..clause, end: at }
  is_whole = is_statement(words[first.start..at]) and cues_in(words, first, hits).is_empty()
  if is_whole { [first, Clause { ..clause, start: at }] } else { [clause] }
}

// Where a skill's name starts, with a word or two like "Apache", if that's just after initials.
fn start_after_initials(words: [Token], hit: Hit) -> Int? {
  for at in reverse max(1, hit.first - 2)..hit.first + 1 {
    if not words[at].is_capitalized or words[at].is_possessive { return none }
    if stops.may_start_after_initials(words[at], words[at - 1]) { return at }
  }

  none
}

// `concession` is where the sentence first has a word like "although", or else its end.
fn sides_of(clause: Clause, concession: Int, words: [Token], hits: [Hit]) -> List<Clause> {
  if clause.end <= concession { return [clause] }
  denial = cues_in(words, clause, hits).first()?.start else clause.end
  at = concessions.second_side(words, clause, denial, hits) else return [clause]
  [Clause { ..clause, end: at }, Clause { ..clause, start: at }]
}

fn starts_clause(words: [Token], at: Int) -> Bool {
  (before, after) = (words[at - 1], text_at(words, at + 1))
  match words[at].text {
    ";" => phrase_at(words, at + 1, denial_words.instances) is none
    // "Kafka and I are" has one subject.
    "i" if after == "are" => false
    "but" => before.text is not ("all" | "anything" | "everything" | "nothing")
    "although" | "though" | "whereas" | "while" =>
      denial_words.subjects.has(after) or (before.kind == :mark and after != ",")
    else => (before.kind == :mark or before.text is "and" | "so" | "yet")
      and (denial_words.subjects.has(words[at].text)
        or (before.kind != :mark and phrase_at(words, at, denial_words.topics) is not none))
  }
}
