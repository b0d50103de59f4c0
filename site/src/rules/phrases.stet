// Picks the skills out of one requirement's words, and notes what joins each to the one before.
import ../text/little_words { is_little, is_little_or_mark }
import ../text/spans { Span }
import ../text/tokens { Token, find_phrase, has_phrase, phrase_at, text_at }
import ./categories { is_category }
import ./choices
import ./needs { Skill }
import ./posting_words

pub type Conjunction = all | any

pub type Joint =
  | comma
  | slash
  | word(Conjunction)
  // A conjunction beside a comma or a bracket, or one that starts a phrase such as "or 4 years of".
  | pause(Conjunction)
  // The only colon of a requirement, after a skill, as in "Spanish: native speaker".
  | colon
  // Any other words, such as the "in" of "dashboards in Tableau".
  | link

// "Such as" opens a list of examples, and "one of" opens a choice.
pub type Opening = nothing | examples | choice

pub data Phrase {
  skill: Skill,
  span: Span,
  joint: Joint,
  opens: Opening,
  // Whether a closing bracket follows, or words such as "or similar".
  ends_options: Bool,
  // What its brackets ask for along with it, as in "Python (Django or Flask)".
  details: List<Phrase>,
}

// It and its details, in the order of the text.
pub fn Phrase.with_details(self) -> List<Phrase> {
  [self] + @details.flat_map(detail => detail.with_details())
}

// `words` are tokens of `text`.
pub fn find_phrases(words: [Token], text: Str) -> List<Phrase> {
  is_content = mark_content(words)
  has_one_colon = words.count(word => word.text == ":") == 1
  var phrases = List<Phrase>(), gap_start = 0, at = 0, follows_skill = false
  while at < words.size {
    size = is_content[at..].find(false) else (words.size - at)
    start = at + lead_in_size(words[at..at + size])
    end = at + size
    at = end + 1
    if start == end { continue }

    filler = words[end..].first_items(is_content[end..].find(true) else words.size)
    is_skill = not is_category(words[start..end + noun_count(filler)])
    (details, taken) = if is_skill {
      details_in(words[end..], filler, text)
    } else {
      (List<Phrase>(), 0)
    }

    span = Span { start: words[start].span.start, end: words[end - 1].span.end }
    (gap, rest) = (without_measures(words[gap_start..start]), words[end + taken..])
    phrases.push(Phrase {
      skill: Skill { id: skill_id(words[start..end]), label: span.text_in(text) },
      span,
      joint: if follows_skill and has_one_colon and is_colon(gap) { :colon } else { joint_of(gap) },
      opens: opening_of(gap + words[start..end]),
      ends_options: text_at(rest, 0) == ")" or open_end_size(rest) > 0,
      details,
    })

    (gap_start, at, follows_skill) = (end + taken, end + taken, is_skill)
  }

  phrases
}

// How many of the words after a skill belong with it, as the "tool" of "a BI tool" does.
fn noun_count(filler: [Token]) -> Int {
  filler.find_where(word => word.kind != :word or is_little(word)) else filler.size
}

// The details among the words that follow a skill, and how many words it takes to reach their end.
// `filler` is those of the words that come before the next skill.
fn details_in(words: [Token], filler: [Token], text: Str) -> (List<Phrase>, Int) {
  open = filler.find_last_where(word => word.text == "(") else return ([], 0)
  close = closing_bracket(words, open)
  inside = words[open + 1..close]

  // Of several brackets that are never closed, only the last has details.
  if close == words.size and inside.any(word => word.text == "(") { return ([], 0) }
  has_details = close >= filler.size
    and is_bare_link(without_measures(filler[..open]))
    and inside.any(is_conjunction)
    and not is_conjunction(inside[0])
    and not has_phrase(inside, posting_words.example_signs)
  details = if has_details { find_phrases(inside, text) } else { List<Phrase>() }
  if details.is_empty() { ([], 0) } else { (details, min(close + 1, words.size)) }
}

// It's the end of the words if the bracket is never closed.
pub fn closing_bracket(words: [Token], open: Int) -> Int {
  var depth = 0
  for at in open..words.size {
    if words[at].text == "(" { depth += 1 } else if words[at].text == ")" { depth -= 1 }
    if depth == 0 { return at }
  }

  words.size
}

// The "or" of "SQL: 2 years, or a degree" outweighs its colon.
fn is_colon(gap: [Token]) -> Bool {
  colon = gap.find_where(word => word.text == ":") else return false
  is_bare_link(gap[..colon]) and joint_of(gap) is not :pause(_)
}

// Whether it has no "and", "or", "such as" or "one of".
fn is_bare_link(gap: [Token]) -> Bool {
  first_conjunction(gap) is none and opening_of(gap) == :nothing
}

pub fn is_conjunction(word: Token) -> Bool { word.text is "and" | "and/or" | "or" | "&" }

// Little words are left out, so that "attention to detail" is found in "attention to every detail".
pub fn skill_id(words: [Token]) -> Text {
  words.filter(word => not is_little_or_mark(word)).map(word => word.stem).join(" ")
}

pub fn names_a_skill(words: [Token]) -> Bool { mark_content(words).has(true) }

// Which words could be part of a skill's name.
fn mark_content(words: [Token]) -> List<Bool> {
  var marks = List<Bool>()
  while marks.size < words.size {
    at = marks.size
    if phrase_at(words, at, posting_words.fixed_names) is some(size) {
      marks.grow_by(size, true)
    } else if phrase_at(words, at, posting_words.padding_phrases) is some(size) {
      marks.grow_by(size, false)
    } else {
      marks.push(is_content(words, at))
    }
  }

  marks
}

fn is_content(words: [Token], at: Int) -> Bool {
  word = words[at]
  match word.kind {
    :mark => false
    :number =>
      word.text is "2d" | "3d" | "5g" | "5s" or posting_words.numbered.has(text_at(words, at - 1))
    :word => not is_little(word) and not posting_words.padding.has(word.text)
  }
}

// "Building dashboards" asks for dashboards, though "writing" by itself is a skill.
fn lead_in_size(run: [Token]) -> Int {
  first = run.first() else return 0
  if posting_words.empty_verbs.has(first.text) { return 1 }
  if run.get(1)?.kind != :word or phrase_at(run, 0, posting_words.fixed_names) is not none {
    return 0
  }

  if posting_words.making_verbs.has(first.text) or posting_words.vendors.has(first.text) {
    1
  } else {
    0
  }
}

// The bracket of "(advanced)" opens no examples, and "one or more years" offers no choice.
fn without_measures(gap: [Token]) -> List<Token> {
  var kept = List<Token>(), at = 0
  while at < gap.size {
    size = measure_size(gap, at) else 0
    if size == 0 { kept.push(gap[at]) }
    at += max(size, 1)
  }

  kept
}

// This leaves the "years" of "3 or more years", which marks a pause.
fn measure_size(gap: [Token], at: Int) -> Int? {
  (first, rest) = (gap[at], gap[at..])
  if first.text == "(" { return 1 + try rest.find_where(word => word.text == ")") }
  if at > 0 and is_time(gap[at - 1]) and first.text == "or" and text_at(rest, 1) == "more" {
    return 2
  }

  is_count = first.kind == :number or first.text is "one" | "two" | "three" | "four" | "five"
  if is_count { try rest.first_items(4).find_where(is_time) } else { none }
}

fn is_time(word: Token) -> Bool { word.text is "months" | "year" | "years" | "yrs" }

fn opening_of(words: [Token]) -> Opening {
  if choices.opens_choice(words) { return :choice }
  if has_phrase(words, posting_words.example_cues) { :examples } else { :nothing }
}

fn joint_of(gap: [Token]) -> Joint {
  if gap is [only] and only.text == "/" { return :slash }

  // In "Jira or similar trackers", the open end has a noun that can be matched.
  if not gap.is_empty() and open_end_size(gap) == gap.size { return :word(:any) }

  cue = find_phrase(gap, posting_words.choice_cues)
    else find_phrase(gap, posting_words.example_cues)
    else gap.size
  words = gap[open_end_size(gap[..cue])..cue]
  conjunction = first_conjunction(words) else {
    is_list = words.first()?.text == ","
      and cue == gap.size
      and not words.any(word => word.text == "including")
    return if is_list { :comma } else { :link }
  }

  is_pause = words.any(word => word.text is "," | "years" | ")") or text_at(gap, cue) == "("
  if is_pause { :pause(conjunction) } else { :word(conjunction) }
}

// How much of the gap's start is an open end such as "or a related", which offers nothing to match.
fn open_end_size(gap: [Token]) -> Int {
  at = gap.find_where(word => word.text is not ("," | "or" | "a" | "an" | "degree")) else return 0
  is_open = gap[..at].any(word => word.text == "or") and posting_words.open_ends.has(gap[at].text)
  if is_open or gap[at].text == "etc" { at + 1 } else { 0 }
}

fn first_conjunction(words: [Token]) -> Conjunction? {
  for at, word in words {
    match word.text {
      "or" | "and/or" | "/" => return :any
      "and" | "&" | "+" | "plus" | "well" if text_at(words, at + 1) != "/" => return :all
      else => {}
    }
  }

  none
}
