// Reads a job posting for its requirements.
import ../text/sentences
import ../text/spans { Span }
import ../text/tokens { Token, tokenize }
import ./headings { Section }
import ./lists
import ./needs { Requirement }
import ./phrases
import ./posting_words
import ./priorities { Wish }

// A requirement, and where the posting states it and names each of its skills.
pub data Ask { requirement: Requirement, sentence: Span, places: List<Place> }
pub data Place { skill_id: Text, span: Span }

pub fn read_posting(text: Str) -> List<Ask> {
  var asks = read_from(text, :prose)

  // If nothing reads as required and there are no headings, it's just the list that was pasted.
  has_heading = text.lines().any(line => heading_of(line, false) is not none)
  if not has_heading and asks.all(ask => ask.requirement.priority == :preferred) {
    asks = read_from(text, :wants(:required))
  }

  without_repeats(asks)
}

fn read_from(text: Str, first_section: Section) -> List<Ask> {
  passages = sentences.passages(text, :list)
  var asks = List<Ask>(), heading: Section? = none, has_items = false, at = 0
  while passages.get(at) is some(passage) {
    options = passages[at + 1..].first_items(option_count(text, passages[at..]))
    at += 1 + options.size
    is_item = has_bullet(text, passage)

    // A list with no heading above it is taken as required.
    list_section = heading else :wants(:required)
    if options.is_empty() and heading_of(passage.text_in(text), is_item) is some(next) {
      (heading, has_items) = (some(next), false)
    } else if not options.is_empty() {
      asks.append(read_choice(text, passage, options, list_section))
      has_items = true
    } else if is_item {
      asks.append(read_passage(text, passage, list_section))
      has_items = true
    } else {
      // Once a section has had bullets, a line without one is just a remark.
      is_remark = has_items and heading != :aside
      section = if is_remark { Section.prose } else { heading else first_section }
      asks.append(read_passage(text, passage, section))
    }
  }

  asks
}

// What comes before a passage on its line.
fn margin(text: Str, passage: Span) -> Str {
  (first_line, later_line) = text[..passage.start].cut_last('\n')
  later_line else first_line
}

fn has_bullet(text: Str, passage: Span) -> Bool {
  bullet = margin(text, passage).trim()
  not (bullet.is_empty() or bullet.starts_with("#") or bullet == "**")
}

// If the first passage says "one of the following:", how many of the rest are its options.
fn option_count(text: Str, passages: [Span]) -> Int {
  [lead, first, ..] = passages else return 0
  words = tokenize(lead.text_in(text))
  if words.last()?.text != ":" or not tokens.has_phrase(words, posting_words.choice_cues) {
    return 0
  }

  if margin(text, first) == margin(text, lead) { return 0 }
  passages[1..].find_where(next => margin(text, next) != margin(text, first))
    else (passages.size - 1)
}

fn read_choice(text: Str, lead: Span, options: [Span], section: Section) -> List<Ask> {
  lead_words = tokenize(lead.text_in(text))
  priority = priorities.wishes(lead_words, section).first()?.priority else return []
  asks = options.flat_map(option => read_passage(text, option, :wants(priority)))
  var need = (asks.first() else return []).requirement.need
  for ask in asks[1..] { need = :either(need, ask.requirement.need) }
  sentence = Span { start: lead.start, end: options[options.size - 1].end }
  [
    Ask {
      requirement: Requirement { need, priority },
      sentence,
      places: asks.flat_map(ask => ask.places),
    },
  ]
}

fn heading_of(line: Str, is_item: Bool) -> Section? {
  words = tokenize(line)
  if is_item { return none }
  if headings.section_named(words) is some(section) { return section }
  if words.last()?.text == ":" { headings.section_hinted(words) } else { none }
}

fn read_passage(text: Str, passage: Span, outer_section: Section) -> List<Ask> {
  var asks = List<Ask>(), section = outer_section
  for sentence in sentences.sentences_in(text, passage) {
    words = tokenize(sentence.text_in(text))
    label = words[..label_size(words)]

    // A heading on the same line, as in "Preferred: SQL", holds for just this passage.
    section = headings.section_named(label) else section
    for wish in priorities.wishes(words[label.size..], section) {
      if ask_for(wish, text, sentence) is some(ask) { asks.push(ask) }
    }
  }

  asks
}

// "Databases:" is only a label, but in "SQL: 2 years" the skill comes before the colon.
fn label_size(words: [Token]) -> Int {
  size = 1 + (words.find_where(word => word.text == ":") else return 0)
  if size == words.size { return size }
  is_label = size <= 3 or headings.section_named(words[..size]) is not none
  is_label_of_skills = is_label and phrases.names_a_skill(words[size..])
  if is_label_of_skills and not words[..size].any(word => word.text == "one") { size } else { 0 }
}

fn ask_for(wish: Wish, text: Str, sentence: Span) -> Ask? {
  found = phrases.find_phrases(wish.words, sentence.text_in(text))
  Ask {
    requirement: Requirement { need: try lists.group(found), priority: wish.priority },
    sentence,
    places: found.map(phrase => Place {
      skill_id: phrase.skill.id,
      span: phrase.span.shifted(sentence.start),
    }),
  }
}

// What's asked for twice counts once, at its higher priority. Required needs come first.
fn without_repeats(asks: [Ask]) -> List<Ask> {
  var kept = List<Ask>(), seen = Set<Text>()
  for ask in asks.sorted_by(ask => Int(ask.requirement.priority)) {
    wording = ask.requirement.need.wording().lower_ascii()
    if not seen.has(wording) { kept.push(ask) }
    seen.add(wording)
  }

  kept
}

pub fn Ask.without(self, labels: [Text]) -> Ask? {
  Ask {
    ..self,
    requirement: Requirement { ..@requirement, need: try @requirement.need.without(labels) },
  }
}
