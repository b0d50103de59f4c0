// Reads a job posting for its requirements.
import ../text/sentences
import ../text/spans { Span }
import ../text/tokens { Token, tokenize }
import ./alternatives
import ./categories { is_category }
import ./checklist { Ask, Place, without_duplicates }
import ./choices
import ./headings { Section }
import ./lists
import ./needs { Requirement }
import ./notices
import ./phrases
import ./posting_lines { Line }
import ./priorities { Wish }

// Where to look for needs that have no heading of their own.
type Guess =
  | in_prose_and_bullets
  | after(Section)
  // An unknown heading in the section `above` is taken to begin another.
  | unknown_heading(above: Section, begins: Section)
  | on_every_line

// A heading with a bullet holds until the next line with that bullet, where this section goes on.
data Outer { bullet: Text, heading: Section? }

pub fn read_posting(text: Str) -> List<Ask> {
  lines = posting_lines.lines_of(text)
  var asks = read_as(text, lines, :in_prose_and_bullets)
  if requires_nothing(asks) {
    asks = read_as(text, lines, :after(:company))
    asks = or_under_unknown_heading(asks, text, lines, :prose)
  } else if requires_nothing(
    read_as(text, lines, :unknown_heading(:prose, :aside), stops_if_required: true)
  ) {
    // All that's required is under that heading, where "3 years of SQL" mustn't hide "Kafka".
    asks = read_as(text, lines, :unknown_heading(:prose, :wants(:required)))
  }

  // If nothing reads as required and no heading is for needs, it's just the list that was pasted.
  if requires_nothing(asks) and not text.lines().any(heads_needs) {
    asks = read_as(text, lines, :on_every_line)
  }

  // Any group after the benefits is a looser guess, so it only stands if it finds an earlier need.
  loose = if asks.is_empty() { read_as(text, lines, :after(:aside)) } else { List<Ask>() }
  for above in [Section.company, :aside] {
    asks = or_under_unknown_heading(asks, text, lines, above)
  }

  if loose is [first, ..] and asks.all(ask => first.sentence.start < ask.sentence.start) {
    asks = loose
  }

  without_duplicates(alternatives.joined(text, asks))
}

// If `asks` require nothing, an unknown heading in the section `above` may begin the needs.
fn or_under_unknown_heading(asks: [Ask], text: Str, lines: [Line], above: Section) -> List<Ask> {
  if not requires_nothing(asks) { return asks }
  guessed = read_as(text, lines, :unknown_heading(above, :wants(:required)))
  if requires_nothing(guessed) { asks } else { guessed }
}

fn requires_nothing(asks: [Ask]) -> Bool { asks.all(ask => ask.requirement.priority == :preferred) }

// Whether a line is a heading for needs, even among the benefits.
fn heads_needs(line: Str) -> Bool {
  headings.heading_of(tokenize(line), false, :aside) is some(section) and not section.asks_nothing()
}

fn read_as(text: Str, lines: [Line], guess: Guess, stops_if_required: Bool = false) -> List<Ask> {
  first_section = if guess == :on_every_line { Section.wants(:required) } else { :prose }
  var asks = List<Ask>(), heading: Section? = none, has_items = false, has_lines = false
  var outer: Outer? = none
  for line in lines {
    if stops_if_required and not requires_nothing(asks) { break }
    if outer is some(list) and list.bullet == line.bullet {
      (heading, outer) = (list.heading, none)
    }

    (passage, words) = (line.span, line.words[..])
    opens_group = has_lines and line.follows_gap
    is_set_off = line.look == :heading or (line.look == :heading_if_it_opens_group and opens_group)

    // On this guess an empty line ends the opening, and an unknown heading there is for the needs.
    // Unless it's plainly a title, that heading could be a need, so it's read as one too.
    var is_title = false
    if guess is :after(opening) and heading == opening and opens_group {
      (heading, has_items) = (if is_set_off { some(Section.wants(:required)) } else { none }, false)
      is_title = is_set_off and is_category(words)
    } else if guess is :unknown_heading(above, begins)
        and heading == above
        and is_set_off
        and headings.may_begin_needs(words, above, has_lines) {
      (heading, has_items, is_title) =
        (some(begins), false, line.leads_bullets or is_category(words))
    }

    // A list with no heading above it is taken as required.
    list_section = heading else :wants(:required)
    has_lines = true
    if not line.options.is_empty() {
      asks.append(read_options(text, passage, line.options, list_section))
      has_items = true
    } else if line.subsection is not none {
      outer = Outer { bullet: line.bullet, heading }
      (heading, has_items, has_lines) = (line.subsection, false, false)
    } else if line.is_item {
      asks.append(read_passage(text, passage, list_section))
      has_items = true
    } else if headings.heading_of(words, is_set_off, list_section) is some(next) {
      (heading, outer, has_items, has_lines) = (some(next), none, false, false)
    } else if not (is_set_off and opens_group and headings.may_name_group(words)) {
      // Once a section has had bullets, a line without one is just a remark.
      listed = heading else first_section
      section = if has_items or is_title { listed.as_remark() } else { listed }
      asks.append(read_passage(text, passage, section, opens_group))
    }
  }

  asks
}

fn read_options(text: Str, lead: Span, options: [Span], section: Section) -> List<Ask> {
  lead_words = tokenize(lead.text_in(text))
  priority = priorities.wishes(lead_words, section).first()?.priority else return []
  asks = options.flat_map(option => read_passage(text, option, :wants(priority)))
  if asks.is_empty() or not choices.offers_choice(lead_words) { return asks }
  [alternatives.any_of(asks, Span { start: lead.start, end: options[options.size - 1].end })]
}

// A passage opens a group if an empty line parts it from the earlier lines of its section.
fn read_passage(
  text: Str,
  passage: Span,
  outer_section: Section,
  opens_group: Bool = false,
) -> List<Ask> {
  var asks = List<Ask>(), section = outer_section
  is_apart = opens_group or notices.is_notice(tokenize(passage.text_in(text)))

  // A posting's initials are more often a license than a name, as in "R.N. Spanish is a plus".
  for sentence in sentences.sentences_in(text, passage, has_names: false) {
    words = tokenize(sentence.text_in(text))
    if notices.is_notice(words) {
      section = section.as_remark()
      continue
    }

    // A heading on the same line, as in "Preferred: SQL", holds for just this passage.
    label = words[..label_size(words)]
    if section != :aside or opens_group or not headings.may_be_perk(label) {
      section = headings.section_named(label, false) else section
    }

    is_remark = is_apart and label.is_empty() and notices.is_about_others(words)
    read_in = if is_remark { section.as_remark() } else { section }
    asking = if label.size < words.size and is_skill(label) {
      words[..]
    } else {
      words[label.size..]
    }

    for wish in priorities.wishes(asking, read_in) {
      if ask_for(wish, text, sentence) is some(ask) { asks.push(ask) }
    }
  }

  asks
}

// As in "Spanish: native speaker", but not "Databases: MySQL" or "Nice to have: Kafka".
fn is_skill(label: [Token]) -> Bool {
  not is_category(label) and headings.section_named(label, false) is none
}

// A label leads into the skills, so "SQL: 2 years" has none.
fn label_size(words: [Token]) -> Int {
  size = 1 + (words.find_where(word => word.text == ":") else return 0)
  named = headings.section_named(words[..size], false)
  if size == words.size or named?.asks_nothing() == true { return size }
  is_label_of_skills = (size <= 3 or named is not none) and phrases.names_a_skill(words[size..])
  if is_label_of_skills and not words[..size].any(word => word.text == "one") { size } else { 0 }
}

fn ask_for(wish: Wish, text: Str, sentence: Span) -> Ask? {
  found = phrases.find_phrases(wish.words, sentence.text_in(text))
  Ask {
    requirement: Requirement { need: try lists.group(found), priority: wish.priority },
    sentence,
    places: found.flat_map(phrase => phrase.with_details()).map(phrase => Place {
      skill_id: phrase.skill.id,
      span: phrase.span.shifted(sentence.start),
    }),
  }
}
