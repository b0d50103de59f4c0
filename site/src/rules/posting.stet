// Reads a job posting for its requirements. rules/posting_lines has its layout, and rules/outline
// says which section each line is in.
import ../text/sentences
import ../text/spans { Span }
import ../text/tokens { Token, tokenize }
import ./alternatives
import ./categories { is_category }
import ./checklist { Ask, Place, without_duplicates }
import ./choices
import ./headings { Section }
import ./lists
import ./needs { Requirement }
import ./notices
import ./outline { Guess, Outline, Setting }
import ./phrases
import ./posting_lines { Line }
import ./priorities { Wish }

data Posting { text: Str, lines: List<Line> }

pub fn read_posting(text: Str) -> List<Ask> {
  posting = Posting { text, lines: posting_lines.lines_of(text) }
  without_duplicates(alternatives.joined(text, posting.best_reading()))
}

// A guess can take duties or benefits for needs. So the readings go from the surest to the loosest,
// and the first that finds a required need wins.
fn Posting.best_reading(self) -> List<Ask> {
  // 1. As it's written. What's required under an unknown heading isn't enough, since there "3 years
  // of SQL" would be found and would hide a bare "Kafka".
  written = @read_as(:as_written)
  if has_required(written) and @requires_outside_unknown_headings() { return written }

  // 2. With the needs after an empty line in the company's part, or else under an unknown heading
  // among the duties. If 1 found a requirement, it was under that heading.
  early = if has_required(written) {
    @read_as(:needs_after(:prose, :unknown_heading))
  } else {
    @or_under_unknown_heading(@read_as(:needs_after(:company, :empty_line)), :prose)
  }

  if has_required(early) { return early }

  // 3. As just the list that was pasted, unless it has a heading for needs. This stands, with only
  // its preferred needs, if nothing below finds more.
  plain = if @text.lines().any(heads_needs) { early } else { @read_as(:bare_list) }

  // 4. With the needs under an unknown heading after the company, or else after the benefits.
  late = @or_under_unknown_heading(@or_under_unknown_heading(plain, :company), :aside)
  if not plain.is_empty() { return late }

  // 5. With the needs after any empty line in the benefits. That's so loose that it's only tried if
  // 3 found no need at all, and only beats 4 by finding an earlier one.
  loose = @read_as(:needs_after(:aside, :empty_line))
  is_earlier = loose is [first, ..] and late.all(ask => first.sentence.start < ask.sentence.start)
  if is_earlier { loose } else { late }
}

// If `asks` have nothing required, an unknown heading in the section `above` may begin the needs.
fn Posting.or_under_unknown_heading(self, take asks: List<Ask>, above: Section) -> List<Ask> {
  if has_required(asks) { return asks }
  guessed = @read_as(:needs_after(above, :unknown_heading))
  if has_required(guessed) { guessed } else { asks }
}

fn has_required(asks: [Ask]) -> Bool { asks.any(ask => ask.requirement.priority == :required) }

// Whether a line is a heading for needs, even among the benefits.
fn heads_needs(line: Str) -> Bool {
  headings.heading_of(tokenize(line), false, :aside) is some(section) and not section.asks_nothing()
}

fn Posting.requires_outside_unknown_headings(self) -> Bool {
  var walk = Outline(:without_unknown_headings)
  for line in @lines {
    setting = walk.advance(line) else continue
    if has_required(read_line(@text, line, setting)) { return true }
  }

  false
}

fn Posting.read_as(self, guess: Guess) -> List<Ask> {
  var asks = List<Ask>(), walk = Outline(guess)
  for line in @lines {
    setting = walk.advance(line) else continue
    asks.append(read_line(@text, line, setting))
  }

  asks
}

fn read_line(text: Str, line: Line, setting: Setting) -> List<Ask> {
  if line.options.is_empty() { return read_passage(text, line.span, setting) }
  priority = priorities.wishes(line.words, setting.section).first()?.priority else return []
  wanted = Setting { section: :wants(priority) }
  asks = line.options.flat_map(option => read_passage(text, option, wanted))
  if asks.is_empty() or not choices.offers_choice(line.words) { return asks }
  end = line.options[line.options.size - 1].end
  [alternatives.any_of(asks, Span { start: line.span.start, end })]
}

fn read_passage(text: Str, passage: Span, setting: Setting) -> List<Ask> {
  var asks = List<Ask>(), section = setting.section
  is_apart = setting.opens_group or notices.is_notice(tokenize(passage.text_in(text)))
  for sentence in sentences.sentences_in(text, passage, source: :posting) {
    words = tokenize(sentence.text_in(text))
    if notices.is_notice(words) {
      section = section.as_remark()
      continue
    }

    // A heading on the same line, as in "Preferred: SQL", holds for just this passage.
    label = words[..label_size(words)]
    if section != :aside or setting.opens_group or not headings.may_be_perk(label) {
      section = headings.section_named(label, false) else section
    }

    is_remark = is_apart and label.is_empty() and notices.is_about_others(words)
    read_in = if is_remark { section.as_remark() } else { section }
    asking = if label.size < words.size and is_skill(label) {
      words[..]
    } else {
      words[label.size..]
    }

    for wish in priorities.wishes(asking, read_in) {
      if ask_for(wish, text, sentence) is some(ask) { asks.push(ask) }
    }
  }

  asks
}

// As in "Spanish: native speaker", but not "Databases: MySQL" or "Nice to have: Kafka".
fn is_skill(label: [Token]) -> Bool {
  not is_category(label) and headings.section_named(label, false) is none
}

// A label leads into the skills, so "SQL: 2 years" has none.
fn label_size(words: [Token]) -> Int {
  size = 1 + (words.find_where(word => word.text == ":") else return 0)
  named = headings.section_named(words[..size], false)
  if size == words.size or named?.asks_nothing() == true { return size }
  is_label_of_skills = (size <= 3 or named is not none) and phrases.names_a_skill(words[size..])
  if is_label_of_skills and not words[..size].any(word => word.text == "one") { size } else { 0 }
}

fn ask_for(wish: Wish, text: Str, sentence: Span) -> Ask? {
  found = phrases.find_phrases(wish.words, sentence.text_in(text))
  Ask {
    requirement: Requirement { need: try lists.group(found), priority: wish.priority },
    sentence,
    places: found.flat_map(phrase => phrase.with_details()).map(phrase => Place {
      skill_id: phrase.skill.id,
      span: phrase.span.shifted(sentence.start),
    }),
  }
}
