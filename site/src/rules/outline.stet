// Follows a posting from line to line, and tells which section each line is in.
import ./categories { is_category }
import ./headings { Section }
import ./posting_lines { Line }

// What to make of the lines that no known heading accounts for. rules/posting picks the guess.
pub type Guess =
  | as_written
  // Every line above the first heading is a need, with a bullet or without.
  | bare_list
  // A section of this kind ends early, and a heading there begins the needs.
  | needs_after(Section, Ending)
  // All that `needs_after(:prose, :unknown_heading)` would take for needs is set apart.
  | without_unknown_headings

// An unknown heading ends a section unless it reads as more of the same. An empty line always does.
pub type Ending = unknown_heading | empty_line

// A line opens a group if an empty line parts it from the earlier lines of its section.
pub data Setting { section: Section, opens_group: Bool = false }

// A heading with a bullet holds until the next line with that bullet, where this section goes on.
data Outer { bullet: Text, heading: Section? }

pub type Outline {
  guess: Guess,
  heading: Section? = none,
  outer: Outer? = none,
  // Whether there have been any under the heading.
  has_lines: Bool = false,
  has_items: Bool = false,
}

pub fn Outline.new(guess: Guess) -> Outline { Outline { guess } }

// Moves on to the next line. It's none for a heading, which asks for nothing itself.
pub fn Outline.advance(edit self, line: Line) -> Setting? {
  if @outer is some(list) and list.bullet == line.bullet {
    (@heading, @outer) = (list.heading, none)
  }

  opens_group = @has_lines and line.follows_gap
  is_set_off = line.is_set_off(opens_group)
  ending = @ending_at(line, opens_group)
  if ending is not none {
    (@heading, @has_items) = (@guess.section_begun(is_set_off), false)
  }

  @has_lines = true

  // A list with no heading above it is taken as required.
  list_section = @heading else :wants(:required)
  if line.options.is_empty() and line.subsection is some(section) {
    @begin(section, Outer { bullet: line.bullet, heading: @heading })
    return none
  }

  if line.is_item or not line.options.is_empty() {
    @has_items = true
    return Setting { section: list_section }
  }

  if headings.heading_of(line.words, is_set_off, list_section) is some(section) {
    @begin(section, none)
    return none
  }

  if is_set_off and opens_group and headings.may_name_group(line.words) { return none }

  // Once a section has had bullets, a line without one is just a remark. A guessed heading is read
  // as a need too, unless it's plainly a title.
  is_remark = @has_items or (is_set_off and ending is some(kind) and is_title(line, kind))
  section = @heading else if @guess == :bare_list { Section.wants(:required) } else { :prose }
  Setting { section: if is_remark { section.as_remark() } else { section }, opens_group }
}

fn Outline.begin(edit self, heading: Section, take outer: Outer?) {
  (@heading, @outer, @has_lines, @has_items) = (heading, outer, false, false)
}

// How the section ends at this line, if the guess has it end here.
fn Outline.ending_at(self, line: Line, opens_group: Bool) -> Ending? {
  (above, ending) = match @guess {
    :as_written | :bare_list => return none
    :needs_after(section, kind) => (section, kind)
    :without_unknown_headings => (Section.prose, Ending.unknown_heading)
  }

  if @heading != above { return none }
  is_end = match ending {
    :empty_line => opens_group
    :unknown_heading =>
      line.is_set_off(opens_group) and headings.may_begin_needs(line.words, above, @has_lines)
  }

  if is_end { ending } else { none }
}

// After an empty line, one that isn't set off as a heading is back under no heading at all.
fn Guess.section_begun(self, is_set_off: Bool) -> Section? {
  if self == :without_unknown_headings { return :aside }
  if is_set_off { :wants(:required) } else { none }
}

fn is_title(line: Line, ending: Ending) -> Bool {
  (ending == :unknown_heading and line.leads_bullets) or is_category(line.words)
}
