// Cuts a posting into lines, and notes how each is laid out. None of this depends on a guess, so
// it's done once, however many ways the posting is then read.
import ../text/sentences
import ../text/spans { Span }
import ../text/stops { has_stop }
import ../text/tokens { Token, tokenize }
import ./choices
import ./headings { Section }

// Whether a line is laid out as a heading. For some, that takes an empty line above them too.
pub type Look = plain | heading | heading_if_it_opens_group

// A line that was wrapped is one Line.
pub data Line {
  span: Span,
  words: List<Token>,
  look: Look,
  is_item: Bool,
  bullet: Text,
  follows_gap: Bool,
  leads_bullets: Bool,
  // The section that it begins, if it's a heading with a bullet.
  subsection: Section?,
  // What's under it, if it's a lead like "one of the following:". Those aren't Lines of their own.
  options: List<Span>,
}

pub fn Line.is_set_off(self, opens_group: Bool) -> Bool {
  @look == :heading or (@look == :heading_if_it_opens_group and opens_group)
}

pub fn lines_of(text: Str) -> List<Line> {
  passages = sentences.passages(text, :list)
  var lines = List<Line>(), at = 0
  while passages.get(at) is some(passage) {
    words = tokenize(passage.text_in(text))
    subsection = bulleted_heading(text, passages, at, words)
    options = passages[at + 1..].first_items(option_count(text, passages[at..], words))
    lines.push(Line {
      span: passage,
      words,
      look: look_of(text, passages[at..]),
      is_item: has_bullet(text, passage),
      bullet: bullet_of(text, passage),
      follows_gap: follows_gap(text, passage),
      leads_bullets: passages.get(at + 1) is some(next) and has_bullet(text, next),
      subsection,
      options,
    })

    at += 1 + options.size
  }

  lines
}

// The first passage is set off as a heading by a mark, by the bullets that follow it, or by being
// the first line of a later group.
fn look_of(text: Str, passages: [Span]) -> Look {
  [passage, next, ..] = passages else return :plain
  line = passage.text_in(text)
  if has_stop(line) or has_bullet(text, passage) { return :plain }
  is_marked = line.ends_with(":") or not margin(text, passage).is_blank()
  if is_marked or has_bullet(text, next) { return :heading }
  has_body = not follows_gap(text, next) or has_stop(next.text_in(text))
  if has_body { :heading_if_it_opens_group } else { :plain }
}

// Whether an empty line comes before it.
fn follows_gap(text: Str, passage: Span) -> Bool {
  before = text[..passage.start - margin(text, passage).size]
  before[before.trim_end().size..].bytes.count(byte => byte == '\n') > 1
}

// What comes before a passage on its line.
fn margin(text: Str, passage: Span) -> Str {
  (first_line, later_line) = text[..passage.start].cut_last('\n')
  later_line else first_line
}

const numbering = ascii_set("0123456789.) ")

// The marks before "## Perks" or "**1. Perks**" are a heading's.
fn has_bullet(text: Str, passage: Span) -> Bool {
  bullet = margin(text, passage).trim()
  not (bullet.is_empty() or bullet.starts_with("#") or bullet.trim_chars(numbering) == "**")
}

// What the items of one list share, which is their margin without its number or letter.
fn bullet_of(text: Str, passage: Span) -> Text {
  var bullet = ""
  for c in margin(text, passage).chars {
    if c is not ('0'..='9' | 'a'..='z') { bullet.push_char(c) }
  }

  bullet
}

// As "2. Benefits" is, if the lines around it aren't items of the same list.
fn bulleted_heading(text: Str, passages: [Span], at: Int, words: [Token]) -> Section? {
  [passage, next, ..] = passages[at..] else return none
  if not has_bullet(text, passage) or bullet_of(text, next) == bullet_of(text, passage) {
    return none
  }

  is_last_item = (at > 0 and bullet_of(text, passages[at - 1]) == bullet_of(text, passage))
    or (bullet_of(text, passage).trim() is "-" | "•" and not has_bullet(text, next))
  if not headings.has_section_title(words) or (is_last_item and words.last()?.text != ":") {
    return none
  }

  headings.section_named(words, false)
}

// If the first passage is a lead like "one of the following:", how many of the rest are under it.
fn option_count(text: Str, passages: [Span], words: [Token]) -> Int {
  [lead, first, ..] = passages else return 0
  if words.last()?.text != ":" or not choices.has_count(words) { return 0 }
  if bullet_of(text, first) == bullet_of(text, lead) { return 0 }
  passages[1..].find_where(next => bullet_of(text, next) != bullet_of(text, first))
    else (passages.size - 1)
}
