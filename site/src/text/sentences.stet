// Finds the passages of a text, and the sentences in them. text/stops decides where those end.
import ./spans { Span }
import ./stops { Source, last_word }
import ./word_lists { word_set }

// In prose, a long line runs on into the next. In a list, a capital letter starts a new item.
pub type Layout = prose | list

const bullets = "-*•·▪◦‣●○■–—>#✓✔➢➤►▶→❖◆♦□☐"

const no_break_space: Char = '\u{a0}'

// Text that was wrapped by a PDF or by mail has lines of at least this many bytes.
const wrapped_width = 50

const unfinished_words = word_set(
  "a an and any as at by for from in know never no not of on or the to used using with without"
)

// A heading may end in these, as "Nice to have" does, so they only leave prose unfinished.
const unfinished_in_prose = word_set("about except have lack learn like than touched tried use")

// Each paragraph or list item, without its bullet. Lines that were wrapped are one passage.
pub fn passages(text: Str, layout: Layout) -> List<Span> {
  var found = List<Span>(), line_start = 0, previous = "", is_in_item = false
  for line in text.split('\n') {
    content = without_bullet(line.trim())
    end = line_start + line.trim_end().size
    line_start += line.size + 1
    has_bullet = content != line.trim()
    is_hanging = is_in_item and line.starts_with(" ") and not content.is_empty()
    if not has_bullet
        and (is_hanging or runs_on(previous, content, layout))
        and found.pop() is some(begun) {
      found.push(Span { start: begun.start, end })
    } else {
      is_in_item = has_bullet and layout == :list
      if not content.is_empty() { found.push(Span { start: end - content.size, end }) }
    }

    previous = content
  }

  found
}

// An item may have both a bullet and a number, as in "• 2) Led".
fn without_bullet(line: Str) -> Str {
  var rest = line
  while without_marker(rest).size < rest.size { rest = without_marker(rest) }
  rest
}

fn without_marker(line: Str) -> Str {
  var rest = line
  if rest.next_char() is some(first) and is_bullet(first) { return line[bullet_size(line)..] }
  var size = 0
  for c in line.chars {
    if is_gap(c) { break }
    size += c.utf8_size()
  }

  if is_counter(line[..size]) { line[size + bullet_size(line[size..])..] } else { line }
}

// As in "2.", "b)" and "(3)". An "o" is what's pasted for a hollow bullet.
fn is_counter(word: Str) -> Bool {
  count =
    (word.strip_suffix(")") else word.strip_suffix(".") else return word == "o").trim_prefix("(")
  count.bytes is ['a'..='z'] or (count.size <= 2 and count.parse_digits(10) is not none)
}

// A word processor's bullets are often private characters from a symbol font.
fn is_bullet(c: Char) -> Bool { bullets.contains("{c}") or c is '\u{e000}'..='\u{f8ff}' }

fn is_gap(c: Char) -> Bool { c.is_space() or c == no_break_space }

fn bullet_size(line: Str) -> Int {
  var size = 0
  for c in line.chars {
    if not is_bullet(c) and not is_gap(c) { break }
    size += c.utf8_size()
  }

  size
}

fn runs_on(line: Str, next: Str, layout: Layout) -> Bool {
  if line.is_empty() or next.is_empty() { return false }
  if stops.ends_at_line_break(line) or stops.is_sure_opener(next.cut(' ').0) { return false }

  // A posting's headings often end like this, as "What we're looking for" does.
  ends_as_heading = last_word(line) is "for" | "know" | "on" or line.ends_with("look forward to")
  if layout == :list and line.size < wrapped_width and ends_as_heading { return false }

  if unfinished_words.has(last_word(line)) { return true }
  if layout == :prose and (unfinished_in_prose.has(last_word(line)) or next[0] is 'a'..='z') {
    return true
  }

  line.size >= wrapped_width and (layout == :prose or line.ends_with(",") or next[0] is 'a'..='z')
}

pub fn sentences(text: Str, layout: Layout) -> List<Span> {
  passages(text, layout).flat_map(passage => sentences_in(text, passage))
}

pub fn sentence_texts(prose: Str) -> List<Text> {
  sentences(prose, :prose).map(span => "{span.text_in(prose)}")
}

pub fn sentences_in(text: Str, passage: Span, source: Source = :her_writing) -> List<Span> {
  words = word_spans(text, passage)
  written = words.map(word => word.text_in(text))
  var found = List<Span>(), first = 0
  for i, word in words {
    if i == words.size - 1 or stops.ends_sentence(written[first..], i - first, source) {
      found.push(Span { start: words[first].start, end: word.end })
      first = i + 1
    }
  }

  found
}

fn word_spans(text: Str, within: Span) -> List<Span> {
  var words = List<Span>(), start: Int = within.start, at: Int = within.start
  for c in "{within.text_in(text)} ".chars {
    if is_gap(c) {
      if start < at { words.push(Span { start, end: at }) }
      start = at + c.utf8_size()
    }

    at += c.utf8_size()
  }

  words
}
