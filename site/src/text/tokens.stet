// Splits text into words and the marks that matter, each with its place and its stem.
import unicode
import ./spans { Span }
import ./stems
import ./word_lists { word_set }

pub type Kind = word | number | mark

// `text` is in lower case. In a compound such as "no-code", each part is a token with its own span
// and stem, but has the whole compound as its text. So the parts are found by their stems, and that
// "no" is never taken for the word "no".
pub data Token {
  kind: Kind,
  text: Text,
  stem: Text,
  span: Span,
  is_capitalized: Bool,
  is_possessive: Bool = false,
}

const marks = ",;:()/&+?—–-"

// A slash usually means "or", but it's part of these names.
const slashed_names: List<Text> = [
  "a/b", "and/or", "ci/cd", "i/o", "pl/sql", "tcp/ip", "w/o", "24/7",
]

// These name a tool, unless they're used as plain words, as in "I excel" or "to go".
const ambiguous_names = word_set("excel express go react rust spark spring swift word")

// Written in capitals, these are names and not little words.
const acronyms = word_set("CAN IT OR US WHO")

const before_plain_words =
  word_set("a also always can could i must really should that they to we who will would")

const after_plain_words = word_set("above back beyond further of through to under")

// A name soon after one of these is a verb, as in "helped 30 students excel".
const enablers = word_set("help helped helping helps let letting")
const before_names = word_set("in learn on use used using with")

const bare_negatives = word_set("""
  aint arent cannot cant couldnt didnt doesnt dont hadnt hasnt havent isnt mustnt shouldnt wasnt
  werent wont wouldnt
  """)

pub fn tokenize(text: Str) -> List<Token> {
  var tokens = List<Token>(), at = 0
  while char_at(text, at) is some(c) {
    span = Span { start: at, end: max(word_end(text, at), at + c.utf8_size()) }
    if starts_word(text, at) {
      tokens.append(word_tokens(text, span))
    } else if marks.contains(span.text_in(text)) {
      tokens.push(Token { kind: :mark, text: "{c}", stem: "{c}", span, is_capitalized: false })
    }

    at = span.end
  }

  for i in 0..tokens.size {
    // Capitals keep such a stem apart from the plain word's.
    if is_ambiguous_name(tokens, i, text) or means_now(tokens, i) or is_acronym(tokens[i], text) {
      tokens[i].stem = tokens[i].stem.upper_ascii()
    }

    if is_changed_by_compound(tokens[i], text) { tokens[i].stem.push('-') }
  }

  tokens
}

fn char_at(text: Str, at: Int) -> Char? {
  var rest = try text.slice(at, text.size)
  rest.next_char()
}

// Beyond ASCII, the blocks of punctuation, symbols and emoji are all that's left out.
pub fn is_letter_or_digit(c: Char) -> Bool {
  c is 'a'..='z' | 'A'..='Z' | '0'..='9' | '\u{c0}'..='\u{1fff}' | '\u{3040}'..='\u{d7ff}'
    or c is '\u{fb00}'..='\u{fb04}'
}

fn is_hyphen(c: Char) -> Bool { c is '-' | '\u{2010}' | '\u{2011}' }

fn is_letter_or_digit_at(text: Str, at: Int) -> Bool {
  char_at(text, at) is some(c) and is_letter_or_digit(c)
}

fn is_digit_at(text: Str, at: Int) -> Bool { text.get(at) is some('0'..='9') }

fn starts_word(text: Str, at: Int) -> Bool {
  c = char_at(text, at) else return false
  match c {
    '$' | '£' | '€' | '¥' | '₹' => is_digit_at(text, at + c.utf8_size())
    '.' => text[at..].first_bytes(4).equals_no_case_ascii(".net")
    else => is_letter_or_digit(c)
  }
}

// Returns `start` if no word starts there.
fn word_end(text: Str, start: Int) -> Int {
  if not starts_word(text, start) { return start }
  for name in slashed_names {
    end = start + name.size
    if text[start..].first_bytes(name.size).equals_no_case_ascii(name)
        and not is_letter_or_digit_at(text, end) {
      return end
    }
  }

  var at = start
  while char_at(text, at) is some(c) and (at == start or continues_word(text, at, c)) {
    at += c.utf8_size()
  }

  at
}

fn continues_word(text: Str, at: Int, c: Char) -> Bool {
  is_inside = is_letter_or_digit_at(text, at + c.utf8_size())
  if text[at - 1] is '+' | '#' { return c == '+' }
  match c {
    '.' | '\'' | '’' | '‘' | '`' | '´' | '′' | '&' | '\u{ad}' | '\u{2060}' => is_inside
    '+' | '#' | '%' => not is_inside or is_digit_at(text, at + 1)
    ',' => is_digit_at(text, at - 1) and is_digit_at(text, at + 1)
    else => is_letter_or_digit(c) or (is_hyphen(c) and is_inside)
  }
}

fn word_tokens(text: Str, span: Span) -> List<Token> {
  written = span.text_in(text)
  whole = lowered(written)
  if spelled_out(whole) is some(words) {
    is_possessive = whole.ends_with("'s")
    return words.map(word => Token { ..token(word, word, span, written), is_possessive })
  }

  var parts = List<Token>(), start = span.start, end = span.start
  for c in "{written}-".chars {
    if is_hyphen(c) {
      parts.push(token(whole, lowered(text[start..end]), Span { start, end }, text[start..end]))
      start = end + c.utf8_size()
    }

    end += c.utf8_size()
  }

  parts
}

fn token(whole: Str, part: Str, span: Span, written: Str) -> Token {
  first = char_at(part, 0) else panic("a word is never empty")
  is_number = first.is_digit() or not (is_letter_or_digit(first) or first == '.')
  Token {
    kind: if is_number { :number } else { :word },
    text: whole,
    stem: stems.stem(part),
    span,
    is_capitalized: written[0] is 'A'..='Z',
  }
}

fn lowered(word: Str) -> Text {
  var lower = ""
  for c in word.chars {
    match c {
      '’' | '‘' | 'ʼ' | '`' | '´' | '′' => lower.push('\'')
      // A PDF has ligatures, and marks that show only where a word may or may not be broken.
      '\u{fb00}' => lower.add("ff")
      '\u{fb01}' => lower.add("fi")
      '\u{fb02}' => lower.add("fl")
      '\u{fb03}' => lower.add("ffi")
      '\u{fb04}' => lower.add("ffl")
      '\u{ad}' | '\u{2060}' => {}
      else => lower.push_char(if is_hyphen(c) { '-' } else { unicode.lower_char(c) })
    }
  }

  lower
}

// The words that a contraction stands for, or none if `word` isn't one.
fn spelled_out(word: Str) -> List<Text>? {
  if word is "can't" | "cannot" | "cant" { return ["can", "not"] }
  if word == "w/o" { return ["without"] }
  if bare_negatives.has(word) { return [word.trim_suffix("nt"), "not"] }
  if word.strip_suffix("n't") is some(verb) and not verb.is_empty() { return [verb, "not"] }
  (start, ending) = word.cut_last('\'')
  if start.is_empty() { return none }
  match try ending {
    "m" => [start, "am"]
    "ve" => [start, "have"]
    "re" => [start, "are"]
    "ll" => [start, "will"]
    "d" => [start, "would"]
    "s" => [start]
    else => none
  }
}

fn is_ambiguous_name(tokens: [Token], at: Int, text: Str) -> Bool {
  word = tokens[at]
  if not ambiguous_names.has(word.span.text_in(text).lower_ascii()) { return false }
  if word.text.has('-') { return word.is_capitalized and not word.text.contains("-to") }
  (before, after) = (text_at(tokens, at - 1), text_at(tokens, at + 1))
  if word.text == "spring" and (before == "last" or is_year(after)) { return false }

  if word.is_capitalized and at > 0 { return true }
  if before_plain_words.has(before) or after_plain_words.has(after) { return false }
  if at == 0 or before_names.has(before) or tokens[at - 1].kind != :word { return true }
  not tokens[..at].last_items(3).any(earlier => enablers.has(earlier.text))
    and not (word.text == "excel" and after is "as" | "at" | "in")
}

pub fn is_year(word: Str) -> Bool { word.to_int() is some(1950..=2099) }

fn is_acronym(word: Token, text: Str) -> Bool {
  word.is_capitalized and not word.text.has('-') and acronyms.has(word.span.text_in(text))
}

// "Non-SQL" and "C-suite" don't name SQL or C, as "SQL-based" would.
fn is_changed_by_compound(word: Token, text: Str) -> Bool {
  if not word.text.has('-') { return false }
  (whole, part) = ("{word.text}-", lowered(word.span.text_in(text)))
  ["non-{part}-", "no-{part}-", "{part}-free-"].any(start => whole.starts_with(start))
    or (part == "c" and word.text is "c-level" | "c-section" | "c-sections" | "c-suite")
}

// The "present" of "2022–present" has nothing to do with presenting.
fn means_now(tokens: [Token], at: Int) -> Bool {
  tokens[at].text.ends_with("-present")
    or (tokens[at].text == "present"
      and (at == tokens.size - 1 or text_at(tokens, at - 1) is "-" | "–" | "at" | "my" | "the"))
}

// It's empty past either end, so that a rule can look at a token's neighbors without a check.
pub fn text_at(tokens: [Token], at: Int) -> Str {
  if 0 <= at < tokens.size { tokens[at].text } else { "" }
}

// The number of words in the first of `phrases` that starts at `at`.
pub fn phrase_at(tokens: [Token], at: Int, phrases: [List<Text>]) -> Int? {
  for phrase in phrases {
    var matched = 0
    while matched < phrase.size and text_at(tokens, at + matched) == phrase[matched] {
      matched += 1
    }

    if matched == phrase.size { return matched }
  }

  none
}

// Where the first of `phrases` to be found starts.
pub fn find_phrase(tokens: [Token], phrases: [List<Text>]) -> Int? {
  for at in 0..tokens.size {
    if phrase_at(tokens, at, phrases) is not none { return at }
  }

  none
}

pub fn has_phrase(tokens: [Token], phrases: [List<Text>]) -> Bool {
  find_phrase(tokens, phrases) is not none
}
