// Joins the needs that a posting offers as alternatives across a semicolon, a sentence or a line.
import ../text/spans { Span }
import ../text/tokens { text_at, tokenize }
import ./checklist { Ask }
import ./needs { Requirement }

// A `series` is a bare comma or semicolon, which means "or" only if a later break does.
type Break = word_or | series | full_stop

const oregon_cities: List<Text> = [
  "Beaverton", "Bend", "Corvallis", "Eugene", "Hillsboro", "Medford", "Portland", "Salem",
]

// `asks` are in the order of the text.
pub fn joined(text: Str, asks: [Ask]) -> List<Ask> {
  var found = List<Ask>(), end = asks.size
  for at in reverse 0..asks.size {
    if at > 0 and is_alternative(text, asks[at - 1], asks[at..end]) { continue }
    sentence = Span { start: asks[at].sentence.start, end: asks[end - 1].sentence.end }
    found.push(any_of(asks[at..end], sentence))
    end = at
  }

  found.reversed()
}

// One need, which any of these meets.
pub fn any_of(options: [Ask], sentence: Span) -> Ask {
  require not options.is_empty()

  var need = options[0].requirement.need
  for option in options[1..] { need = :either(need, option.requirement.need) }
  Ask {
    requirement: Requirement { need, priority: options[0].requirement.priority },
    sentence,
    places: options.flat_map(option => option.places),
  }
}

// Whether `ask` is one more of the `options` that follow it.
fn is_alternative(text: Str, ask: Ask, options: [Ask]) -> Bool {
  if ask.requirement.priority != options[0].requirement.priority { return false }
  match break_between(text, ask, options[0]) {
    :word_or => true
    // A series within a line doesn't take in the line above, though that ends in a semicolon too.
    :series => options is [next, after, ..]
      and (ask.sentence == next.sentence) == (next.sentence == after.sentence)
    :full_stop => false
  }
}

fn break_between(text: Str, earlier: Ask, later: Ask) -> Break {
  (start, end) = (earlier.places[earlier.places.size - 1].span.end, later.places[0].span.start)
  at = if later.sentence.start > start {
    later.sentence.start
  } else {
    start + 1 + (text[start..end].bytes.find_last(';') else return :full_stop)
  }

  // "OR" is also a state, and an operating room.
  if oregon_cities.any(city => earlier.sentence.text_in(text).ends_with("{city}, OR"))
      or later.sentence.text_in(text).starts_with("OR nurs") {
    return :full_stop
  }

  // The later line's bullet or number is left out.
  before = tokenize(text[start..at].cut_last('\n').0)
  break_at(text_at(before, before.size - 1), text_at(tokenize(text[at..end]), 0))
}

table break_at(word_before: Str, word_after: Str) -> Break {
  "or" or "and/or" | _                => :word_or
  _                | "or" or "and/or" => :word_or
  _                | "and"            => :full_stop
  "," or ";"       | _                => :series
  _                | _                => :full_stop
}
