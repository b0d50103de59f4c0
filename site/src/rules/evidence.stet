// Finds the two things that turn a claim into evidence: an action, and a concrete result.
import ../text/tokens { Token, phrase_at, text_at }
import ../text/word_lists { phrase_list, word_set }

const irregular_pasts = word_set("""
  agreed beat began brought built chose cut drew drove found freed gave grew grown guaranteed held
  kept led made met oversaw overseen put ran rebuilt refereed rewrote sent set sold sped spoke
  taught took won written wrote
  """)

// These look like deeds, but describe a feeling or a quality.
const states = word_set("""
  admired advanced attached based committed dedicated delighted detailed enclosed enjoyed excited
  experienced fascinated hoped hundred impressed inspired interested liked located loved motivated
  needed noticed pleased qualified seasoned skilled talented thrilled versed wanted
  """)

// What people say of the job that they have now.
pub const present_deeds = word_set("""
  analyze automate build care coach coordinate deliver design develop handle lead maintain manage
  mentor operate oversee own process run sell serve ship supervise support teach train write
  """)

// These are deeds whatever their subject is, as in "my rewrite saved".
const effects = word_set("""
  boosted boosting cut cutting delivered doubled earned generated grew halved helped improved
  improving increased increasing lifted lifting lowered raised reduced reducing saved saving tripled
  used won
  """)

const before_verbs = word_set("also and had have i later once that then we which who")
const wishful = word_set("can could if might should will would")

const amounts = word_set("""
  billion billions doubled doubling dozen dozens eight eighteen eighty eleven fifteen fifty five
  forty four fourteen half halved halving hundred hundreds million millions nine nineteen ninety
  quadrupled seven seventeen seventy six sixteen sixty ten tenfold thirteen thirty thousand
  thousands three tripled tripling twelve twenty twice two
  """)

const honors = word_set("""
  award awards b.a b.s b.sc ba bachelor bs bsc bsn certificate certification degree diploma
  doctorate licence license m.sc mba msc patent ph.d phd prize
  """)

const months =
  word_set("january february march april june july august september october november december")

const long_times = word_set("decade decades month months year years yrs")
const range_links = phrase_list("to, or, -, –, and a")

// Whether the word at `at` is something that she did or does.
pub fn is_action(words: [Token], at: Int) -> Bool {
  (word, before) = (words[at].text, text_at(words, at - 1))
  if words[..at].last_items(2).any(earlier => wishful.has(earlier.text)) { return false }
  if word == "applied" and text_at(words, at + 1) == "for" { return false }
  if effects.has(word) { return before is not ("at" | "in" | "to") }
  if present_deeds.has(word) {
    return before is "" | "i" | "we" | "also" | "currently" | "now"
  }

  follows_subject =
    at == 0 or words[at - 1].kind == :mark or before_verbs.has(before) or before.ends_with("ly")
  follows_subject and is_past_deed(word)
}

// "Co-led" and "re-elected" go by the lists that have "led" and "elected".
pub fn bare_verb(word: Str) -> Str { word.trim_prefix("co-").trim_prefix("re-") }

pub fn is_past_deed(word: Str) -> Bool {
  verb = bare_verb(word)
  is_past = irregular_pasts.has(verb)
    or (verb.size > 3 and verb.ends_with("ed") and not verb.ends_with("eed") and not verb.has('-'))
  is_past and not states.has(verb)
}

// Whether it would be a deed after a name, as "built" and "builds" would.
pub fn is_deed_of_another(word: Str) -> Bool {
  is_past_deed(word) or (word.strip_suffix("s") is some(verb) and present_deeds.has(verb))
}

pub fn has_action(words: [Token]) -> Bool {
  for at in 0..words.size {
    if is_action(words, at) { return true }
  }

  false
}

// Whether the word at `at` is an amount or an honor. A date, a version or a length of service
// isn't.
pub fn is_result(words: [Token], at: Int) -> Bool {
  word = words[at]
  if honors.has(word.text) or is_percent_or_money(word) { return true }
  if not is_amount(word) { return false }

  not (is_date(words, at) or is_version(words, at) or is_length_of_service(words, at))
}

pub fn is_percent_or_money(word: Token) -> Bool {
  word.kind == :number and (word.text.ends_with("%") or not word.stem[0].is_digit())
}

fn is_amount(word: Token) -> Bool {
  (first, second) = word.text.cut('-')
  word.kind == :number
    or (amounts.has(first) and (second is not some(units) or units == "one" or amounts.has(units)))
}

// As "2019", "2019-21" and "2010s" do.
fn starts_with_year(word: Str) -> Bool { tokens.is_year(word.cut('-').0.trim_suffix("s")) }

fn is_date(words: [Token], at: Int) -> Bool {
  (before, after) = (text_at(words, at - 1), text_at(words, at + 1))
  is_count = after.size > 3 and after.ends_with("s") and before != "in"
  is_day = months.has(if after == "of" { text_at(words, at + 2) } else { after })

  // As in "5/6/2019" and "2019–21".
  starts_date =
    after == "/" and words[at + 1..].first_items(4).any(word => starts_with_year(word.text))
  ends_date = before is "/" | "–" and starts_with_year(text_at(words, at - 2)) and not is_count
  before is "since" | "version"
    or months.has(before)
    or is_day
    or starts_date
    or ends_date
    or (starts_with_year(words[at].text) and not is_count)
}

// As in "Python 3". A sentence's first word has a capital anyway, as in "Built 3".
fn is_version(words: [Token], at: Int) -> Bool {
  at > 1
    and words[at].kind == :number
    and words[at - 1].is_capitalized
    and not is_action(words, at - 1)
    and text_at(words, at + 1) != "hours"
}

fn is_length_of_service(words: [Token], at: Int) -> Bool {
  var first = at, last = at
  while neighbor_in_range(words, first, -1) is some(earlier) { first = earlier }
  while neighbor_in_range(words, last, 1) is some(later) { last = later }

  (before, after) = (text_at(words, first - 1), text_at(words, last + 1))
  is_long_time = words[last + 1..].first_items(2)
    .any(word => long_times.has(word.stem) or long_times.has(word.text))
  is_rate = after is "a" | "each" | "every" | "last" | "per"
  (is_long_time and not is_rate and before is not ("by" | "from" | "saved" | "saving"))
    or (before == "for" and after == "weeks")
}

// The next amount this way in "3 to 5" or "two and a half".
fn neighbor_in_range(words: [Token], at: Int, step: Int) -> Int? {
  for link in range_links {
    other = at + step * (link.size + 1)
    if words.get(other) is some(word)
        and is_amount(word)
        and phrase_at(words, min(at, other) + 1, [link]) is not none {
      return other
    }
  }

  // The parts of "twenty-five" are neighbors too.
  if words[at].text.has('-')
      and text_at(words, at + step) == words[at].text
      and is_amount(words[at + step]) {
    at + step
  } else {
    none
  }
}
