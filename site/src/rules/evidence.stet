// Finds the two things that turn a claim into evidence: an action, and a concrete result.
import ../text/tokens { Token, text_at }
import ../text/word_lists { word_set }

const irregular_pasts = word_set("""
  beat began brought built cut drew drove found gave grew grown held kept led made met oversaw
  overseen put ran rebuilt rewrote set sold sped spoke taught took won written wrote
  """)

// These look like deeds, but describe a feeling or a quality.
const states = word_set("""
  admired advanced committed dedicated delighted detailed enjoyed excited experienced fascinated
  hoped impressed inspired interested liked loved motivated need needed noticed pleased qualified
  seasoned skilled talented thrilled versed wanted
  """)

// What people say of the job that they have now.
const present_deeds = word_set("""
  analyze automate build care coach coordinate deliver design develop handle lead maintain manage
  mentor operate oversee own process run sell serve ship supervise support teach train write
  """)

// These are deeds whatever their subject is, as in "my rewrite saved".
const effects = word_set("""
  boosted boosting cut cutting delivered doubled earned generated grew halved helped improved
  improving increased increasing lifted lifting lowered raised reduced reducing saved saving tripled
  used won
  """)

const before_verbs = word_set("also and had have i later once that then we which who")
const wishful = word_set("can could if might should will would")

const amounts = word_set("""
  doubled doubling dozen dozens eight eighty eleven fifteen fifty five forty four half halved
  halving hundred hundreds million millions nine ninety quadrupled seven seventy six sixty ten
  tenfold thirty thousand thousands three tripled tripling twelve twenty twice two
  """)

const honors = word_set("""
  award awards b.a b.s b.sc ba bachelor bs bsc bsn certificate certification degree diploma
  doctorate licence license m.sc mba msc patent ph.d phd prize
  """)

const dates = word_set(
  "since version january february march april june july august september october november december"
)

const long_times = word_set("decade decades month months year years yrs")

// Whether the word at `at` is something that she did or does.
pub fn is_action(words: [Token], at: Int) -> Bool {
  (word, before) = (words[at].text, text_at(words, at - 1))
  if words[..at].last_items(2).any(earlier => wishful.has(earlier.text)) { return false }
  if word == "applied" and text_at(words, at + 1) == "for" { return false }
  if effects.has(word) { return before is not ("at" | "in" | "to") }
  if present_deeds.has(word) {
    return before is "" | "i" | "we" | "also" | "currently" | "now"
  }

  verb = word.trim_prefix("co-").trim_prefix("re-")
  is_past =
    irregular_pasts.has(verb) or (verb.size > 3 and verb.ends_with("ed") and not verb.has('-'))
  follows_subject =
    at == 0 or words[at - 1].kind == :mark or before_verbs.has(before) or before.ends_with("ly")
  is_past and follows_subject and not states.has(verb)
}

pub fn has_action(words: [Token]) -> Bool {
  for at in 0..words.size {
    if is_action(words, at) { return true }
  }

  false
}

// Whether the word at `at` is an amount or an honor. A date, a version or a length of service
// isn't.
pub fn is_result(words: [Token], at: Int) -> Bool {
  word = words[at]
  if honors.has(word.text) or is_percent_or_money(word) { return true }
  if word.kind != :number and not amounts.has(word.text) { return false }

  not (is_date(words, at) or is_version(words, at) or is_length_of_service(words, at))
}

pub fn is_percent_or_money(word: Token) -> Bool {
  word.kind == :number and (word.text.ends_with("%") or not word.stem[0].is_digit())
}

fn is_date(words: [Token], at: Int) -> Bool {
  is_year = words[at].text.cut('-').0.to_int() is some(1950..=2099)
  is_count = text_at(words, at + 1).size > 3
    and text_at(words, at + 1).ends_with("s")
    and text_at(words, at - 1) != "in"
  dates.has(text_at(words, at - 1)) or (is_year and not is_count)
}

// As in "Python 3". A sentence's first word has a capital anyway, as in "Built 3".
fn is_version(words: [Token], at: Int) -> Bool {
  at > 1
    and words[at].kind == :number
    and words[at - 1].is_capitalized
    and not is_action(words, at - 1)
    and text_at(words, at + 1) != "hours"
}

fn is_length_of_service(words: [Token], at: Int) -> Bool {
  is_long_time = words[at + 1..].first_items(2)
    .any(word => long_times.has(word.stem) or long_times.has(word.text))
  is_rate = text_at(words, at + 1) is "a" | "each" | "every" | "last" | "per"
  is_long_time
    and not is_rate
    and text_at(words, at - 1) is not ("by" | "from" | "saved" | "saving")
}
