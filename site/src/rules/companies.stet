// Finds what a sentence says of a company by its name. A company is a name with capitals that isn't
// a skill. It's spoken of where she praises it, or where it does a thing that she has no hand in.
import ../text/little_words { is_little }
import ../text/patterns { pattern_at, pattern_list }
import ../text/tokens { Token, text_at }
import ../text/word_lists { word_set }
import ./evidence { is_action }
import ./lexicon { Hit }
import ./posting_words
import ./speakers { makes_her_the_topic }

const praise = pattern_list("""
  i admire/admired/applaud/respect, and admire, have/long/always admired,
  impressed/inspired by/that/with, i appreciate/like/love how/that/what,
  i appreciate/like/love the way, congratulations
  """)

// These look like deeds, but give her no hand in what follows, as in "I learned that Acme grew".
const looking_on = word_set("""
  amazed applied appreciated discovered followed found intrigued learned noted realized researched
  watched
  """)

// These give her the credit, as in "with my pipeline" and "after I rebuilt it".
const by_her_means =
  pattern_list("from/through/under/using/with my/our, because/due/thanks of/to my/our")

const before_her_deed = pattern_list("after/because/once/that/when i/we")

// These come back to her with no "I", as in "and have built" and "SQL is my strength".
const her_verbs = pattern_list("and/but am/bring/have/know/would")
const her_claims = pattern_list("is/are my, is/are … of mine, is/are one of my")

// "Acme impressed me by growing" is still about Acme.
const feelings = word_set("amazed excited excites impressed impresses inspired inspires")

// A name after one of these isn't a subject, as in "my work at Acme saved".
const before_objects = word_set("""
  a am an at for from help helping helps in into let letting of on through to using via was with
  """)

// A résumé's line may start with one of these, as in "Latency cut by 40%".
const plain_nouns = word_set("""
  accuracy analyst automation bachelor churn conversion cost costs dashboards developer downtime
  efficiency engineer errors latency lead manager master migration performance pipeline pipelines
  productivity profit profits project queries reports results retention revenue sales team
  throughput traffic uptime
  """)

const before_verb =
  word_set("already also engineers just later now once staff still team then together twice")

const plain_verbs =
  word_set("became can cuts did does had has have helps is needs relies uses was will")

const most_words_owned = 3

// For each of a sentence's words, whether it's said of a company and not of her.
pub fn said_of_company(words: [Token], hits: [Hit]) -> List<Bool> {
  var theirs = List.filled(words.size, false), at = 0
  var praise_start: Int? = none

  // Whether a deed of hers leads up to `at`, or an opening such as "Thanks to my".
  var has_hand = pattern_at(words, 0, by_her_means) is not none
  while at < words.size {
    end = name_end(words, at)
    if end > at and is_company(words, at, end, hits) {
      has_opening = is_opening(words[..at])
      acts_alone = is_subject(words, at, end)
        and (not has_hand or has_opening or changes_topic(words, at, hits))
        and not credits_her(words, end)
      if praise_start is not none or acts_alone {
        start = praise_start else if has_opening { 0 } else { at }
        (at, praise_start, has_hand) = (turn_to_her(words, end, hits), none, false)
        theirs[start..at].fill(true)
        continue
      }
    }

    word = words[at]
    if praise_start is not none
        and (word.kind == :mark
          or word.text is "and" | "but"
          or makes_her_the_topic(words[at..at + 1])) {
      praise_start = none
    }

    if pattern_at(words, at, praise) is not none { praise_start = at }
    if praise_start is not none or word.text is "i" | "we" or looking_on.has(word.text) {
      has_hand = false
    } else if is_action(words, at) {
      has_hand = true
    }

    at = max(end, at + 1)
  }

  theirs
}

// Where a name such as "Bank of America" ends, or `start` if none starts there.
fn name_end(words: [Token], start: Int) -> Int {
  var end = start
  while is_in_name(words, end) {
    if words[end].is_possessive { return end + 1 }
    end += if text_at(words, end + 1) is "&" | "of" and is_in_name(words, end + 2) { 2 } else { 1 }
  }

  end
}

fn is_in_name(words: [Token], at: Int) -> Bool {
  word = words.get(at) else return false
  if not word.is_capitalized or is_little(word) { return false }

  // A sentence's first word has a capital anyway.
  if at > 0 or text_at(words, 1) == "has" { return true }
  not (posting_words.padding.has(word.text)
    or may_precede_verb(word)
    or word.text.ends_with("ing")
    or is_action(words, at))
}

fn may_precede_verb(word: Token) -> Bool { word.text.ends_with("ly") or before_verb.has(word.text) }

fn is_company(words: [Token], start: Int, end: Int, hits: [Hit]) -> Bool {
  product = if posting_words.vendors.has(words[start].text) { start + 1 } else { start }
  not plain_nouns.has(words[end - 1].text)
    and not hits.any(hit => hit.first <= min(product, end - 1) and start <= hit.last)
}

// Whether a verb follows the name, or what it owns, as in "Acme's Kafka platform cut".
fn is_subject(words: [Token], start: Int, end: Int) -> Bool {
  before = words[..start]

  // As in "my client Acme" and "my work as Acme's analyst".
  is_hers = before.last_items(2).any(word => word.text is "my" | "our")
    or (start > 1 and words[start - 1].text == "as" and words[end - 1].is_possessive)
  if is_hers or before_objects.has(text_at(words, start - 1)) or is_open_list(before) {
    return false
  }

  room = if words[end - 1].is_possessive { most_words_owned } else { 0 }
  rest = if text_at(words, end) == "," and text_at(words, end + 1) == "which" {
    end + 2
  } else {
    end
  }

  next = rest + (words[rest..].find_where(word => not may_precede_verb(word)) else return false)
  for word in words[next..].first_items(1 + room) {
    if word.kind == :mark or word.text is "i" | "we" { return false }
    if is_verb(word.text) { return true }
  }

  false
}

fn is_verb(word: Str) -> Bool {
  plain_verbs.has(word) or feelings.has(word) or evidence.is_deed_of_another(word)
}

// The "and" of "My move to Kafka and Flink saved" joins two names, and not two clauses.
fn is_open_list(before: [Token]) -> Bool {
  if before.last()?.text != "and" { return false }
  before.last_where(word => word.text is not ("," | "and"))?.is_capitalized == true
    and not before.any(word => word.text is "i" | "we" or plain_verbs.has(word.text))
}

// Whether the words describe the subject that follows, as "By cutting costs," and "Founded in
// 2010," do.
fn is_opening(before: [Token]) -> Bool {
  before.last()?.text == ","
    and before.find_where(word => word.text == ",") == before.size - 1
    and not makes_her_the_topic(before)
    and (not is_action(before, 0) or text_at(before, 1) is "by" | "in")
}

// Her deed carries on into ", and Acme saved $40,000", but not into a clause with a new skill.
fn changes_topic(words: [Token], name: Int, hits: [Hit]) -> Bool {
  if text_at(words, name - 1) is not (";" | "and" | "but" | "while") { return false }
  (end, hers) = (turn_to_her(words, name, hits), hits.filter(hit => hit.first < name))
  hits.any(hit => name < hit.first < end and not hers.any(own => own.skill_id == hit.skill_id))
}

// Whether the company's clause runs into her part in it, as in "saved $40,000 with my pipeline".
fn credits_her(words: [Token], start: Int) -> Bool {
  for at in start..words.size {
    if pattern_at(words, at, by_her_means) is not none { return true }
    if pattern_at(words, at, before_her_deed) is some(size) {
      deed = words[at..].first_items(size + 2)
      return evidence.has_action(deed) and not deed.any(word => looking_on.has(word.text))
    }

    if words[at - 1].text is "," | ";" or makes_her_the_topic(words[at..at + 1]) { return false }
  }

  false
}

// Where the sentence comes back to her, or else its end.
fn turn_to_her(words: [Token], start: Int, hits: [Hit]) -> Int {
  for at in start..words.size {
    if pattern_at(words, at, her_verbs) is not none { return at }
    if makes_her_the_topic(words[at..at + 1]) and not feelings.has(words[at - 1].text) { return at }
    if hits.first_where(hit => hit.first == at) is some(hit)
        and pattern_at(words, hit.last + 1, her_claims) is not none {
      return at
    }
  }

  words.size
}
