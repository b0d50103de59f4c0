// The rules that compare one letter or need with another. They're proved, and never run.
import ../text/spans { Span }
import ../text/tokens { Token, tokenize }
import ./coverage { Finding, Level, level_of, reaches, score, standing_of }
import ./lexicon { Lexicon }
import ./lists { conjunctions_of, is_plain, is_series }
import ./needs { Need, Requirement, is_all_set_aside, skills_of }
import ./phrases { Phrase }
import ./reading { read_alone, read_words }
import ./repeats { repeats_in }

// Whether `later` only says again what the letter has already said of a skill, or says less.
spec fn is_repeat(later: Finding, said: [Finding]) -> Bool {
  any earlier in said {
    earlier.skill_id == later.skill_id and Int(later.standing) <= Int(earlier.standing)
  }
}

pub proof fn repeats_change_nothing(
  requirements: [Requirement],
  said: [Finding],
  longer: [Finding],
) {
  require every found in said { longer.has(found) }
  require every found in longer { is_repeat(found, said) or found.standing == :named }
  claim score(requirements, longer) == score(requirements, said)

  score_follows_skills(requirements, said, longer)
  score_follows_skills(requirements, longer, said)
}

// Whatever the `rest` of a letter says, it scores no more than if a sentence lost its repeats.
pub proof fn repeats_in_a_sentence_never_raise_the_score(
  requirements: [Requirement],
  lexicon: Lexicon,
  sentence: Str,
  version: List<Token>,
  rest: [Finding],
  with_repeats: [Finding],
  without_repeats: [Finding],
) {
  require repeats_in(tokenize(sentence), lexicon) is :versions(versions) and versions.has(version)
  require with_repeats == rest + read_alone(sentence, lexicon).findings()
  require without_repeats
    == rest + read_words(Span { start: 0, end: sentence.size }, version, lexicon).findings()
  claim score(requirements, with_repeats) <= score(requirements, without_repeats)

  score_follows_skills(requirements, with_repeats, without_repeats)
}

spec fn is_word_for_herself(word: Token) -> Bool {
  word.text is "i" | "me" | "my" | "mine" | "myself" | "we" | "us" | "our" | "ours"
}

// Whatever the `rest` of a letter says, a sentence with no action, no result and no word for
// herself earns her nothing.
pub proof fn remarks_never_raise_the_score(
  requirements: [Requirement],
  lexicon: Lexicon,
  sentence: Str,
  rest: [Finding],
  longer: [Finding],
) {
  require read_words(Span { start: 0, end: sentence.size }, tokenize(sentence), lexicon).action
    is none
  require read_words(Span { start: 0, end: sentence.size }, tokenize(sentence), lexicon).outcome
    is none
  require every word in tokenize(sentence) { not is_word_for_herself(word) }
  require longer == rest + read_alone(sentence, lexicon).findings()
  claim score(requirements, longer) <= score(requirements, rest)

  score_follows_skills(requirements, longer, rest)
}

pub proof fn denials_never_raise_the_score(
  requirements: [Requirement],
  said: [Finding],
  longer: [Finding],
) {
  require every found in said { longer.has(found) }
  require every found in longer { said.has(found) or found.standing == :denied }
  claim score(requirements, longer) <= score(requirements, said)

  score_follows_skills(requirements, longer, said)
}

pub proof fn only_evidence_outweighs_a_denial(skill_id: Text, said: [Finding]) {
  require said.has(Finding { skill_id, standing: :denied })
  claim has_skill(skill_id, said, :claimed) == said.has(Finding { skill_id, standing: :evidenced })
}

pub proof fn evidence_never_lowers_the_score(
  requirements: [Requirement],
  said: [Finding],
  longer: [Finding],
) {
  require every found in said { longer.has(found) }
  require every found in longer { said.has(found) or found.standing == :evidenced }
  claim score(requirements, longer) >= score(requirements, said)

  score_follows_skills(requirements, said, longer)
}

spec fn has_skill(id: Str, said: [Finding], bar: Level) -> Bool {
  standing_of(id, said).level.credit >= bar.credit
}

pub proof fn any_skill_satisfies_an_or(phrases: [Phrase], said: [Finding], bar: Level) {
  require is_plain(phrases) and is_series(phrases, :any)
  claim if lists.group(phrases) returns some(need) {
    reaches(need, said, bar) == any phrase in phrases { has_skill(phrase.skill.id, said, bar) }
  }

  if lists.group(phrases) is some(need) { one_word_decides(need, said, bar) }
}

pub proof fn an_and_needs_every_skill(phrases: [Phrase], said: [Finding], bar: Level) {
  require is_plain(phrases) and is_series(phrases, :all)
  claim if lists.group(phrases) returns some(need) {
    reaches(need, said, bar) == every phrase in phrases { has_skill(phrase.skill.id, said, bar) }
  }

  if lists.group(phrases) is some(need) { one_word_decides(need, said, bar) }
}

proof fn one_word_decides(need: Need, said: [Finding], bar: Level) {
  claim if not conjunctions_of(need).has(:all) {
    reaches(need, said, bar) == any skill in skills_of(need) { has_skill(skill.id, said, bar) }
  }

  claim if not conjunctions_of(need).has(:any) {
    reaches(need, said, bar) == every skill in skills_of(need) { has_skill(skill.id, said, bar) }
  }

  if need is :both(left, right) | :either(left, right) {
    one_word_decides(left, said, bar)
    one_word_decides(right, said, bar)
  }
}

// An "and" stops asking for what's set aside, and an "or" stops accepting it.
spec fn reaches_without(need: Need, labels: [Text], said: [Finding], bar: Level) -> Bool {
  match need {
    :skill(skill) => not skill.is_among(labels) and reaches(need, said, bar)
    :both(left, right) => not is_all_set_aside(need, labels)
      and (is_all_set_aside(left, labels) or reaches_without(left, labels, said, bar))
      and (is_all_set_aside(right, labels) or reaches_without(right, labels, said, bar))
    :either(left, right) =>
      reaches_without(left, labels, said, bar) or reaches_without(right, labels, said, bar)
  }
}

pub proof fn setting_aside_keeps_ands_and_ors(
  need: Need,
  labels: [Text],
  said: [Finding],
  bar: Level,
) {
  claim (need.without(labels) is some(kept) and reaches(kept, said, bar))
    == reaches_without(need, labels, said, bar)

  if need is :both(left, right) | :either(left, right) {
    setting_aside_keeps_ands_and_ors(left, labels, said, bar)
    setting_aside_keeps_ands_and_ors(right, labels, said, bar)
  }
}

spec fn is_no_better(worse: [Finding], better: [Finding]) -> Bool {
  every id: Text {
    standing_of(id, worse).level.credit <= standing_of(id, better).level.credit
  }
}

proof fn score_follows_skills(requirements: [Requirement], worse: [Finding], better: [Finding]) {
  require is_no_better(worse, better)
  claim score(requirements, worse) <= score(requirements, better)

  prove every requirement in requirements {
    level_of(requirement.need, worse).credit <= level_of(requirement.need, better).credit
  } by {
    level_follows_skills(requirement.need, worse, better)
  }
}

proof fn level_follows_skills(need: Need, worse: [Finding], better: [Finding]) {
  require is_no_better(worse, better)
  claim level_of(need, worse).credit <= level_of(need, better).credit

  if need is :both(left, right) | :either(left, right) {
    level_follows_skills(left, worse, better)
    level_follows_skills(right, worse, better)
  }
}
