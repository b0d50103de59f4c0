// The rules that compare one letter or need with another. They're proved, and never run.
import ./coverage { Finding, Level, level_of, reaches, score, standing_of }
import ./needs { Need, Requirement, is_all_set_aside }

// Whether `later` only says again what the letter has already said of a skill, or says less.
spec fn is_repeat(later: Finding, said: [Finding]) -> Bool {
  any earlier in said {
    earlier.skill_id == later.skill_id and Int(later.standing) <= Int(earlier.standing)
  }
}

pub proof fn repeats_change_nothing(
  requirements: [Requirement],
  said: [Finding],
  longer: [Finding],
) {
  require every found in said { longer.has(found) }
  require every found in longer { is_repeat(found, said) or found.standing == :named }
  claim score(requirements, longer) == score(requirements, said)

  score_follows_skills(requirements, said, longer)
  score_follows_skills(requirements, longer, said)
}

pub proof fn denials_never_raise_the_score(
  requirements: [Requirement],
  said: [Finding],
  longer: [Finding],
) {
  require every found in said { longer.has(found) }
  require every found in longer { said.has(found) or found.standing == :denied }
  claim score(requirements, longer) <= score(requirements, said)

  score_follows_skills(requirements, longer, said)
}

pub proof fn evidence_never_lowers_the_score(
  requirements: [Requirement],
  said: [Finding],
  longer: [Finding],
) {
  require every found in said { longer.has(found) }
  require every found in longer { said.has(found) or found.standing == :evidenced }
  claim score(requirements, longer) >= score(requirements, said)

  score_follows_skills(requirements, said, longer)
}

// An "and" stops asking for what's set aside, and an "or" stops accepting it.
spec fn reaches_without(need: Need, labels: [Text], said: [Finding], bar: Level) -> Bool {
  match need {
    :skill(skill) => not labels.has(skill.label) and reaches(need, said, bar)
    :both(left, right) => not is_all_set_aside(need, labels)
      and (is_all_set_aside(left, labels) or reaches_without(left, labels, said, bar))
      and (is_all_set_aside(right, labels) or reaches_without(right, labels, said, bar))
    :either(left, right) =>
      reaches_without(left, labels, said, bar) or reaches_without(right, labels, said, bar)
  }
}

pub proof fn setting_aside_keeps_ands_and_ors(
  need: Need,
  labels: [Text],
  said: [Finding],
  bar: Level,
) {
  claim (need.without(labels) is some(kept) and reaches(kept, said, bar))
    == reaches_without(need, labels, said, bar)

  if need is :both(left, right) | :either(left, right) {
    setting_aside_keeps_ands_and_ors(left, labels, said, bar)
    setting_aside_keeps_ands_and_ors(right, labels, said, bar)
  }
}

spec fn is_no_better(worse: [Finding], better: [Finding]) -> Bool {
  every id: Text {
    standing_of(id, worse).level.credit <= standing_of(id, better).level.credit
  }
}

proof fn score_follows_skills(requirements: [Requirement], worse: [Finding], better: [Finding]) {
  require is_no_better(worse, better)
  claim score(requirements, worse) <= score(requirements, better)

  prove every requirement in requirements {
    level_of(requirement.need, worse).credit <= level_of(requirement.need, better).credit
  } by {
    level_follows_skills(requirement.need, worse, better)
  }
}

proof fn level_follows_skills(need: Need, worse: [Finding], better: [Finding]) {
  require is_no_better(worse, better)
  claim level_of(need, worse).credit <= level_of(need, better).credit

  if need is :both(left, right) | :either(left, right) {
    level_follows_skills(left, worse, better)
    level_follows_skills(right, worse, better)
  }
}
