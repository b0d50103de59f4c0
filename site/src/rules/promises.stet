// The rules that compare one letter with another. They're proved, and never run.
import ./coverage { Finding, level_of, score, standing_of }
import ./needs { Need, Requirement }

// Whether `later` only says again what the letter has already said of a skill, or says less.
spec fn is_repeat(later: Finding, said: [Finding]) -> Bool {
  any earlier in said {
    earlier.skill_id == later.skill_id and Int(later.standing) <= Int(earlier.standing)
  }
}

pub proof fn repeats_change_nothing(
  requirements: [Requirement],
  said: [Finding],
  longer: [Finding],
) {
  require every found in said { longer.has(found) }
  require every found in longer { is_repeat(found, said) or found.standing == :named }
  claim score(requirements, longer) == score(requirements, said)

  score_follows_skills(requirements, said, longer)
  score_follows_skills(requirements, longer, said)
}

pub proof fn denials_never_raise_the_score(
  requirements: [Requirement],
  said: [Finding],
  longer: [Finding],
) {
  require every found in said { longer.has(found) }
  require every found in longer { said.has(found) or found.standing == :denied }
  claim score(requirements, longer) <= score(requirements, said)

  score_follows_skills(requirements, longer, said)
}

pub proof fn evidence_never_lowers_the_score(
  requirements: [Requirement],
  said: [Finding],
  longer: [Finding],
) {
  require every found in said { longer.has(found) }
  require every found in longer { said.has(found) or found.standing == :evidenced }
  claim score(requirements, longer) >= score(requirements, said)

  score_follows_skills(requirements, said, longer)
}

spec fn is_no_better(worse: [Finding], better: [Finding]) -> Bool {
  every id: Text {
    standing_of(id, worse).level.credit <= standing_of(id, better).level.credit
  }
}

proof fn score_follows_skills(requirements: [Requirement], worse: [Finding], better: [Finding]) {
  require is_no_better(worse, better)
  claim score(requirements, worse) <= score(requirements, better)

  prove every requirement in requirements {
    level_of(requirement.need, worse).credit <= level_of(requirement.need, better).credit
  } by {
    level_follows_skills(requirement.need, worse, better)
  }
}

proof fn level_follows_skills(need: Need, worse: [Finding], better: [Finding]) {
  require is_no_better(worse, better)
  claim level_of(need, worse).credit <= level_of(need, better).credit

  if need is :both(left, right) | :either(left, right) {
    level_follows_skills(left, worse, better)
    level_follows_skills(right, worse, better)
  }
}
