// How far the things that a letter says go toward what a posting asks for.
import ./needs { Need, Requirement }

pub table Level | label: Str  | credit: Int {
  left_out      | "Left out"  | 0
  claimed       | "Claimed"   | 1
  evidenced     | "Evidenced" | 3
}

// What a letter says of a skill. When it says several things, the one that's latest here stands.
// So saying a skill again can't take back a denial, and only evidence can. A skill is overused in a
// sentence that has too many repeats to read. Those could hide a denial, so it weighs as one.
pub table Standing | label: Str   | level: Level {
  absent           | "Left out"   | :left_out
  named            | "Only named" | :left_out
  claimed          | "Claimed"    | :claimed
  overused         | "Overused"   | :left_out
  denied           | "Denied"     | :left_out
  evidenced        | "Evidenced"  | :evidenced
}

// A denial never counts as having the skill, and nor does anything else but a claim or evidence.
claim every standing: Standing {
  (standing.level == :evidenced) == (standing == :evidenced)
    and (standing.level == :claimed) == (standing == :claimed)
}

// How much good it does her. A denial is worse than silence, since it outweighs her claims.
pub fn Standing.merit(self) -> Int {
  if self is :overused | :denied { -1 } else { @level.credit }
}

pub data Finding { skill_id: Text, standing: Standing }

pub fn standing_of(skill_id: Str, findings: [Finding]) -> Standing {
  claim result == :absent
    or any found in findings { found.skill_id == skill_id and found.standing == result }
  claim every found in findings {
    found.skill_id != skill_id or Int(found.standing) <= Int(result)
  }

  var standing = Standing.absent
  for found in findings {
    if found.skill_id == skill_id and Int(found.standing) > Int(standing) {
      standing = found.standing
    }
  }

  standing
}

// The meaning of "and" and "or": whether a need is met at least as well as `bar`.
pub spec fn reaches(need: Need, findings: [Finding], bar: Level) -> Bool {
  match need {
    :skill(skill) => standing_of(skill.id, findings).level.credit >= bar.credit
    :both(left, right) => reaches(left, findings, bar) and reaches(right, findings, bar)
    :either(left, right) => reaches(left, findings, bar) or reaches(right, findings, bar)
  }
}

pub fn level_of(need: Need, findings: [Finding]) -> Level {
  claim every bar: Level {
    (result.credit >= bar.credit) == reaches(need, findings, bar)
  }

  match need {
    :skill(skill) => standing_of(skill.id, findings).level
    :both(left, right) => weaker(level_of(left, findings), level_of(right, findings))
    :either(left, right) => stronger(level_of(left, findings), level_of(right, findings))
  }
}

fn weaker(a: Level, b: Level) -> Level {
  if a.credit <= b.credit { a } else { b }
}

pub fn stronger(a: Level, b: Level) -> Level {
  if a.credit >= b.credit { a } else { b }
}

fn worth(requirement: Requirement, level: Level) -> Int {
  claim result
    == (if requirement.priority == :required { 2 } else { 1 }) * match level {
      :evidenced => 3
      :claimed => 1
      :left_out => 0
    }

  requirement.priority.weight * level.credit
}

pub fn points(requirements: [Requirement], findings: [Finding]) -> Int {
  requirements.sum(requirement => worth(requirement, level_of(requirement.need, findings)))
}

pub fn possible_points(requirements: [Requirement]) -> Int {
  requirements.sum(requirement => worth(requirement, :evidenced))
}

// The share of the possible points, out of 100. It rounds down, so 100 means that nothing is left.
pub fn score(requirements: [Requirement], findings: [Finding]) -> Int {
  claim 0 <= result <= 100
  claim (result == 100)
    == (requirements.size > 0
      and every requirement in requirements { level_of(requirement.need, findings) == :evidenced })

  possible = possible_points(requirements)
  if possible == 0 { 0 } else { points(requirements, findings) * 100 / possible }
}
