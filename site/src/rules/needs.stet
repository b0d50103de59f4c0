// What a posting asks for.

// `label` is the posting's own wording. `id` is made of its stems, so that "mentoring" and
// "Mentored" are one skill.
pub data Skill { id: Text, label: Text }

pub type Need = skill(Skill) | both(Need, Need) | either(Need, Need)

pub table Priority | label: Str  | weight: Int {
  required         | "Required"  | 2
  preferred        | "Preferred" | 1
}

pub data Requirement { need: Need, priority: Priority }

pub fn Need.skills(self) -> List<Skill> {
  match self {
    :skill(skill) => [skill]
    :both(left, right) | :either(left, right) => left.skills() + right.skills()
  }
}
