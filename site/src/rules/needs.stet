// What a posting asks for.

// `label` is the posting's own wording. `id` is made of its stems, so that "mentoring" and
// "Mentored" are one skill.
pub data Skill { id: Text, label: Text }

pub type Need = skill(Skill) | both(Need, Need) | either(Need, Need)

pub table Priority | label: Str  | weight: Int {
  required         | "Required"  | 2
  preferred        | "Preferred" | 1
}

pub data Requirement { need: Need, priority: Priority }

// Its skills from left to right, for claims to speak of.
pub spec fn skills_of(need: Need) -> [Skill] {
  claim result.size > 0

  match need {
    :skill(skill) => [skill]
    :both(left, right) | :either(left, right) => skills_of(left) + skills_of(right)
  }
}

pub fn Need.skills(self) -> List<Skill> {
  claim result == skills_of(self)

  match self {
    :skill(skill) => [skill]
    :both(left, right) | :either(left, right) => left.skills() + right.skills()
  }
}

// One step in writing a need out from left to right.
pub type Part = skill(Skill) | word_and | word_or | open | close

// Brackets go wherever an "and" and an "or" meet.
pub fn Need.parts(self) -> List<Part> {
  match self {
    :skill(skill) => [:skill(skill)]
    :both(left, right) =>
      left.parts_within(:word_and) + [Part.word_and] + right.parts_within(:word_and)
    :either(left, right) =>
      left.parts_within(:word_or) + [Part.word_or] + right.parts_within(:word_or)
  }
}

fn Need.parts_within(self, word: Part) -> List<Part> {
  is_mixed =
    (self is :both(_, _) and word == :word_or) or (self is :either(_, _) and word == :word_and)
  if is_mixed { [Part.open] + @parts() + [Part.close] } else { @parts() }
}

pub fn Need.wording(self) -> Text {
  var text = ""
  for part in @parts() {
    match part {
      :skill(skill) => text.add(skill.label)
      :word_and => text.add(" and ")
      :word_or => text.add(" or ")
      :open => text.add("(")
      :close => text.add(")")
    }
  }

  text
}

// The first of each skill.
pub fn distinct(skills: [Skill]) -> List<Skill> {
  claim result.is_empty() == skills.is_empty()

  var kept = List<Skill>()
  for skill in skills {
    if not kept.any(other => other.id == skill.id) { kept.push(skill) }
  }

  kept
}

pub spec fn is_all_set_aside(need: Need, labels: [Text]) -> Bool {
  every skill in skills_of(need) { labels.has(skill.label) }
}

// The need that's left once these skills are set aside, if there's any.
pub fn Need.without(self, labels: [Text]) -> Need? {
  claim (result is none) == is_all_set_aside(self, labels)
  claim skills_of(self).filter(skill => not labels.has(skill.label))
    == if result is some(kept) { skills_of(kept) } else { [] }

  // So once her skills are brought back, the need is as it was.
  claim if every skill in skills_of(self) { not labels.has(skill.label) } { result == some(self) }

  match self {
    :skill(skill) => if labels.has(skill.label) { none } else { self }
    :both(left, right) | :either(left, right) => {
      kept_left = left.without(labels) else return right.without(labels)
      kept_right = right.without(labels) else return kept_left
      if self is :both(_, _) {
        :both(kept_left, kept_right)
      } else {
        :either(kept_left, kept_right)
      }
    }
  }
}
