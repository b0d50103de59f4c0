// What a posting asks for.
import json { Json }
import unicode

// `label` is the posting's own wording. `id` is made of its stems, so that "mentoring" and
// "Mentored" are one skill.
pub data Skill { id: Text, label: Text }

pub type Need = skill(Skill) | both(Need, Need) | either(Need, Need)

pub table Priority | label: Str  | weight: Int {
  required         | "Required"  | 2
  preferred        | "Preferred" | 1
}

pub Priority is Json

pub data Requirement { need: Need, priority: Priority }

// Its skills from left to right, for claims to speak of.
pub spec fn skills_of(need: Need) -> [Skill] {
  claim result.size > 0

  match need {
    :skill(skill) => [skill]
    :both(left, right) | :either(left, right) => skills_of(left) + skills_of(right)
  }
}

pub fn Need.skills(self) -> List<Skill> {
  claim result == skills_of(self)

  match self {
    :skill(skill) => [skill]
    :both(left, right) | :either(left, right) => left.skills() + right.skills()
  }
}

// One step in writing a need out from left to right.
pub type Part = skill(Skill) | word_and | word_or | open | close

// Brackets go wherever an "and" and an "or" meet.
pub fn Need.parts(self) -> List<Part> {
  match self {
    :skill(skill) => [:skill(skill)]
    :both(left, right) =>
      left.parts_within(:word_and) + [Part.word_and] + right.parts_within(:word_and)
    :either(left, right) =>
      left.parts_within(:word_or) + [Part.word_or] + right.parts_within(:word_or)
  }
}

fn Need.parts_within(self, word: Part) -> List<Part> {
  is_mixed =
    (self is :both(_, _) and word == :word_or) or (self is :either(_, _) and word == :word_and)
  if is_mixed { [Part.open] + @parts() + [Part.close] } else { @parts() }
}

pub fn Need.wording(self) -> Text { @wording_with(skill => skill.label) }

pub fn Need.wording_with(self, name: fn(Skill) -> Text) -> Text {
  var text = ""
  for part in @parts() {
    match part {
      :skill(skill) => text.add(name(skill))
      :word_and => text.add(" and ")
      :word_or => text.add(" or ")
      :open => text.add("(")
      :close => text.add(")")
    }
  }

  text
}

pub fn is_quote(c: Char) -> Bool { c is '"' | '“' | '”' }

// A posting's label can hold quotes or a line break, which a name that she types can't.
pub fn plain_name(label: Str) -> Text {
  unicode.split_where(label, is_quote).flat_map(piece => unicode.words(piece)).join(" ")
}

// What two names share if they differ only in capitals.
pub fn name_key(label: Str) -> Text { unicode.fold_simple(plain_name(label)) }

pub fn Skill.is_among(self, labels: [Text]) -> Bool {
  labels.any(label => name_key(label) == name_key(@label))
}

// What two needs share just if they're the same, apart from capitals and the order within an "and"
// or an "or". Her corrections are saved under it, so its form mustn't change.
pub fn Need.key(self) -> Text {
  match self {
    :skill(skill) => "\"{name_key(skill.label)}\""
    :both(left, right) => "and({left.keys_beside(right, :word_and).sorted().join(" ")})"
    :either(left, right) => "or({left.keys_beside(right, :word_or).sorted().join(" ")})"
  }
}

// The keys of all that one run of `word`s joins.
fn Need.keys_beside(self, other: Need, word: Part) -> List<Text> {
  @keys_within(word) + other.keys_within(word)
}

fn Need.keys_within(self, word: Part) -> List<Text> {
  match self {
    :both(left, right) if word == :word_and => left.keys_beside(right, word)
    :either(left, right) if word == :word_or => left.keys_beside(right, word)
    else => [@key()]
  }
}

// The first of each skill.
pub fn distinct(skills: [Skill]) -> List<Skill> {
  claim result.is_empty() == skills.is_empty()

  var kept = List<Skill>()
  for skill in skills {
    if not kept.any(other => other.id == skill.id) { kept.push(skill) }
  }

  kept
}

pub spec fn is_all_set_aside(need: Need, labels: [Text]) -> Bool {
  every skill in skills_of(need) { skill.is_among(labels) }
}

// The need that's left once these skills are set aside, if there's any.
pub fn Need.without(self, labels: [Text]) -> Need? {
  claim (result is none) == is_all_set_aside(self, labels)
  claim skills_of(self).filter(skill => not skill.is_among(labels))
    == if result is some(kept) { skills_of(kept) } else { [] }

  // So once her skills are brought back, the need is as it was.
  claim if every skill in skills_of(self) { not skill.is_among(labels) } { result == some(self) }

  match self {
    :skill(skill) => if skill.is_among(labels) { none } else { self }
    :both(left, right) | :either(left, right) => {
      kept_left = left.without(labels) else return right.without(labels)
      kept_right = right.without(labels) else return kept_left
      if self is :both(_, _) {
        :both(kept_left, kept_right)
      } else {
        :either(kept_left, kept_right)
      }
    }
  }
}
