import ./helpers { shown }

// The words of `sentence` that name `skill`.
fn found(skill: Str, sentence: Str, groups: List<Group> = synonyms.starter_groups()) -> List<Text> {
  words = tokenize(sentence)
  hits = Lexicon([Skill { id: term_id(skill), label: skill }], groups).hits(words)
  hits.map(hit => "{sentence[words[hit.first].span.start..words[hit.last].span.end]}")
}

test "a skill is found by its stems, in any order" {
  expect found("mentoring", "I mentored two interns") == ["mentored"]
  expect found("project management", "I managed three large projects")
    == ["managed three large projects"]
  expect found("Python", "Python-based tools, in python") == ["Python", "python"]
}

test "part of a word or of a phrase isn't the skill" {
  expect found("Java", "I write JavaScript").is_empty()
  expect found("C", "I write C++ and C#").is_empty()
  expect found("R", "I worked in R&D").is_empty()
  expect found("presenting", "Analyst, 2022–present, Leeds").is_empty()
  expect found("Go", "I am ready to go").is_empty()
  expect found("Excel", "I excel at this, and excelled at that").is_empty()
  expect found("data modeling", "I like data, and models").is_empty()
  expect found("data modeling", "My data was never any model").is_empty()
}

test "a word that only looks like a skill earns nothing" {
  (skill, letter) = each(
    ("Excel", "I helped 30 students excel in math."),
    ("C", "I presented to 12 C-suite executives."),
    ("SQL", "I built 3 non-SQL stores."),
    ("Spring", "I taught 30 students in Spring 2021."),
  )
  expect shown("- {skill}", letter) == "{skill}: Left out. Score: 0"
}

test "a name that's also a verb counts just where it's used as a name" {
  name = each("Excel", "Express", "Go", "React", "Spark", "Spring")
  verbs = [
    "I X daily", "I helped X a change", "I helped 30 students X", "Helping them X early",
    "I let teams X", "I am calm and X under pressure", "They X quickly",
  ]
  names = [
    "I used X in 3 jobs", "I helped with X", "I know SQL and X", "Strong X skills",
    "I helped teams use X", "I helped build 3 X tools",
  ]
  expect verbs.filter(use => found(name, use.replace("X", name.lower_ascii())).size != 0) == []
  expect names.filter(use => found(name, use.replace("X", name.lower_ascii())).size != 1) == []
  expect names.filter(use => found(name, use.replace("X", name)).size != 1) == []
}

test "a compound that rules a skill out doesn't name it, though it may be a skill itself" {
  name = each("SQL", "Excel", "profit", "code")
  compound = each("non-X", "Non-X", "no-X", "X-free", "non-X-based").replace("X", name)
  expect found(name, "I built {compound} tools").is_empty()
  expect found(compound, "I built {compound} tools") == [compound]
}

expect found("Excel", "I am calm and excel at teamwork").is_empty()

test "synonyms work both ways, and inside a longer skill" {
  expect found("Kubernetes", "I ran K8s") == ["K8s"]
  expect found("K8s", "I ran Kubernetes") == ["Kubernetes"]
  expect found("customer research", "I did client research") == ["client research"]
  expect found("Bachelor's", "I hold a B.Sc. in math") == ["B.Sc"]
  expect found("Kubernetes", "I ran K8s", groups: []).is_empty()
}

test "a synonym with no real words matches nothing" {
  expect found("SQL", "the end, really", groups: [Group { id: 0, terms: ["SQL", "the", ",", ""] }])
    .is_empty()
}

test "a name that only she could give is found where she writes it" {
  name = each(
    "UI/UX",
    "sales & marketing",
    "food, drink",
    "license in the state of Ohio",
    "one on one",
    "IT",
    "OR",
  )
  expect found(name, "I ran 40 {name} reviews") == [name]
}

test "a name with a mark or only little words isn't found without its mark or its capitals" {
  expect found("UI/UX", "I like UI, UX").is_empty() and found("UI UX", "I like UI/UX").is_empty()
  expect found("IT", "It grew, and I cut it by 30%").is_empty()
  expect found("it", "I cut it by 30% in IT") == ["IT"]
}

test "a name that has only little words takes synonyms" {
  groups: List<Group> = [Group { id: 0, terms: ["IT", "information technology"] }]
  expect found("IT", "I teach information technology", groups: groups) == ["information technology"]
}
