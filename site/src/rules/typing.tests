import ./posting { read_posting }

// A name that has a joining word in it is shown in quotes, so that it can be told from two skills.
fn read_as(typed: Str) -> Text { written(read_need(typed)) }

test read_as {
  "Python and Django or Ruby and Rails"     => "Python and (Django or Ruby) and Rails"
  "(Python and Django) or (Ruby and Rails)" => "(Python and Django) or (Ruby and Rails)"
  "SQL or R and Go"                         => "(SQL or R) and Go"
  "SQL AND(R Or((Go)))"                     => "SQL and (R or Go)"
  "Ruby, Go, or Python"                     => "Ruby or Go or Python"
  "Python, Ruby"                            => "Python and Ruby"
  "B,C or D, E and F, G"                    => "(B or C or D) and E and F and G"
  "B, C and D, E, or F"                     => "B and C and (D or E or F)"
  "B, (C or D)"                             => "B and (C or D)"
  "(B, C) or D"                             => "(B and C) or D"
  "B, (C and D) or E"                       => "B or (C and D) or E"
  "B and C, or D"                           => "B and (C or D)"
  "health and safety"                       => "health and safety"
  `"health and safety"`                     => `"health and safety"`
  `“Python (Django)” or" food,  drink ”`    => `"Python (Django)" or "food, drink"`
  `"OR" and "SQL"`                          => `"OR" and SQL`
}

test "every word that she types, but for and and or, is part of a name" {
  name = each(
    "strong SQL skills",
    "3 years of Go",
    "UI/UX",
    "R and/or Go",
    "sales & marketing",
    "C++",
    "911",
    "tools such as Jira",
    "Android",
    "rock-and-roll",
    "bachelor’s",
    "日本語",
    "Skills: R; Go",
  )
  expect read_need(" {name}\u{a0}").skills().map(skill => skill.label) == [name]
}

test "what can't be read is refused, with its own reason" {
  (typed, reason) = each(
    ("", Refusal.no_skill),
    ("  ", Refusal.no_skill),
    ("() and", Refusal.no_skill),
    ("???", Refusal.not_a_name("???")),
    ("R or 🙂", Refusal.not_a_name("🙂")),
    (`R and ""`, Refusal.not_a_name("")),
    ("Python and", Refusal.missing_skill),
    ("or Python", Refusal.missing_skill),
    ("Python and or Go", Refusal.missing_skill),
    ("R,", Refusal.missing_skill),
    (", and R", Refusal.missing_skill),
    ("R,, or Go", Refusal.missing_skill),
    ("R and, Go", Refusal.missing_skill),
    ("R and ()", Refusal.missing_skill),
    ("(R,) or Go", Refusal.missing_skill),
    ("Python (Django)", Refusal.missing_word),
    ("(R) Go", Refusal.missing_word),
    (`"R" "Go"`, Refusal.missing_word),
    (`"R" Go`, Refusal.missing_word),
    ("(Python or Go", Refusal.unmatched_bracket),
    ("R) or (Go", Refusal.unmatched_bracket),
    (`"Python`, Refusal.unmatched_quote),
    ("Python”", Refusal.unmatched_quote),
    (`R or "sql"`, Refusal.set_aside("sql")),
  )
  _ = checked(typed, none, ["SQL"]) catch refusal {
    expect refusal == reason
    return
  }

  expect false
}

const names: List<Text> = ["SQL", "health and safety", "C (ANSI)", "food, drink", "or", "Power BI"]

type Shape = leaf(u8) | all(Shape, Shape) | any(Shape, Shape)

fn Shape.need(self) -> Need {
  match self {
    :leaf(pick) => {
      label = names[Int(pick) % names.size]
      :skill(Skill { id: term_id(label), label })
    }
    :all(left, right) => :both(left.need(), right.need())
    :any(left, right) => :either(left.need(), right.need())
  }
}

test "any need reads back as it's written" (shape: Shape) {
  expect read_need(written(shape.need())).parts() == shape.need().parts()
}

test "a posting's need reads back with the senses that its skills had there" {
  line = each(
    "Health and safety, or SQL",
    `Lean "Six Sigma" belt and Jira`,
    "Ability to present findings",
    "Able to react quickly and triage",
    "Python (Django or Flask)",
    "machine  learning",
  )
  need = read_posting("- {line}")[0].requirement.need
  expect read_need(written(need), known: need.skills()).parts() == need.parts()
}

test "a posting's need that she couldn't type can still be saved unchanged" {
  need = read_posting("- SQL, ×")[0].requirement.need
  expect read_need(written(need)) fails Refusal.not_a_name(_)
  expect checked(written(need), need, []) == need
}

test "neither a long list nor a pile of brackets is too much" {
  expect read_need("{"R, ".repeat(5000)}or Go").skills().size == 5001
  expect read_as("{"(".repeat(5000)}R{")".repeat(5000)}") == "R"
}

test "a need that's too deep for the page to open is refused" {
  expect read_need("{"R and (Go or (".repeat(400)}C{"))".repeat(400)}").skills().size == 801
  expect read_need("{"R and (Go or (".repeat(2000)}C{"))".repeat(2000)}") fails Refusal.too_deep
}
