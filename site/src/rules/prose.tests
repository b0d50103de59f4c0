import ./helpers { asked, shown, sql_letter }

test "prose is read for its cues" {
  expect asked(
    "We sell tea. We're looking for an analyst who knows SQL and Excel. Looker is a plus."
  ) == ["SQL and Excel", "Looker?"]
  expect asked("Required: SQL and R. Preferred: Go or Rust.") == ["SQL and R", "Go or Rust?"]
  expect asked("Python and SQL") == ["Python and SQL"]
  expect asked("Python and SQL\nDocker is a plus") == ["Python and SQL", "Docker?"]
}

test "a posting in paragraphs keeps both halves of an and" {
  text = "The ideal candidate will have a valid teaching license and at least two years of "
    + "classroom experience."
  expect shown(text, "I taught 90 students in my classroom.")
    == "teaching license and classroom: Left out, Evidenced. Score: 0"
}

// Ways to ask for a thing, each with the skill that it names. Some have a cue of their own.
const wordings: List<(Text, Text)> = [
  ("a valid nursing license", "nursing license"),
  ("strong Excel skills", "Excel"),
  ("at least two years of audit experience", "audit"),
  ("experience with SQL", "SQL"),
  ("a working knowledge of GAAP", "GAAP"),
  ("familiarity with Git", "Git"),
]

test "a sentence that asks for two things shows both, in either order" {
  sentence = each(
    "The ideal candidate will have ONE and TWO.",
    "The successful applicant holds ONE, as well as TWO.",
    "Candidates should possess ONE plus TWO.",
    "You'll have ONE and TWO.",
    "You will bring ONE along with TWO.",
    "You must have ONE and TWO.",
    "This role calls for ONE and TWO.",
    "This role requires ONE; and TWO.",
    "We are looking for ONE and TWO.",
    "We are looking for a calm and kind nurse with ONE and TWO.",
    "We have offices in Leeds, and our ideal hire has ONE and TWO.",
    "Seeking ONE and TWO.",
    "ONE and TWO are required.",
    "You must have ONE and TWO, and pass a background check.",
    "You must have ONE (Welsh preferred) and TWO.",
    "You will have ONE, ideally in Wales, and TWO.",
  )
  for one in wordings {
    for two in wordings.filter(other => other != one) {
      text = "We sell tea. {sentence.replace("ONE", one.0).replace("TWO", two.0)} You must know R."
      required = asked(text).filter(need => not need.ends_with("?"))
      expect "{text} {required.join(" and ")}" == "{text} {one.1} and {two.1} and R"
    }
  }
}

test "a list is read from its start, wherever its cue is" {
  sentence = each(
    "Teachers will have a license and two years of classroom experience.",
    "We are hiring a teacher with a license and two years of classroom experience.",
    "Our new teacher holds a license, and has two years of classroom experience.",
    "A license and two years of classroom experience are needed.",
    "We need a license, experience with a classroom, and passion.",
    "You must be eligible to work here and have a license and classroom experience.",
  )
  expect asked("We run a school. {sentence}") == ["license and classroom"]
}

test "what leads up to a need isn't part of it" {
  sentence = each(
    "You will join our finance team and need experience with SQL.",
    "You will work with the finance team and must know SQL.",
    "We're looking for a customer experience manager who knows SQL.",
    "Candidates have until Friday to apply. You must know SQL.",
    "We give you the tools you need to grow your skills and career. You must know SQL.",
    "To thrive in our sales and marketing team, knowledge of SQL is needed.",
    "We have offices in Leeds and need experience with SQL.",
    "Acme has offices in Leeds and wants someone with experience in SQL.",
    "You will have a desk and a laptop. You must know SQL; we are a small team.",
    "The successful candidate will have the chance to travel. You must know SQL.",
    "Offers depend on references and a background check. You must know SQL.",
  )
  expect asked(sentence) == ["SQL"]
}

test "the company's boast isn't a need" {
  expect shown("We have 40 years of experience in freight. You must know SQL.", sql_letter)
    == "SQL: Evidenced. Score: 100"
}

test "years are asked of her only if they're hers" {
  years = "{each("", "over ", "more than ")}{each("N", "N+")} years of experience in freight"
  boast = each(
    "We have {years.replace("N", "8")}.",
    "We bring {years.replace("N", "40")}.",
    "Acme has {years.replace("N", "40")}.",
    "With {years.replace("N", "100")}, Acme leads the field.",
  )
  demand = each("You have X.", "The analyst has X.", "We have a job for someone with X.")
  expect asked("{boast} You must know SQL.") == ["SQL"]
  expect asked("{demand.replace("X", years.replace("N", "8"))} You must know SQL.")
    == ["freight", "SQL"]
}

expect asked("We have 40 years of history, and you must know SQL.") == ["SQL"]
