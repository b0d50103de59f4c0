import ./helpers { asked, shown, sql_letter }

test "one sentence can hold both priorities" {
  expect asked("SQL is required, and Go or Rust is a plus") == ["SQL", "Go or Rust?"]
  expect asked("- SQL (Postgres preferred) and Git") == ["SQL", "Git", "Postgres?"]
  expect asked("- Dashboards, ideally in Looker") == ["Dashboards", "Looker?"]
  expect asked("- Java, Go, or Rust is a plus") == ["Java or Go or Rust?"]
  expect asked("SQL: 2 years (Required)\nR: 1 year (Preferred)") == ["SQL", "R?"]
}

test "a required skill stays required beside one that's preferred or waived" {
  expect shown("You must know SQL, and Kafka is a plus.", sql_letter)
    == "SQL: Evidenced. Kafka?: Left out. Score: 66"
  text = each("- SQL, but Kafka is not required", "- No less than 3 years of SQL")
  expect shown(text, sql_letter) == "SQL: Evidenced. Score: 100"
}

test "what's said of a second skill never changes how firmly the first is asked for" {
  (first, needs) = each(
    ("SQL is required", "SQL"),
    ("You must know SQL", "SQL"),
    ("Must have SQL, Git, and R", "SQL and Git and R"),
    ("No fewer than 3 years of SQL or R", "SQL or R"),
    ("Bachelor's degree", "Bachelor's"),
  )
  joint = each(", ", ", and ", ", with ", ", but ", " but ", ", although ", "; ", " — ", ". ")
  (second, more) = each(
    ("Kafka is a plus", ", Kafka?"),
    ("Kafka preferred", ", Kafka?"),
    ("Kafka is helpful but not required", ", Kafka?"),
    ("Kafka is not required", ""),
    ("no Kafka experience needed", ""),
  )
  text = "Requirements\n- {first}{joint}{second}"
  expect (text, asked(text).join(", ")) == (text, needs + more)
}

expect asked("You must know SQL, and Go or R is a plus.") == ["SQL", "Go or R?"]
expect asked("- SQL, advanced or not") == ["SQL"]
expect asked("- SQL is required but Go is not") == ["SQL"]

test "a cue at the end of a list is for all of it" {
  (list, needs) = each(
    ("A degree in math, physics, or law", "math or physics or law?"),
    ("2 years of Java, Go, and Rust", "Java and Go and Rust?"),
    ("2 years of Java, Go, Rust", "Java and Go and Rust?"),
    ("Docker, Helm", "Docker and Helm?"),
  )
  expect asked("- SQL\n- {list} preferred") == ["SQL", needs]
}

test "what's waived isn't asked for" {
  expect asked("- SQL\n- No Java experience required\n- You don't need Rust") == ["SQL"]
  expect asked("- SQL\n- Go is helpful but not required") == ["SQL", "Go?"]
}
