import ./helpers { asked, shown, sql_and_kafka, sql_letter }

test "the bullets under one of the following are a single choice" {
  expect asked("- At least one of the following:\n  - Terraform\n  - Pulumi\n- Git")
    == ["Terraform or Pulumi", "Git"]
  expect asked("Requirements\n- Git\nIdeally one of these:\n- Go\n- Rust") == ["Git", "Go or Rust?"]
}

expect asked("One of the following:\n1. CPA\n2. CMA") == ["CPA or CMA"]
expect asked("- Experience in one of the following: Java, Go, Rust") == ["Java or Go or Rust"]
expect asked("- One of Microsoft Teams, Slack and Zoom") == ["Microsoft Teams or Slack or Zoom"]

test "the options under a lead are one choice, however it's worded and they're marked" {
  lead = each("One of the following:", "Any of these:", "Experience in either:")
  marks = each(["-", "-", "-"], ["o", "o", "o"], ["9.", "10.", "11."], ["a)", "b)", "c)"])
  expect asked("- {lead}\n  {marks[0]} CPA\n  {marks[1]} CMA\n  {marks[2]} CFA\n- Git")
    == ["CPA or CMA or CFA", "Git"]
}

test "a one that counts the list's skills offers a choice" {
  lead = each(
    "At least one of the following:",
    "One or more of the following:",
    "At least one year of experience in one of the following:",
    "Experience with one of these tools:",
    "Experience with at least one database:",
  )
  expect shown("Requirements\n{lead}\n{sql_and_kafka}", sql_letter)
    == "SQL or Kafka: Evidenced, Left out. Score: 100"
}

test "a one that counts years or teams offers no choice" {
  lead = each(
    "At least one year of experience with:",
    "One or more years of experience with:",
    "At least one year of experience in all of the following:",
    "Join one of our teams if you have:",
  )
  expect shown("Requirements\n{lead}\n{sql_and_kafka}", sql_letter)
    == "SQL: Evidenced. Kafka: Left out. Score: 50"
}

// Lengths of time, each with a "one" in it.
fn lengths() -> List<Text> {
  counts = ["At least one", "One or more", "At least one (1)", "At least one or two"]
  units = ["year", "years", "full year", "yr", "months"]
  counts.flat_map(count => units.map(unit => "{count} {unit}").list())
}

test "how long she needs a list's skills for never changes what it asks" {
  (lead, needs) = each(
    ("LENGTH of experience with:", "SQL, Kafka"),
    ("LENGTH of experience:", "SQL, Kafka"),
    ("LENGTH in each of these:", "SQL, Kafka"),
    ("LENGTH of experience in one of the following:", "SQL or Kafka"),
    ("LENGTH with at least one database:", "SQL or Kafka"),
    ("LENGTH of either:", "SQL or Kafka"),
  )
  layout = each("Requirements\nX\n- SQL\n- Kafka", "- X\n  - SQL\n  - Kafka")
  for length in lengths() {
    text = layout.replace("X", lead.replace("LENGTH", length))
    expect (text, asked(text).join(", ")) == (text, needs)
  }
}

test "a length of time offers no choice within a line, or among the preferred needs" {
  length = each(lengths())

  // Within a line, "full" and "yr" are taken for skills whatever the count.
  plain = length.replace("full ", "").replace("yr", "yrs")
  expect asked("- {plain} of SQL and Kafka") == ["SQL and Kafka"]
  expect asked("- Go\n- Ideally {length} with:\n  - SQL\n  - Kafka") == ["Go", "SQL?", "Kafka?"]
  expect asked("- Go\nNice to have\n{length} of experience with:\n- SQL\n- Kafka")
    == ["Go", "SQL?", "Kafka?"]
}

test "a lead offers a choice just when the list is what it counts" {
  (lead, needs) = each(
    ("Join COUNT of our teams if you have:", "SQL, Kafka"),
    ("Skills that you need for COUNT of our offices:", "SQL, Kafka"),
    ("Join COUNT of the three squads if you have these skills:", "SQL, Kafka"),
    ("You have shipped COUNT of the big apps using:", "SQL, Kafka"),
    ("You need COUNT of the usual degrees, and all of the following:", "SQL, Kafka"),
    ("You need COUNT of:", "SQL or Kafka"),
    ("You need COUNT of our core tools:", "SQL or Kafka"),
    ("You need COUNT of our main stacks:", "SQL or Kafka"),
    ("To join COUNT of Acme's data teams:", "SQL, Kafka"),
    ("You need COUNT of the major brands in production:", "SQL or Kafka"),
    ("You need COUNT of the following tools, which you have worked with:", "SQL or Kafka"),
    ("Join one of our teams if you have COUNT of these:", "SQL or Kafka"),
  )
  count = each("one", "at least one", "one or more", "any", "either")
  text = "Requirements\n{lead.replace("COUNT", count)}\n- SQL\n- Kafka"
  expect (text, asked(text).join(", ")) == (text, needs)
}
