import ./helpers { asked, copied, shown, sql_letter }

test "headings separate what's required from what's preferred, and from the rest" {
  posting = """
    Backend Engineer

    About Acme
    We have 20 years of experience in rockets.

    What you'll do
    - Launch rockets

    **What you'll need**
    - 3+ years with Python or Go
    - Terraform is a plus

    ## Nice to have
    Kubernetes
    Kafka and Redis

    Benefits
    - Dental
    """
  expect asked(posting) == ["Python or Go", "Terraform?", "Kubernetes?", "Kafka and Redis?"]
}

test "what would set her apart is preferred" {
  heading = each("What will set you apart", "Ways to stand out", "You might also have")
  text = copied("Requirements\n- SQL\n\n{heading}\n- Kafka", each(true, false))
  expect shown(text, sql_letter) == "SQL: Evidenced. Kafka?: Left out. Score: 66"
}

test "an unknown heading carries on the section above it" {
  text = copied("Requirements\n- SQL\n\nData tools\n- Kafka", each(true, false))
  expect shown(text, sql_letter) == "SQL: Evidenced. Kafka: Left out. Score: 50"
}

expect asked("What we're looking for\nSQL\nGit\nPreferred skills include Go")
  == ["SQL", "Git", "Go?"]

test "a subheading or a wrapped line doesn't end a list" {
  expect asked("Requirements\n- Python\n  or Go\nPeople\n- Mentoring\nOur Values\n- Kindness")
    == ["Python or Go", "Mentoring"]
}

test "the benefits aren't requirements" {
  heading = each(
    "What You'll Get",
    "Total Rewards",
    "Schedule:",
    "Interview Process",
    "Who we are",
    "Company Overview",
  )
  benefits = "- Health and dental insurance\n- Paid parental leave"
  text = copied("Requirements\n- SQL\n\n{heading}\n{benefits}", each(true, false))
  expect shown(text, sql_letter) == "SQL: Evidenced. Score: 100"
}

test "an equal opportunity notice isn't a requirement" {
  notice = "Northwind is committed to diversity. All qualified applicants will receive "
    + "consideration without regard to race, color, religion, sex, or national origin."
  text = copied("Requirements\n- SQL\n\n{notice}", each(true, false))
  expect shown(text, sql_letter) == "SQL: Evidenced. Score: 100"
}

test "company talk and fine print ask for nothing" {
  posting = """
    Requirements
    Microsoft Excel and Apache Kafka
    Java, Go, etc.
    Must be legally authorized to work in the U.S.
    We eat lunch together.
    Life at Acme
    Board games
    """
  expect asked(posting) == ["Excel and Kafka", "Java or Go"]
}

// Postings of each shape, with what each asks for.
table Core  | text: Str                                 | needs: Str {
  headed    | "Requirements\n- SQL\n- Git"              | "SQL, Git"
  both      | "What you bring\n- SQL\n\nWhat sets you apart\n- Git" | "SQL, Git?"
  grouped   | "Must have\n- SQL\n\nCloud tools\n- Git\n\nHow to stand out\n- R" | "SQL, Git, R?"
  bare      | "- SQL\n- Git"                            | "SQL, Git"
  prose     | "We sell tea. You must know SQL and Git." | "SQL and Git"
  recruiter | "Skills\n- Benefits administration\n- Interviews\n- Knowledge of the hiring process" | "Benefits administration, Interviews, hiring process"
}

// Parts of a posting that ask nothing of her.
const extras: List<Text> = [
  "What you get\n- Dental insurance\n- Bonus\n- Paid leave",
  "Benefits\n- Bonus: 10% of salary\n- Education: tuition refunds\n\nTime away\n- Sabbaticals",
  "## Rewards & Recognition\n- Stock options",
  "What Northwind offers\n- Free lunch",
  "WORK SCHEDULE\n- Monday to Friday\n- Weekends as required",
  "Hours: Monday to Friday\nPay: $60,000",
  "The hiring process\n- A phone screen\n- You must bring a passport",
  "How we hire\n- A panel interview",
  "Who We Are\nNorthwind has 40 years of experience in freight.",
  "Company description\n- Offices in Leeds",
  "Diversity & Inclusion\n- Employee networks",
  "EEO Statement\nHiring decisions rest on merit.",
  "Northwind is a family firm. It was founded in 1952 and serves 900 shops.",
  "Northwind values every voice. We do not discriminate. Decisions rest on merit.",
  "Qualified applicants are considered regardless of race or age, as required by law.",
  "Northwind is an equal-opportunity employer.\nIf you need an accommodation, you must call us.",
]

test "no part that asks nothing changes the checklist" {
  (core, extra, has_bullets) = (each(Core.all), each(extras), each(true, false))
  expect asked(copied("{core.text}\n\n{extra}", has_bullets)).join(", ") == core.needs
}

test "no run of parts that ask nothing changes the checklist" (
  core: Core,
  picks: List<u8>,
  has_bullets: Bool,
) {
  parts = ["{core.text}"] + picks.map(n => extras[Int(n) % extras.size])
  expect asked(copied(parts.join("\n\n"), has_bullets)).join(", ") == core.needs
}

test "a numbered heading is a heading" {
  expect shown(
    "1. Requirements\n- SQL\n2. Nice to have\n- Kafka\n3. Benefits\n- Dental",
    sql_letter,
  ) == "SQL: Evidenced. Kafka?: Left out. Score: 66"
}

expect asked("**1. Requirements**\n- 1. SQL\n**2. Benefits**\n- Lunch") == ["SQL"]

test "however its headings are marked, each line of a posting stays in its section" {
  style = each("X", "X:", "## X", "**X**", "*X*", "***X***", "1. X", "a) X", "■ X", "► X", "- X:")
  bullet = each("  - ", "• ", "")
  duties = each("Responsibilities", "Essential Duties", "Essential Job Functions")
  sections: List<(Text, Text, Text)> = [
    (duties, "Answer phones", "File reports"),
    ("Requirements", "About 3 years of SQL", "Git"),
    ("Nice to have", "Go", "R"),
    ("Benefits", "Dental", "Lunch"),
  ]
  text = sections
    .map(((title, one, two)) => "{style.replace("X", title)}\n{bullet}{one}\n{bullet}{two}")
    .join(each("\n", "\n\n"))
  expect (text, asked(text).join(", ")) == (text, "SQL, Git, Go?, R?")
}

test "a heading inside a list holds only for the lines under it" {
  expect asked("- SQL\n- Preferred:\n  - Go\n- Git") == ["SQL", "Git", "Go?"]
  expect asked("Preferred\n- Skills:\n  - Go\n- R") == ["Go?", "R?"]
  expect asked("Skills\n- SQL\n- Compensation\nNice to have\n- Go")
    == ["SQL", "Compensation", "Go?"]
}

test "an item with a list under it isn't a heading unless it has a section's title" {
  item =
    each("Experience with:", "Experience in the following areas:", "Our stack", "Additional bonus:")
  list = "- {item}\n  - Go"
  expect asked("Requirements\n- SQL\nPreferred\n{list}").has("Go?")
  expect asked("Requirements\n- SQL\n{each("Responsibilities", "Benefits")}\n{list}") == ["SQL"]
}

expect asked("Requirements\n- Degree preferred\n\nYou must know SQL.") == ["SQL"]
expect asked("Requirements\n- SQL\nOur 20 years\n- Offices in Leeds") == ["SQL"]

test "essential duties aren't requirements, and a need that starts with about isn't a heading" {
  text = each(
    "Essential Duties and Responsibilities\n- Answer phones\nQualifications\n- SQL",
    "Requirements\nAbout 3 years of SQL",
  )
  expect shown(text, sql_letter) == "SQL: Evidenced. Score: 100"
}

test "a need isn't lost for looking like a heading" {
  need = each(
    "Schedule management",
    "Company law",
    "Can work shifts",
    "Commitment to diversity",
    "Knowledge of EEO laws",
    "Experience with compensation and benefits",
    "BI tools",
    "\nPython",
    "\nKafka is also needed.",
  )
  expect asked("Requirements\nSQL\n{need}\nGit") is ["SQL", _, "Git"]
}
