import ../text/text_helpers { jumble }
import ./helpers { asked, copied }

test "headings separate what's required from what's preferred, and from the rest" {
  posting = """
    Backend Engineer

    About Acme
    We have 20 years of experience in rockets.

    What you'll do
    - Launch rockets

    **What you'll need**
    - 3+ years with Python or Go
    - Terraform is a plus

    ## Nice to have
    Kubernetes
    Kafka and Redis

    Benefits
    - Dental
    """
  expect asked(posting) == ["Python or Go", "Terraform?", "Kubernetes?", "Kafka and Redis?"]
}

test "a posting needn't be for a programmer" {
  posting = """
    Minimum Qualifications:
    • Current RN license
    • BLS and ACLS
    • 2 years of ICU or emergency care experience
    • Excellent communication skills and attention to detail
    Preferred Qualifications:
    • Fluency in Spanish
    St. Mary's is a tobacco-free campus.
    """
  expect asked(posting) == [
    "RN license",
    "BLS and ACLS",
    "ICU or emergency care",
    "communication and attention to detail",
    "Spanish?",
  ]
}

test "prose is read for its cues" {
  expect asked(
    "We sell tea. We're looking for an analyst who knows SQL and Excel. Looker is a plus."
  ) == ["SQL and Excel", "Looker?"]
  expect asked("Required: SQL and R. Preferred: Go or Rust.") == ["SQL and R", "Go or Rust?"]
  expect asked("Python and SQL") == ["Python and SQL"]
  expect asked("Python and SQL\nDocker is a plus") == ["Python and SQL", "Docker?"]
}

test "one sentence can hold both priorities" {
  expect asked("SQL is required, and Go or Rust is a plus") == ["SQL", "Go or Rust?"]
  expect asked("- SQL (Postgres preferred) and Git") == ["SQL", "Git", "Postgres?"]
  expect asked("- Dashboards, ideally in Looker") == ["Dashboards", "Looker?"]
  expect asked("- Java, Go, or Rust is a plus") == ["Java or Go or Rust?"]
  expect asked("SQL: 2 years (Required)\nR: 1 year (Preferred)") == ["SQL", "R?"]
}

test "what's said of a second skill never changes how firmly the first is asked for" {
  (first, needs) = each(
    ("SQL is required", "SQL"),
    ("You must know SQL", "SQL"),
    ("Must have SQL, Git, and R", "SQL and Git and R"),
    ("No fewer than 3 years of SQL or R", "SQL or R"),
    ("Bachelor's degree", "Bachelor's"),
  )
  joint = each(", ", ", and ", ", with ", ", but ", " but ", ", although ", "; ", " — ", ". ")
  (second, more) = each(
    ("Kafka is a plus", ", Kafka?"),
    ("Kafka preferred", ", Kafka?"),
    ("Kafka is helpful but not required", ", Kafka?"),
    ("Kafka is not required", ""),
    ("no Kafka experience needed", ""),
  )
  text = "Requirements\n- {first}{joint}{second}"
  expect (text, asked(text).join(", ")) == (text, needs + more)
}

expect asked("You must know SQL, and Go or R is a plus.") == ["SQL", "Go or R?"]
expect asked("- SQL, advanced or not") == ["SQL"]
expect asked("- SQL is required but Go is not") == ["SQL"]

test "a cue at the end of a list is for all of it" {
  (list, needs) = each(
    ("A degree in math, physics, or law", "math or physics or law?"),
    ("2 years of Java, Go, and Rust", "Java and Go and Rust?"),
    ("2 years of Java, Go, Rust", "Java and Go and Rust?"),
    ("Docker, Helm", "Docker and Helm?"),
  )
  expect asked("- SQL\n- {list} preferred") == ["SQL", needs]
}

test "the bullets under one of the following are a single choice" {
  expect asked("- At least one of the following:\n  - Terraform\n  - Pulumi\n- Git")
    == ["Terraform or Pulumi", "Git"]
  expect asked("Requirements\n- Git\nIdeally one of these:\n- Go\n- Rust") == ["Git", "Go or Rust?"]
}

expect asked("One of the following:\n1. CPA\n2. CMA") == ["CPA or CMA"]

test "the options under a lead are one choice, however it's worded and they're marked" {
  lead = each("One of the following:", "Any of these:", "Experience in either:")
  marks = each(["-", "-", "-"], ["o", "o", "o"], ["9.", "10.", "11."], ["a)", "b)", "c)"])
  expect asked("- {lead}\n  {marks[0]} CPA\n  {marks[1]} CMA\n  {marks[2]} CFA\n- Git")
    == ["CPA or CMA or CFA", "Git"]
}

// How a series may be laid out: its start, what parts its items, and what comes before the last.
const layouts: List<(Text, Text, Text)> = [
  ("- ", "; ", "; WORD "),
  ("- ", "; ", "; WORD 3 years of "),
  ("You must know ", "; ", "; WORD "),
  ("- ", ". WORD ", ". WORD "),
  ("- ", ",\n- ", ", WORD\n- "),
  ("1. ", ";\n2. ", "; WORD\n3. "),
  ("- ", " WORD\n- ", " skills WORD\n- "),
  ("- ", "\n- WORD ", "\n- WORD "),
  ("- ", "\nWORD\n- ", "\n\nWORD\n\n- "),
  ("", "\nWORD\n", "\nWORD\n"),
]

test "however a series is laid out, an or is one need, and an and offers no choice" {
  ((start, between, last), word) = (each(layouts), each("or", "OR", "and/or", "and", "AND"))
  names = List.filled_by(each(2, 3, 5), n => "Tool{n}")
  series = "{start}{names[..names.size - 1].join(between)}{last}{names[names.size - 1]}"
  found = asked("Requirements\nGit\n\n{series.replace("WORD", word)}\n- R")
  joiner = if word is "and" | "AND" { " and " } else { " or " }
  expect found.join(" and ") == "Git and {names.join(joiner)} and R"
}

test "OR isn't a choice where it's a state or an operating room" {
  expect asked("- Based in Portland, OR\n- BLS\n- OR nursing").size == 3
}

expect asked("- CPA; or equivalent experience\n- SQL") == ["CPA", "SQL"]
expect asked("- Git;\n- CPA; or CMA;\n- SQL") == ["Git", "CPA or CMA", "SQL"]

test "a need that's written with brackets reads back as itself, however its words are spelled" (
  first: u8,
  second: u8,
  rest: List<u8>,
) {
  set_time_limit(120s)
  (outer, inner) = each((" or ", " and "), (" and ", " or "))
  var groups = List<Text>()
  for n, pick in [first, second] + rest {
    names = List.filled_by(1 + Int(pick) % 3, k => "Tool{n}x{k}")
    groups.push(if names is [only] { only } else { "({names.join(inner)})" })
  }

  wording = groups.join(outer)
  (word_and, word_or) = each((" and ", " or "), (" & ", " and/or "), (" + ", " and / or "))
  expect asked("- {wording.replace(" and ", word_and).replace(" or ", word_or)}") == [wording]
}

// What may follow a bracket or a colon, each with how it reads after an "and".
const details: List<(Text, Text)> = [
  ("Tool1 and Tool2", "Tool1 and Tool2"),
  ("Tool1 & Tool2", "Tool1 and Tool2"),
  ("including Tool1, Tool2, and Tool3", "Tool1 and Tool2 and Tool3"),
  ("Tool1 or Tool2", "(Tool1 or Tool2)"),
  ("Tool1, or Tool2", "(Tool1 or Tool2)"),
  ("Tool1, Tool2 and/or Tool3", "(Tool1 or Tool2 or Tool3)"),
  ("one of Tool1 and Tool2", "(Tool1 or Tool2)"),
  ("3 years of Tool1 or 5 years of Tool2", "(Tool1 or Tool2)"),
]

test "whatever follows its bracket or its colon, a skill is still needed" {
  (written, skill) = each(
    ("AWS", "AWS"),
    ("Kubernetes", "Kubernetes"),
    ("5G", "5G"),
    ("statistics", "statistics"),
    ("Special education", "Special education"),
    ("Google Cloud", "Google Cloud"),
    ("Google Cloud Platform", "Google Cloud"),
    ("SQL skills", "SQL"),
    ("Strong Python", "Python"),
    ("Deep experience with Microsoft Excel", "Excel"),
  )
  (more, needs) = each(details)
  line = each("{written} ({more})", "{written}: {more}")
  for text in ["- {line}", line, "Requirements\n{line}", "Required: {line}"] {
    expect (text, asked(text).join(", ")) == (text, "{skill} and {needs}")
  }

  expect asked("- Git\n\nNice to have\n- {line}") == ["Git", "{skill} and {needs}?"]
}

test "a skill with its brackets is one item of its list" {
  (list, needs) = each(
    ("X or Go", "(X) or Go"),
    ("Go or X", "Go or (X)"),
    ("Go, X, or R", "Go or (X) or R"),
    ("X or X", "(X) or (X)"),
    ("X, Go and R", "X and Go and R"),
    ("One of X and Go", "(X) or Go"),
    ("Languages: X or Go", "(X) or Go"),
    ("Go: X", "Go and X"),
  )
  (more, also_needs) = each(details)
  expect asked("- {list.replace("X", "SQL ({more})")}")
    == [needs.replace("X", "SQL and {also_needs}")]
}

test "a colon doesn't turn an or into an and" {
  expect asked("- SQL: 2 years, or Go: 3 years") == ["SQL or Go"]
  expect asked("- Python: Django, or Ruby: Rails") == ["(Python and Django) or (Ruby and Rails)"]
  expect asked("- Spanish or French: native speaker") == ["(Spanish or French) and native speaker"]
}

test "a category or a label is never needed" {
  category = each(
    "Databases",
    "Relational databases",
    "BI tools",
    "A warehouse",
    "Cloud",
    "Cloud providers",
    "Programming Language",
    "Technical skills",
    "Tech stack",
    "Operating systems",
    "Back-end",
    "Accounting software",
    "Education",
  )
  line = each("{category}: Tool1 and Tool2", "{category} (Tool1 and Tool2)")
  expect (line, asked("- {line}").join(", ")) == (line, "Tool1 and Tool2")
}

test "brackets that give examples or alternatives ask for nothing more" {
  inside = each("such as Go or R", "e.g., Go or R", "like Go or R", "Go, R", "Go/R", "or Go or R")
  expect asked("- Python ({inside})") == ["Python or Go or R"]
}

expect asked("- Spanish (written and spoken)\n- French: spoken and written")
  == ["Spanish", "French"]

expect asked("- AWS (EC2 and Lambda (Go or R))") == ["AWS and EC2 and Lambda and (Go or R)"]
expect asked("Please note: you must know SQL.") == ["SQL"]

test "a subheading or a wrapped line doesn't end a list" {
  expect asked("Requirements\n- Python\n  or Go\nPeople\n- Mentoring\nOur Values\n- Kindness")
    == ["Python or Go", "Mentoring"]
}

test "company talk and fine print ask for nothing" {
  posting = """
    Requirements
    Microsoft Excel and Apache Kafka
    Java, Go, etc.
    Must be legally authorized to work in the U.S.
    We eat lunch together.
    Life at Acme
    Board games
    """
  expect asked(posting) == ["Excel and Kafka", "Java or Go"]
}

test "what's waived isn't asked for" {
  expect asked("- SQL\n- No Java experience required\n- You don't need Rust") == ["SQL"]
  expect asked("- SQL\n- Go is helpful but not required") == ["SQL", "Go?"]
}

expect asked("- Databases: MySQL or Oracle") == ["MySQL or Oracle"]
expect asked("- Experience in one of the following: Java, Go, Rust") == ["Java or Go or Rust"]
expect asked("Preferred\n- sql\nRequired\n- SQL\n- Strong SQL") == ["SQL"]

expect asked("What we're looking for\nSQL\nGit\nPreferred skills include Go")
  == ["SQL", "Git", "Go?"]

expect asked("**1. Requirements**\n- 1. SQL\n**2. Benefits**\n- Lunch") == ["SQL"]
expect asked("").is_empty()

test "every skill is in the posting's own words" (picks: List<u8>) {
  pieces = [
    "SQL", "é", ",", "or", "and", "(", ")", "such as", "one of", "\n-", "preferred", ":", "/",
    "similar", "we need", "building", ";", "candidate has", "years of", "with", "ideally",
    "background check", "license", "\n\n", "benefits", "what", "\n1.", "\n  a)", "\nOR\n", "40",
    "—", "but", "no", "must", "+", ".", "x'd",
  ]
  text = jumble(pieces, picks, between: " ")
  for ask in read_posting(text) {
    for skill in ask.requirement.need.skills() {
      expect ask.places.any(place => place.span.text_in(text) == skill.label)
    }
  }
}

// Postings of each shape, with what each asks for.
table Core  | text: Str                                 | needs: Str {
  headed    | "Requirements\n- SQL\n- Git"              | "SQL, Git"
  both      | "What you bring\n- SQL\n\nWhat sets you apart\n- Git" | "SQL, Git?"
  grouped   | "Must have\n- SQL\n\nCloud tools\n- Git\n\nHow to stand out\n- R" | "SQL, Git, R?"
  bare      | "- SQL\n- Git"                            | "SQL, Git"
  prose     | "We sell tea. You must know SQL and Git." | "SQL and Git"
  recruiter | "Skills\n- Benefits administration\n- Interviews\n- Knowledge of the hiring process" | "Benefits administration, Interviews, hiring process"
}

// Parts of a posting that ask nothing of her.
const extras: List<Text> = [
  "What you get\n- Dental insurance\n- Bonus\n- Paid leave",
  "Benefits\n- Bonus: 10% of salary\n- Education: tuition refunds\n\nTime away\n- Sabbaticals",
  "## Rewards & Recognition\n- Stock options",
  "What Northwind offers\n- Free lunch",
  "WORK SCHEDULE\n- Monday to Friday\n- Weekends as required",
  "Hours: Monday to Friday\nPay: $60,000",
  "The hiring process\n- A phone screen\n- You must bring a passport",
  "How we hire\n- A panel interview",
  "Who We Are\nNorthwind has 40 years of experience in freight.",
  "Company description\n- Offices in Leeds",
  "Diversity & Inclusion\n- Employee networks",
  "EEO Statement\nHiring decisions rest on merit.",
  "Northwind is a family firm. It was founded in 1952 and serves 900 shops.",
  "Northwind values every voice. We do not discriminate. Decisions rest on merit.",
  "Qualified applicants are considered regardless of race or age, as required by law.",
  "Northwind is an equal-opportunity employer.\nIf you need an accommodation, you must call us.",
]

test "no part that asks nothing changes the checklist" {
  (core, extra, has_bullets) = (each(Core.all), each(extras), each(true, false))
  expect asked(copied("{core.text}\n\n{extra}", has_bullets)).join(", ") == core.needs
}

test "no run of parts that ask nothing changes the checklist" (
  core: Core,
  picks: List<u8>,
  has_bullets: Bool,
) {
  parts = ["{core.text}"] + picks.map(n => extras[Int(n) % extras.size])
  expect asked(copied(parts.join("\n\n"), has_bullets)).join(", ") == core.needs
}

test "however its headings are marked, each line of a posting stays in its section" {
  style = each("X", "X:", "## X", "**X**", "*X*", "***X***", "1. X", "a) X", "■ X", "► X", "- X:")
  bullet = each("  - ", "• ", "")
  duties = each("Responsibilities", "Essential Duties", "Essential Job Functions")
  sections: List<(Text, Text, Text)> = [
    (duties, "Answer phones", "File reports"),
    ("Requirements", "About 3 years of SQL", "Git"),
    ("Nice to have", "Go", "R"),
    ("Benefits", "Dental", "Lunch"),
  ]
  text = sections
    .map(((title, one, two)) => "{style.replace("X", title)}\n{bullet}{one}\n{bullet}{two}")
    .join(each("\n", "\n\n"))
  expect (text, asked(text).join(", ")) == (text, "SQL, Git, Go?, R?")
}

test "a heading inside a list holds only for the lines under it" {
  expect asked("- SQL\n- Preferred:\n  - Go\n- Git") == ["SQL", "Git", "Go?"]
  expect asked("Preferred\n- Skills:\n  - Go\n- R") == ["Go?", "R?"]
  expect asked("Skills\n- SQL\n- Compensation\nNice to have\n- Go")
    == ["SQL", "Compensation", "Go?"]
}

test "an item with a list under it isn't a heading unless it has a section's title" {
  item =
    each("Experience with:", "Experience in the following areas:", "Our stack", "Additional bonus:")
  list = "- {item}\n  - Go"
  expect asked("Requirements\n- SQL\nPreferred\n{list}").has("Go?")
  expect asked("Requirements\n- SQL\n{each("Responsibilities", "Benefits")}\n{list}") == ["SQL"]
}

expect asked("Requirements\n- Degree preferred\n\nYou must know SQL.") == ["SQL"]
expect asked("Requirements\n- SQL\nOur 20 years\n- Offices in Leeds") == ["SQL"]

test "a need isn't lost for looking like a heading" {
  need = each(
    "Schedule management",
    "Company law",
    "Can work shifts",
    "Commitment to diversity",
    "Knowledge of EEO laws",
    "Experience with compensation and benefits",
    "BI tools",
    "\nPython",
    "\nKafka is also needed.",
  )
  expect asked("Requirements\nSQL\n{need}\nGit") is ["SQL", _, "Git"]
}

test "needs are found after the parts that ask nothing" {
  expect asked("Analyst\n\nWho we are\nWe sell tea.\n\nYour toolkit\nSQL") == ["SQL"]
  expect asked("Analyst\n\nCompany Overview\nWe sell tea.\n\nYou must know SQL.") == ["SQL"]
  expect asked("Schedule:\nWeekdays\n\nYou must know SQL.") == ["SQL"]
  expect asked("What you can look forward to\nDental\nSkills\nSQL") == ["SQL"]
}

// Ways to ask for a thing, each with the skill that it names. Some have a cue of their own.
const wordings: List<(Text, Text)> = [
  ("a valid nursing license", "nursing license"),
  ("strong Excel skills", "Excel"),
  ("at least two years of audit experience", "audit"),
  ("experience with SQL", "SQL"),
  ("a working knowledge of GAAP", "GAAP"),
  ("familiarity with Git", "Git"),
]

test "a sentence that asks for two things shows both, in either order" {
  sentence = each(
    "The ideal candidate will have ONE and TWO.",
    "The successful applicant holds ONE, as well as TWO.",
    "Candidates should possess ONE plus TWO.",
    "You'll have ONE and TWO.",
    "You will bring ONE along with TWO.",
    "You must have ONE and TWO.",
    "This role calls for ONE and TWO.",
    "This role requires ONE; and TWO.",
    "We are looking for ONE and TWO.",
    "We are looking for a calm and kind nurse with ONE and TWO.",
    "We have offices in Leeds, and our ideal hire has ONE and TWO.",
    "Seeking ONE and TWO.",
    "ONE and TWO are required.",
    "You must have ONE and TWO, and pass a background check.",
    "You must have ONE (Welsh preferred) and TWO.",
    "You will have ONE, ideally in Wales, and TWO.",
  )
  for one in wordings {
    for two in wordings.filter(other => other != one) {
      text = "We sell tea. {sentence.replace("ONE", one.0).replace("TWO", two.0)} You must know R."
      required = asked(text).filter(need => not need.ends_with("?"))
      expect "{text} {required.join(" and ")}" == "{text} {one.1} and {two.1} and R"
    }
  }
}

test "a list is read from its start, wherever its cue is" {
  sentence = each(
    "Teachers will have a license and two years of classroom experience.",
    "We are hiring a teacher with a license and two years of classroom experience.",
    "Our new teacher holds a license, and has two years of classroom experience.",
    "A license and two years of classroom experience are needed.",
    "We need a license, experience with a classroom, and passion.",
    "You must be eligible to work here and have a license and classroom experience.",
  )
  expect asked("We run a school. {sentence}") == ["license and classroom"]
}

test "what leads up to a need isn't part of it" {
  sentence = each(
    "You will join our finance team and need experience with SQL.",
    "You will work with the finance team and must know SQL.",
    "We're looking for a customer experience manager who knows SQL.",
    "Candidates have until Friday to apply. You must know SQL.",
    "We give you the tools you need to grow your skills and career. You must know SQL.",
    "To thrive in our sales and marketing team, knowledge of SQL is needed.",
    "We have offices in Leeds and need experience with SQL.",
    "Acme has offices in Leeds and wants someone with experience in SQL.",
    "You will have a desk and a laptop. You must know SQL; we are a small team.",
    "The successful candidate will have the chance to travel. You must know SQL.",
    "Offers depend on references and a background check. You must know SQL.",
  )
  expect asked(sentence) == ["SQL"]
}

test "years are asked of her only if they're hers" {
  years = "{each("", "over ", "more than ")}{each("N", "N+")} years of experience in freight"
  boast = each(
    "We have {years.replace("N", "8")}.",
    "We bring {years.replace("N", "40")}.",
    "Acme has {years.replace("N", "40")}.",
    "With {years.replace("N", "100")}, Acme leads the field.",
  )
  demand = each("You have X.", "The analyst has X.", "We have a job for someone with X.")
  expect asked("{boast} You must know SQL.") == ["SQL"]
  expect asked("{demand.replace("X", years.replace("N", "8"))} You must know SQL.")
    == ["freight", "SQL"]
}

expect asked("We have 40 years of history, and you must know SQL.") == ["SQL"]

// Parts that may come before the needs, and that ask nothing.
const openings: List<Text> = [
  "Responsibilities\n- Build pipelines",
  "What you'll do:\n- Answer phones\n\n- File reports",
  "Duties\n- Answer phones\n\nDay to day\n- Run standups",
  "Job Summary\nThis is a new post.\n\nYou will:\n- Answer phones",
  "Duties\n- Answer phones\n\nTeam perks\n- Lunch",
  "What we offer\n- Dental insurance",
  "About Acme\nWe sell tea.",
]

const grouped_benefits = "Benefits\n- Dental\n\n- Lunch\n\nTime away\n- Sabbaticals"

test "whatever comes before them, needs under an unknown heading read as under a known one" (
  picks: List<u8>,
  has_bullets: Bool,
  has_cue: Bool,
  has_wish: Bool,
  has_benefits: Bool,
) {
  heading = each("Position Requirements", "Your background", "## Key Competencies", "Your toolkit:")
  var parts = picks.first_items(3).map(n => openings[Int(n) % openings.size])
  parts.extend([
    each(openings),
    "{heading}\n- {if has_cue { "3 years of " } else { "" }}SQL\n- Kafka",
  ])
  if has_wish { parts.push("Nice to have\n- Go") }
  if has_benefits { parts.push(grouped_benefits) }
  text = copied(parts.join("\n\n"), has_bullets)
  needs = if has_wish { "SQL, Kafka, Go?" } else { "SQL, Kafka" }
  expect (text, asked(text).join(", ")) == (text, needs)
}

test "with no heading for them, nothing in those parts is taken for the required needs" {
  (first, second) = (each(openings), each(openings + [grouped_benefits]))
  text = copied("{first}\n\n{second}\n\nNice to have\n- Go", each(true, false))
  expect (text, asked(text).join(", ")) == (text, "Go?")
}

test "benefits on both sides of the needs are left out, and the needs between them aren't" {
  for needs in ["Position Requirements\n- SQL\n- Kafka", "- SQL\n\nData tools\n- Kafka"] {
    expect asked("Team perks\n- Lunch\n\n{needs}") == ["SQL", "Kafka"]
  }

  expect asked("Team perks\n- Lunch\n\nYour background\n- SQL\n\n{grouped_benefits}") == ["SQL"]
}

test "an unknown heading needs no empty line if bullets follow it" {
  above = each("Duties\n- Answer phones", "Benefits\n- Dental", "About Acme\nWe sell tea.")
  expect asked("{above}\nYour background\n- SQL\n- Kafka\nNice to have\n- Go")
    == ["SQL", "Kafka", "Go?"]
}

expect asked("Duties\n- Answer phones\n\nWhat makes you tick\n- SQL") == ["SQL"]
expect asked("Duties\nAnswer phones\n\nRun standups\nFile reports\n\nPreferred\nGo") == ["Go?"]
expect asked("Duties\nData entry\n- Answer phones\n\nPreferred\n- Go") == ["Go?"]
expect asked("You must know SQL.\n\nDuties\n- Answer phones\n\nRituals\n- Standups") == ["SQL"]
expect asked("Duties\n- Answer phones\n\nYou must know SQL\n- Kafka") == ["SQL", "Kafka"]

// Lengths of time, each with a "one" in it.
fn lengths() -> List<Text> {
  counts = ["At least one", "One or more", "At least one (1)", "At least one or two"]
  units = ["year", "years", "full year", "yr", "months"]
  counts.flat_map(count => units.map(unit => "{count} {unit}").list())
}

test "how long she needs a list's skills for never changes what it asks" {
  (lead, needs) = each(
    ("LENGTH of experience with:", "SQL, Kafka"),
    ("LENGTH of experience:", "SQL, Kafka"),
    ("LENGTH in each of these:", "SQL, Kafka"),
    ("LENGTH of experience in one of the following:", "SQL or Kafka"),
    ("LENGTH with at least one database:", "SQL or Kafka"),
    ("LENGTH of either:", "SQL or Kafka"),
  )
  layout = each("Requirements\nX\n- SQL\n- Kafka", "- X\n  - SQL\n  - Kafka")
  for length in lengths() {
    text = layout.replace("X", lead.replace("LENGTH", length))
    expect (text, asked(text).join(", ")) == (text, needs)
  }
}

test "nor does it within a line, or among the preferred needs" {
  length = each(lengths())

  // Within a line, "full" and "yr" are taken for skills whatever the count.
  plain = length.replace("full ", "").replace("yr", "yrs")
  expect asked("- {plain} of SQL and Kafka") == ["SQL and Kafka"]
  expect asked("- Go\n- Ideally {length} with:\n  - SQL\n  - Kafka") == ["Go", "SQL?", "Kafka?"]
  expect asked("- Go\nNice to have\n{length} of experience with:\n- SQL\n- Kafka")
    == ["Go", "SQL?", "Kafka?"]
}

test "a lead offers a choice just when the list is what it counts" {
  (lead, needs) = each(
    ("Join COUNT of our teams if you have:", "SQL, Kafka"),
    ("Skills that you need for COUNT of our offices:", "SQL, Kafka"),
    ("Join COUNT of the three squads if you have these skills:", "SQL, Kafka"),
    ("You have shipped COUNT of the big apps using:", "SQL, Kafka"),
    ("You need COUNT of the usual degrees, and all of the following:", "SQL, Kafka"),
    ("You need COUNT of:", "SQL or Kafka"),
    ("You need COUNT of our core tools:", "SQL or Kafka"),
    ("You need COUNT of our main stacks:", "SQL or Kafka"),
    ("To join COUNT of Acme's data teams:", "SQL, Kafka"),
    ("You need COUNT of the major brands in production:", "SQL or Kafka"),
    ("You need COUNT of the following tools, which you have worked with:", "SQL or Kafka"),
    ("Join one of our teams if you have COUNT of these:", "SQL or Kafka"),
  )
  count = each("one", "at least one", "one or more", "any", "either")
  text = "Requirements\n{lead.replace("COUNT", count)}\n- SQL\n- Kafka"
  expect (text, asked(text).join(", ")) == (text, needs)
}

test "initials don't join two of a posting's needs" {
  expect asked("- Must be an R.N. Spanish is a plus.") == ["R.N", "Spanish?"]
  expect asked("- SQL for 3 yrs. Kafka is a plus.") == ["SQL", "Kafka?"]
}

expect asked("- One of Microsoft Teams, Slack and Zoom") == ["Microsoft Teams or Slack or Zoom"]

test "a requirement elsewhere keeps the lines under an unknown heading from being needs" {
  start = "Duties\nAnswer phones\n\nYour background\n3 years of SQL\nKafka"
  expect asked(start) == ["SQL", "Kafka"]
  expect asked("You must know Git.\n\n{start}") == ["Git", "SQL"]

  // A line's own "Required:" counts as elsewhere, and a heading that could be a perk doesn't.
  expect asked("{start}\nRequired: Git") == ["SQL", "Git"]
  expect asked("{start}\nEducation\nPhD") == ["SQL", "Kafka", "PhD"]
}
