import ../text/text_helpers { jumble }
import ./helpers { asked, copied, shown, sql_letter }

expect asked("").is_empty()

test "a posting needn't be for a programmer" {
  posting = """
    Minimum Qualifications:
    • Current RN license
    • BLS and ACLS
    • 2 years of ICU or emergency care experience
    • Excellent communication skills and attention to detail
    Preferred Qualifications:
    • Fluency in Spanish
    St. Mary's is a tobacco-free campus.
    """
  expect asked(posting) == [
    "RN license",
    "BLS and ACLS",
    "ICU or emergency care",
    "communication and attention to detail",
    "Spanish?",
  ]
}

test "a letter with evidence for all that a whole posting needs scores 100" {
  whole = """
    Senior Accountant

    Company Overview
    Northwind has 40 years of experience in freight.

    Requirements
    - CPA
    - GAAP
    - Excel or Sheets
    - Payroll and budgeting

    What will set you apart
    - NetSuite

    What You'll Get
    - Health and dental insurance
    - Paid parental leave

    Schedule:
    - Monday to Friday

    Northwind is committed to diversity. We hire without regard to race, color or religion.
    """
  letter = "As a CPA, I cut costs by 30% with GAAP, Excel, NetSuite, payroll and budgeting."
  text = copied(whole, each(true, false))
  expect shown(text, letter)
    == "CPA: Evidenced. GAAP: Evidenced. Excel or Sheets: Evidenced, Left out. "
      + "Payroll and budgeting: Evidenced, Evidenced. NetSuite?: Evidenced. Score: 100"
}

test "a posting with a section of every kind yields just its needs" {
  text = """
    About Acme
    We sell tea.

    Responsibilities
    - Build pipelines

    Your background
    - SQL
    - One of the following:
      - Kafka
      - Flink

    Nice to have
    - Go
    - sql

    Benefits
    - Dental

    Time away
    - Sabbaticals
    """
  expect shown(text, sql_letter)
    == "SQL: Evidenced. Kafka or Flink: Left out, Left out. Go?: Left out. Score: 40"
}

test "every skill is in the posting's own words" (picks: List<u8>) {
  pieces = [
    "SQL", "é", ",", "or", "and", "(", ")", "such as", "one of", "\n-", "preferred", ":", "/",
    "similar", "we need", "building", ";", "candidate has", "years of", "with", "ideally",
    "background check", "license", "\n\n", "benefits", "what", "\n1.", "\n  a)", "\nOR\n", "40",
    "—", "but", "no", "must", "+", ".", "x'd",
  ]
  text = jumble(pieces, picks, between: " ")
  for ask in read_posting(text) {
    for skill in ask.requirement.need.skills() {
      expect ask.places.any(place => place.span.text_in(text) == skill.label)
    }
  }
}

test "needs are found after the parts that ask nothing" {
  expect asked("Analyst\n\nWho we are\nWe sell tea.\n\nYour toolkit\nSQL") == ["SQL"]
  expect asked("Analyst\n\nCompany Overview\nWe sell tea.\n\nYou must know SQL.") == ["SQL"]
  expect asked("Schedule:\nWeekdays\n\nYou must know SQL.") == ["SQL"]
  expect asked("What you can look forward to\nDental\nSkills\nSQL") == ["SQL"]
}

const go_letter = "I cut costs by 30% with Go."
const duties = "Responsibilities\n- Build pipelines"

test "the required section isn't lost for having an unknown heading after the duties" {
  heading = each("Position Requirements", "Your background", "Key Competencies")
  start = "{duties}\n\n{heading}\n- SQL\n- Kafka"
  text = copied("{start}\n\nNice to have\n- Go", each(true, false))
  expect shown(text, go_letter) == "SQL: Left out. Kafka: Left out. Go?: Evidenced. Score: 20"

  expect shown(start, sql_letter) == "SQL: Evidenced. Kafka: Left out. Score: 50"
}

test "more duties or benefits after the duties aren't taken for needs" {
  wish = "Nice to have\n- Go"
  expect shown("{duties}\n\nWhat we offer\n- Dental insurance\n\n{wish}", go_letter)
    == "Go?: Evidenced. Score: 100"
  expect shown("{duties}\n\nDay to day\n- Run standups\n\nRequirements\n- SQL\n\n{wish}", go_letter)
    == "SQL: Left out. Go?: Evidenced. Score: 33"
}

// Parts that may come before the needs, and that ask nothing.
const openings: List<Text> = [
  "Responsibilities\n- Build pipelines",
  "What you'll do:\n- Answer phones\n\n- File reports",
  "Duties\n- Answer phones\n\nDay to day\n- Run standups",
  "Job Summary\nThis is a new post.\n\nYou will:\n- Answer phones",
  "Duties\n- Answer phones\n\nTeam perks\n- Lunch",
  "What we offer\n- Dental insurance",
  "About Acme\nWe sell tea.",
]

const grouped_benefits = "Benefits\n- Dental\n\n- Lunch\n\nTime away\n- Sabbaticals"

test "whatever comes before them, needs under an unknown heading read as under a known one" (
  picks: List<u8>,
  has_bullets: Bool,
  has_cue: Bool,
  has_wish: Bool,
  has_benefits: Bool,
) {
  heading = each("Position Requirements", "Your background", "## Key Competencies", "Your toolkit:")
  var parts = picks.first_items(3).map(n => openings[Int(n) % openings.size])
  parts.extend([
    each(openings),
    "{heading}\n- {if has_cue { "3 years of " } else { "" }}SQL\n- Kafka",
  ])
  if has_wish { parts.push("Nice to have\n- Go") }
  if has_benefits { parts.push(grouped_benefits) }
  text = copied(parts.join("\n\n"), has_bullets)
  needs = if has_wish { "SQL, Kafka, Go?" } else { "SQL, Kafka" }
  expect (text, asked(text).join(", ")) == (text, needs)
}

test "with no heading for the needs, no duty or benefit is taken for a required one" {
  (first, second) = (each(openings), each(openings + [grouped_benefits]))
  text = copied("{first}\n\n{second}\n\nNice to have\n- Go", each(true, false))
  expect (text, asked(text).join(", ")) == (text, "Go?")
}

test "benefits on both sides of the needs are left out, and the needs between them aren't" {
  for needs in ["Position Requirements\n- SQL\n- Kafka", "- SQL\n\nData tools\n- Kafka"] {
    expect asked("Team perks\n- Lunch\n\n{needs}") == ["SQL", "Kafka"]
  }

  expect asked("Team perks\n- Lunch\n\nYour background\n- SQL\n\n{grouped_benefits}") == ["SQL"]
}

test "an unknown heading begins the needs with no empty line, if bullets follow it" {
  above = each("Duties\n- Answer phones", "Benefits\n- Dental", "About Acme\nWe sell tea.")
  expect asked("{above}\nYour background\n- SQL\n- Kafka\nNice to have\n- Go")
    == ["SQL", "Kafka", "Go?"]
}

expect asked("Duties\n- Answer phones\n\nWhat makes you tick\n- SQL") == ["SQL"]
expect asked("Duties\nAnswer phones\n\nRun standups\nFile reports\n\nPreferred\nGo") == ["Go?"]
expect asked("Duties\nData entry\n- Answer phones\n\nPreferred\n- Go") == ["Go?"]
expect asked("You must know SQL.\n\nDuties\n- Answer phones\n\nRituals\n- Standups") == ["SQL"]
expect asked("Duties\n- Answer phones\n\nYou must know SQL\n- Kafka") == ["SQL", "Kafka"]

test "a requirement elsewhere keeps the lines under an unknown heading from being needs" {
  start = "Duties\nAnswer phones\n\nYour background\n3 years of SQL\nKafka"
  expect asked(start) == ["SQL", "Kafka"]
  expect asked("You must know Git.\n\n{start}") == ["Git", "SQL"]

  // A line's own "Required:" counts as elsewhere, and a heading that could be a perk doesn't.
  expect asked("{start}\nRequired: Git") == ["SQL", "Git"]
  expect asked("{start}\nEducation\nPhD") == ["SQL", "Kafka", "PhD"]
}
