import ./helpers { asked, shown }

test "the skill before a bracket or a colon is needed along with what follows" {
  expect shown("- AWS (EC2 and S3)", "I moved 40 services to EC2 and S3.")
    == "AWS and EC2 and S3: Left out, Evidenced, Evidenced. Score: 0"
  expect shown("- AWS (EC2 and S3)", "I moved 40 services to EC2 and S3 on AWS.")
    == "AWS and EC2 and S3: Evidenced, Evidenced, Evidenced. Score: 100"
  expect shown("- Python (Django or Flask)", "I built 3 apps in Python.")
    == "Python and (Django or Flask): Evidenced, Left out, Left out. Score: 0"
  expect shown("- Python (Django or Flask)", "I built 3 apps in Python with Flask.")
    == "Python and (Django or Flask): Evidenced, Left out, Evidenced. Score: 100"

  letter = "As a native speaker, I translated 200 documents into"
  expect shown("- Spanish: native speaker", "{letter} French.")
    == "Spanish and native speaker: Left out, Evidenced. Score: 0"
  expect shown("- Spanish: native speaker", "{letter} Spanish.")
    == "Spanish and native speaker: Evidenced, Evidenced. Score: 100"
}

// What may follow a bracket or a colon, each with how it reads after an "and".
const details: List<(Text, Text)> = [
  ("Tool1 and Tool2", "Tool1 and Tool2"),
  ("Tool1 & Tool2", "Tool1 and Tool2"),
  ("including Tool1, Tool2, and Tool3", "Tool1 and Tool2 and Tool3"),
  ("Tool1 or Tool2", "(Tool1 or Tool2)"),
  ("Tool1, or Tool2", "(Tool1 or Tool2)"),
  ("Tool1, Tool2 and/or Tool3", "(Tool1 or Tool2 or Tool3)"),
  ("one of Tool1 and Tool2", "(Tool1 or Tool2)"),
  ("3 years of Tool1 or 5 years of Tool2", "(Tool1 or Tool2)"),
]

test "whatever follows its bracket or its colon, a skill is still needed" {
  (written, skill) = each(
    ("AWS", "AWS"),
    ("Kubernetes", "Kubernetes"),
    ("5G", "5G"),
    ("statistics", "statistics"),
    ("Special education", "Special education"),
    ("Google Cloud", "Google Cloud"),
    ("Google Cloud Platform", "Google Cloud"),
    ("SQL skills", "SQL"),
    ("Strong Python", "Python"),
    ("Deep experience with Microsoft Excel", "Excel"),
  )
  (more, needs) = each(details)
  line = each("{written} ({more})", "{written}: {more}")
  for text in ["- {line}", line, "Requirements\n{line}", "Required: {line}"] {
    expect (text, asked(text).join(", ")) == (text, "{skill} and {needs}")
  }

  expect asked("- Git\n\nNice to have\n- {line}") == ["Git", "{skill} and {needs}?"]
}

test "a skill with its brackets is one item of its list" {
  (list, needs) = each(
    ("X or Go", "(X) or Go"),
    ("Go or X", "Go or (X)"),
    ("Go, X, or R", "Go or (X) or R"),
    ("X or X", "(X) or (X)"),
    ("X, Go and R", "X and Go and R"),
    ("One of X and Go", "(X) or Go"),
    ("Languages: X or Go", "(X) or Go"),
    ("Go: X", "Go and X"),
  )
  (more, also_needs) = each(details)
  expect asked("- {list.replace("X", "SQL ({more})")}")
    == [needs.replace("X", "SQL and {also_needs}")]
}

test "a colon doesn't turn an or into an and" {
  expect asked("- SQL: 2 years, or Go: 3 years") == ["SQL or Go"]
  expect asked("- Python: Django, or Ruby: Rails") == ["(Python and Django) or (Ruby and Rails)"]
  expect asked("- Spanish or French: native speaker") == ["(Spanish or French) and native speaker"]
}

expect asked("- AWS (EC2 and Lambda (Go or R))") == ["AWS and EC2 and Lambda and (Go or R)"]

test "a category, a label or another name for a skill isn't needed" {
  (line, letter, checklist) = each(
    (
      "Databases: PostgreSQL or MySQL",
      "I built 3 apps on MySQL.",
      "PostgreSQL or MySQL: Left out, Evidenced",
    ),
    ("Education: Bachelor's degree", "I earned a bachelor's degree.", "Bachelor's: Evidenced"),
    ("Nice to have: Kafka", "I moved 40 services to Kafka.", "Kafka?: Evidenced"),
    (
      "A BI tool (Tableau or Looker)",
      "I built 3 reports in Looker.",
      "BI or Tableau or Looker: Left out, Left out, Evidenced",
    ),
    (
      "A warehouse (such as Snowflake or BigQuery)",
      "I built 3 reports in Snowflake.",
      "warehouse or Snowflake or BigQuery: Left out, Evidenced, Left out",
    ),
    (
      "Certified Public Accountant (CPA)",
      "I closed 30 audits as a CPA.",
      "Certified Public Accountant or CPA: Left out, Evidenced",
    ),
    (
      "Strong communication skills (written and verbal)",
      "I communicated results to 30 managers.",
      "communication: Evidenced",
    ),
  )
  expect shown("- {line}", letter) == "{checklist}. Score: 100"
}

test "a category or a label is never needed" {
  category = each(
    "Databases",
    "Relational databases",
    "BI tools",
    "A warehouse",
    "Cloud",
    "Cloud providers",
    "Programming Language",
    "Technical skills",
    "Tech stack",
    "Operating systems",
    "Back-end",
    "Accounting software",
    "Education",
  )
  line = each("{category}: Tool1 and Tool2", "{category} (Tool1 and Tool2)")
  expect (line, asked("- {line}").join(", ")) == (line, "Tool1 and Tool2")
}

expect asked("- Databases: MySQL or Oracle") == ["MySQL or Oracle"]
expect asked("Please note: you must know SQL.") == ["SQL"]

test "brackets that give examples or alternatives ask for nothing more" {
  inside = each("such as Go or R", "e.g., Go or R", "like Go or R", "Go, R", "Go/R", "or Go or R")
  expect asked("- Python ({inside})") == ["Python or Go or R"]
}

expect asked("- Spanish (written and spoken)\n- French: spoken and written")
  == ["Spanish", "French"]
