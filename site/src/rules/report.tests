import ./helpers { copied, shown, sql_and_kafka, sql_letter }

test "evidence for one skill doesn't spread to another that's denied" {
  letter = each(
    "I cut costs by 30% with SQL, but when it comes to Kafka, I have no direct experience.",
    "I cut costs by 30% with SQL, but I am a complete beginner at Kafka.",
    "I cut costs by 30% with SQL as opposed to Kafka.",
  )
  expect shown(sql_and_kafka, letter) == "SQL: Evidenced. Kafka: Denied. Score: 50"
}

test "owning up to a gap earns nothing" {
  letter = each(
    "Regarding Kafka, I do not have commercial experience.",
    "When it comes to Kafka, I have no formal training.",
    "I know Kafka is important to you, but I have no direct experience.",
    "Kafka is new territory for me.",
    "Kafka will be a new tool for me.",
    "I am less familiar with Kafka.",
    "My experience with Kafka is minimal.",
    "Kafka is missing from my background.",
    "I would need training in Kafka.",
    "I am eager to build experience with Kafka.",
  )
  expect shown(sql_and_kafka, letter) == "SQL: Left out. Kafka: Denied. Score: 0"
}

test "a denial of something else costs nothing" {
  expect shown(sql_and_kafka, "I know Kafka, but I have no management experience.")
    == "SQL: Left out. Kafka: Claimed. Score: 16"
  expect shown(sql_and_kafka, "I moved 40 services to Kafka with no downtime.")
    == "SQL: Left out. Kafka: Evidenced. Score: 50"
}

test "a repeat doesn't supply a result or an action" {
  (skill, letter, repeated) = each(
    ("Python", "I used Python 3.", "I used Python python 3."),
    ("ISO 9001", "I used ISO 9001.", "I used ISO 9001 9001."),
    (
      "mentoring",
      "I have mentoring skills in 3 areas.",
      "I have mentoring skills in 3 areas, mentored.",
    ),
  )
  expect shown("- {skill}", each(letter, repeated)) == "{skill}: Claimed. Score: 33"
}

test "a repeat doesn't undo a denial" {
  expect shown(sql_and_kafka, "I cut costs by 30% with SQL as opposed SQL to Kafka.")
    == "SQL: Evidenced. Kafka: Denied. Score: 50"
  expect shown(sql_and_kafka, "I would need Kafka training in Kafka.")
    == "SQL: Left out. Kafka: Denied. Score: 0"
  expect shown(
    "- SQL\n- data modeling",
    "I like data modeling. I lack data SQL SQL SQL modeling for it.",
  ) == "SQL: Denied. data modeling: Denied. Score: 0"
}

test "the benefits aren't requirements" {
  heading = each(
    "What You'll Get",
    "Total Rewards",
    "Schedule:",
    "Interview Process",
    "Who we are",
    "Company Overview",
  )
  benefits = "- Health and dental insurance\n- Paid parental leave"
  text = copied("Requirements\n- SQL\n\n{heading}\n{benefits}", each(true, false))
  expect shown(text, sql_letter) == "SQL: Evidenced. Score: 100"
}

test "an equal opportunity notice isn't a requirement" {
  notice = "Northwind is committed to diversity. All qualified applicants will receive "
    + "consideration without regard to race, color, religion, sex, or national origin."
  text = copied("Requirements\n- SQL\n\n{notice}", each(true, false))
  expect shown(text, sql_letter) == "SQL: Evidenced. Score: 100"
}

test "what would set her apart is preferred" {
  heading = each("What will set you apart", "Ways to stand out", "You might also have")
  text = copied("Requirements\n- SQL\n\n{heading}\n- Kafka", each(true, false))
  expect shown(text, sql_letter) == "SQL: Evidenced. Kafka?: Left out. Score: 66"
}

test "an unknown heading carries on the section above it" {
  text = copied("Requirements\n- SQL\n\nData tools\n- Kafka", each(true, false))
  expect shown(text, sql_letter) == "SQL: Evidenced. Kafka: Left out. Score: 50"
}

test "a letter with evidence for all that a whole posting needs scores 100" {
  whole = """
    Senior Accountant

    Company Overview
    Northwind has 40 years of experience in freight.

    Requirements
    - CPA
    - GAAP
    - Excel or Sheets
    - Payroll and budgeting

    What will set you apart
    - NetSuite

    What You'll Get
    - Health and dental insurance
    - Paid parental leave

    Schedule:
    - Monday to Friday

    Northwind is committed to diversity. We hire without regard to race, color or religion.
    """
  letter = "As a CPA, I cut costs by 30% with GAAP, Excel, NetSuite, payroll and budgeting."
  text = copied(whole, each(true, false))
  expect shown(text, letter)
    == "CPA: Evidenced. GAAP: Evidenced. Excel or Sheets: Evidenced, Left out. "
      + "Payroll and budgeting: Evidenced, Evidenced. NetSuite?: Evidenced. Score: 100"
}

test "a posting in paragraphs keeps both halves of an and" {
  text = "The ideal candidate will have a valid teaching license and at least two years of "
    + "classroom experience."
  expect shown(text, "I taught 90 students in my classroom.")
    == "teaching license and classroom: Left out, Evidenced. Score: 0"
}

test "an and still needs both when the posting says how much of a skill it wants" {
  text = each(
    "- SQL (3 years) and Kafka",
    "- SQL (advanced), Kafka (basic)",
    "- At least one year of SQL and Kafka",
  )
  expect shown(text, sql_letter) == "SQL and Kafka: Evidenced, Left out. Score: 0"
}

test "either skill satisfies an or that comes after a semicolon or on another line" {
  text = each("- SQL; or 4 years of Kafka", "- SQL\nOR\n- Kafka", "- SQL, or\n- Kafka")
  expect shown(text, sql_letter) == "SQL or Kafka: Evidenced, Left out. Score: 100"
}

test "a posting's own brackets group its list" {
  expect shown("- SQL or (Kafka and Flink)", sql_letter)
    == "SQL or (Kafka and Flink): Evidenced, Left out, Left out. Score: 100"
  expect shown("- (Kafka and Flink) or SQL", sql_letter)
    == "(Kafka and Flink) or SQL: Left out, Left out, Evidenced. Score: 100"
}

test "a required skill stays required beside one that's preferred or waived" {
  expect shown("You must know SQL, and Kafka is a plus.", sql_letter)
    == "SQL: Evidenced. Kafka?: Left out. Score: 66"
  text = each("- SQL, but Kafka is not required", "- No less than 3 years of SQL")
  expect shown(text, sql_letter) == "SQL: Evidenced. Score: 100"
}

test "a list's letters aren't skills" {
  text = each("Requirements\no SQL\no Kafka", "Requirements\na) SQL\nb) Kafka")
  expect shown(text, sql_letter) == "SQL: Evidenced. Kafka: Left out. Score: 50"
}

test "a numbered heading is a heading" {
  expect shown(
    "1. Requirements\n- SQL\n2. Nice to have\n- Kafka\n3. Benefits\n- Dental",
    sql_letter,
  ) == "SQL: Evidenced. Kafka?: Left out. Score: 66"
}

test "essential duties aren't requirements, and a need that starts with about isn't a heading" {
  text = each(
    "Essential Duties and Responsibilities\n- Answer phones\nQualifications\n- SQL",
    "Requirements\nAbout 3 years of SQL",
  )
  expect shown(text, sql_letter) == "SQL: Evidenced. Score: 100"
}

test "deep learning isn't just learning, nor user experience just users" {
  expect shown("- deep learning\n- user experience", "I learned why 300 users left.")
    == "deep learning: Left out. user experience: Left out. Score: 0"
}

test "text that's pasted from a PDF reads as it looks" {
  expect shown("- Airflow", "I built 30 Air\u{fb02}ow jobs.") == "Airflow: Evidenced. Score: 100"
  expect shown("- Kafka", each("I have ne\u{ad}ver used Kafka.", "I haven\u{2032}t used Kafka."))
    == "Kafka: Denied. Score: 0"
}

expect shown("- C++17", "I wrote 30 services in C++.") == "C++: Evidenced. Score: 100"

test "a word that only looks like a skill earns nothing" {
  (skill, letter) = each(
    ("Excel", "I helped 30 students excel in math."),
    ("C", "I presented to 12 C-suite executives."),
    ("SQL", "I built 3 non-SQL stores."),
    ("Spring", "I taught 30 students in Spring 2021."),
  )
  expect shown("- {skill}", letter) == "{skill}: Left out. Score: 0"
}

test "a denial holds across an aside, an abbreviation or a line break" {
  letter = each(
    "Kafka, I admit, is not my strength.",
    "Kafka, however, never came up in my jobs.",
    "I have no experience with streaming tools, incl. Kafka and Flink.",
    "I have not worked with streaming tools; for example, Kafka.",
    "I haven't\nused Kafka.",
  )
  expect shown("- Kafka", letter) == "Kafka: Denied. Score: 0"
}

test "these plain admissions earn nothing, even beside a result" {
  letter = each(
    "I cut costs by 30% with SQL and have 0 experience with Kafka.",
    "I cut costs by 30% with SQL w/o Kafka.",
    "I cut costs by 30% with SQL, but Kafka and I are strangers.",
  )
  expect shown(sql_and_kafka, letter) == "SQL: Evidenced. Kafka: Denied. Score: 50"
}

expect shown("- problem solving", "I have no problem solving experience.")
  == "problem solving: Denied. Score: 0"

test "the employer's results aren't her evidence, and her skills aren't the employer's" {
  letter = each(
    "You grew by 40% last year, and I know SQL.",
    "I was impressed that you raised $20M, and I would bring my SQL skills.",
    "I can offer you strong SQL skills.",
  )
  expect shown("- SQL", letter) == "SQL: Claimed. Score: 33"
}

test "a date, a version or a length of service isn't a result" {
  letter = each(
    "I used python 3.",
    "I used Python 2 and 3.",
    "I used Python for 3 to 5 years.",
    "I used Python from 06/2019 to 08/2021.",
  )
  expect shown("- Python", letter) == "Python: Claimed. Score: 33"
}

expect shown("- SQL", "I trained twenty-five analysts in SQL.") == "SQL: Evidenced. Score: 100"

test "an opening word isn't an action for ending in ed" {
  letter = each("Indeed, I know 3 dialects of SQL.", "Based in Leeds, I know 3 dialects of SQL.")
  expect shown("- SQL", letter) == "SQL: Claimed. Score: 33"
}

test "the company's boast isn't a need" {
  expect shown("We have 40 years of experience in freight. You must know SQL.", sql_letter)
    == "SQL: Evidenced. Score: 100"
}

test "a named employer's deeds aren't hers" {
  company = each("Acme", "Northwind Health")
  letter = each(
    "I admire how {company} cut latency by 40% with Kafka.",
    "{company} has cut latency by 40% with Kafka.",
    "I was impressed that {company} won 3 awards for its Kafka platform.",
  )
  expect shown(sql_and_kafka, letter) == "SQL: Left out. Kafka: Only named. Score: 0"
  expect shown(sql_and_kafka, "{company} raised $20M, and I know SQL.")
    == "SQL: Claimed. Kafka: Left out. Score: 16"
}

test "what she did at a company or for one is hers, and so is a résumé's line" {
  letter = each(
    "At Acme, I cut latency by 40% with Kafka.",
    "I helped Acme cut latency by 40% with Kafka.",
    "I rebuilt the Kafka pipeline, and Acme saved $40,000.",
    "My team cut latency by 40% with Kafka.",
    "The Kafka pipeline cut latency by 40%.",
    "Cut latency by 40% with Kafka.",
  )
  expect shown(sql_and_kafka, letter) == "SQL: Left out. Kafka: Evidenced. Score: 50"
}

test "owning up to one gap keeps what she said of another skill" {
  word = each("Although", "While", "Though", "Even though")
  expect shown(sql_and_kafka, "{word} I cut costs by 30% with SQL, Kafka is new to me.")
    == "SQL: Evidenced. Kafka: Denied. Score: 50"
  expect shown(
    sql_and_kafka,
    "{word} I have deep experience with SQL, Kafka is not something I have used.",
  ) == "SQL: Claimed. Kafka: Denied. Score: 16"
}

test "a denial after although still covers all that it's about" {
  letter =
    each("Although I have read about Kafka, I have never used it.", "No experience with Kafka.")
  expect shown(sql_and_kafka, letter) == "SQL: Left out. Kafka: Denied. Score: 0"
  expect shown(sql_and_kafka, "Although SQL, Kafka and Flink are new to me, I learn fast.")
    == "SQL: Denied. Kafka: Denied. Score: 0"
}

test "a remark about a skill only names it" {
  letter = each(
    "Kafka is a popular tool.",
    "Kafka is a great tool. I have never used it.",
    "I have never used these:\n- Kafka streams",
    "Skills: Kafka.",
    "Kafka, Flink",
  )
  expect shown(sql_and_kafka, letter) == "SQL: Left out. Kafka: Only named. Score: 0"
}

test "a word for herself or an action makes it a claim" {
  letter = each(
    "Kafka is my strength.",
    "Kafka is a strength of mine.",
    "I'm good at Kafka.",
    "Built pipelines in Kafka.",
  )
  expect shown(sql_and_kafka, letter) == "SQL: Left out. Kafka: Claimed. Score: 16"
}

test "the skill before a bracket or a colon is needed along with what follows" {
  expect shown("- AWS (EC2 and S3)", "I moved 40 services to EC2 and S3.")
    == "AWS and EC2 and S3: Left out, Evidenced, Evidenced. Score: 0"
  expect shown("- AWS (EC2 and S3)", "I moved 40 services to EC2 and S3 on AWS.")
    == "AWS and EC2 and S3: Evidenced, Evidenced, Evidenced. Score: 100"
  expect shown("- Python (Django or Flask)", "I built 3 apps in Python.")
    == "Python and (Django or Flask): Evidenced, Left out, Left out. Score: 0"
  expect shown("- Python (Django or Flask)", "I built 3 apps in Python with Flask.")
    == "Python and (Django or Flask): Evidenced, Left out, Evidenced. Score: 100"

  letter = "As a native speaker, I translated 200 documents into"
  expect shown("- Spanish: native speaker", "{letter} French.")
    == "Spanish and native speaker: Left out, Evidenced. Score: 0"
  expect shown("- Spanish: native speaker", "{letter} Spanish.")
    == "Spanish and native speaker: Evidenced, Evidenced. Score: 100"
}

test "a category, a label or another name for a skill isn't needed" {
  (line, letter, checklist) = each(
    (
      "Databases: PostgreSQL or MySQL",
      "I built 3 apps on MySQL.",
      "PostgreSQL or MySQL: Left out, Evidenced",
    ),
    ("Education: Bachelor's degree", "I earned a bachelor's degree.", "Bachelor's: Evidenced"),
    ("Nice to have: Kafka", "I moved 40 services to Kafka.", "Kafka?: Evidenced"),
    (
      "A BI tool (Tableau or Looker)",
      "I built 3 reports in Looker.",
      "BI or Tableau or Looker: Left out, Left out, Evidenced",
    ),
    (
      "A warehouse (such as Snowflake or BigQuery)",
      "I built 3 reports in Snowflake.",
      "warehouse or Snowflake or BigQuery: Left out, Evidenced, Left out",
    ),
    (
      "Certified Public Accountant (CPA)",
      "I closed 30 audits as a CPA.",
      "Certified Public Accountant or CPA: Left out, Evidenced",
    ),
    (
      "Strong communication skills (written and verbal)",
      "I communicated results to 30 managers.",
      "communication: Evidenced",
    ),
  )
  expect shown("- {line}", letter) == "{checklist}. Score: 100"
}

test "a need that's asked for again in another order counts once, at the higher priority" {
  expect shown(
    "- Python or SQL\n- Excel\nNice to have\n- SQL or Python",
    "I cut costs by 30% with SQL.",
  ) == "Python or SQL: Left out, Evidenced. Excel: Left out. Score: 50"
}

const go_letter = "I cut costs by 30% with Go."
const duties = "Responsibilities\n- Build pipelines"

test "the required section isn't lost for having an unknown heading after the duties" {
  heading = each("Position Requirements", "Your background", "Key Competencies")
  start = "{duties}\n\n{heading}\n- SQL\n- Kafka"
  text = copied("{start}\n\nNice to have\n- Go", each(true, false))
  expect shown(text, go_letter) == "SQL: Left out. Kafka: Left out. Go?: Evidenced. Score: 20"

  expect shown(start, sql_letter) == "SQL: Evidenced. Kafka: Left out. Score: 50"
}

test "the duties and the benefits still aren't needs" {
  wish = "Nice to have\n- Go"
  expect shown("{duties}\n\nWhat we offer\n- Dental insurance\n\n{wish}", go_letter)
    == "Go?: Evidenced. Score: 100"
  expect shown("{duties}\n\nDay to day\n- Run standups\n\nRequirements\n- SQL\n\n{wish}", go_letter)
    == "SQL: Left out. Go?: Evidenced. Score: 33"
}

test "a one that counts years or teams offers no choice" {
  lead = each(
    "At least one year of experience with:",
    "One or more years of experience with:",
    "At least one year of experience in all of the following:",
    "Join one of our teams if you have:",
  )
  expect shown("Requirements\n{lead}\n{sql_and_kafka}", sql_letter)
    == "SQL: Evidenced. Kafka: Left out. Score: 50"
}

test "a real choice stays one" {
  lead = each(
    "At least one of the following:",
    "One or more of the following:",
    "At least one year of experience in one of the following:",
    "Experience with one of these tools:",
    "Experience with at least one database:",
  )
  expect shown("Requirements\n{lead}\n{sql_and_kafka}", sql_letter)
    == "SQL or Kafka: Evidenced, Left out. Score: 100"
}

const degree = "- Bachelor's degree"
const license = "- CPA license"

test "a degree that's unfinished is denied" {
  letter = each(
    "I started a bachelor's degree, but I did not graduate.",
    "I dropped out of my bachelor's degree.",
    "I completed 60 credits toward a bachelor's degree.",
  )
  expect shown(degree, letter) == "Bachelor's: Denied. Score: 0"
}

test "so is a license that she failed or is studying for" {
  letter = each("I failed the exam for my CPA license.", "I started studying for my CPA license.")
  expect shown(license, letter) == "CPA license: Denied. Score: 0"
}

test "a qualification that she has still counts" {
  letter = each(
    "I earned a bachelor's degree.",
    "I started a bachelor's degree in 2016 and graduated in 2020.",
  )
  expect shown(degree, letter) == "Bachelor's: Evidenced. Score: 100"
  expect shown(license, "I passed the exam for my CPA license.")
    == "CPA license: Evidenced. Score: 100"
  expect shown(license, "I hold a CPA license.") == "CPA license: Claimed. Score: 33"
}

test "her evidence for another skill in that sentence still counts" {
  letter = "I cut costs by 30% with SQL, but I dropped out of my bachelor's degree."
  expect shown("- SQL\n{degree}", letter) == "SQL: Evidenced. Bachelor's: Denied. Score: 50"
  expect shown(sql_and_kafka, each(letter, "I fixed 30 failed SQL jobs."))
    == "SQL: Evidenced. Kafka: Left out. Score: 50"
}

test "initials and short forms don't cut her evidence or her denial in two" {
  evidence =
    each("I used SQL at J.P. Morgan to cut costs by 30%.", "I saved 40 hrs. per week with SQL.")
  expect shown(sql_and_kafka, evidence) == "SQL: Evidenced. Kafka: Left out. Score: 50"
  denial = each(
    "I have never worked with J.P. Morgan's Kafka platform, but I learn fast.",
    "I don't have 5 yrs. of Kafka, but I learn fast.",
  )
  expect shown(sql_and_kafka, denial) == "SQL: Left out. Kafka: Denied. Score: 0"
}

test "a sentence still ends in initials before an I, and in a one-letter skill" {
  expect shown(sql_and_kafka, "I cut costs by 30% with SQL in L.A. I have never used Kafka.")
    == "SQL: Evidenced. Kafka: Denied. Score: 50"
  expect shown("- R\n- Kafka", "I cut costs by 30% with R. Kafka is not my strength.")
    == "R: Evidenced. Kafka: Denied. Score: 50"
}

test "whether or not initials ended the sentence before it, a denial holds" {
  start = each("I cut costs by 30% with SQL", "I used SQL when I was", "My team cut 30% with SQL")
  denial = each(
    "Kafka is not my strength",
    "Kafka never came up",
    "Kafka did not come up",
    "Apache Kafka never came up",
    "Sadly, Kafka never came up",
    "Working with Kafka never came up",
  )
  expect shown(sql_and_kafka, "{start} {each("in L.A.", "at I.B.M.", "with Jane Q.")} {denial}.")
    == shown(sql_and_kafka, "{start} in Leeds. {denial}.")
}

test "a posting with a section of every kind yields just its needs" {
  text = """
    About Acme
    We sell tea.

    Responsibilities
    - Build pipelines

    Your background
    - SQL
    - One of the following:
      - Kafka
      - Flink

    Nice to have
    - Go
    - sql

    Benefits
    - Dental

    Time away
    - Sabbaticals
    """
  expect shown(text, sql_letter)
    == "SQL: Evidenced. Kafka or Flink: Left out, Left out. Go?: Left out. Score: 40"
}

test "a name follows an abbreviation in its sentence, and starts a new one after a short form" {
  expect shown(sql_and_kafka, "I used SQL under Sgt. Smith to cut costs by 30%.")
    == "SQL: Evidenced. Kafka: Left out. Score: 50"
  expect shown(sql_and_kafka, "I cut costs by 30% in 6 mos. Kafka is popular.")
    == "SQL: Left out. Kafka: Only named. Score: 0"
}

test "We starts a sentence after an abbreviation, and Unfortunately after initials" {
  letter = each(
    "I cut costs by 30% with SQL at Acme Inc. We never used Kafka.",
    "I cut costs by 30% with SQL in D.C. Unfortunately, I have never used Kafka.",
  )
  expect shown(sql_and_kafka, letter) == "SQL: Evidenced. Kafka: Denied. Score: 50"
}

test "only evidence in a later sentence outweighs an unfinished degree" {
  left = "I dropped out of my bachelor's degree."
  expect shown(degree, "{left} I hold a bachelor's degree.") == "Bachelor's: Denied. Score: 0"
  expect shown(degree, "{left} I earned my bachelor's degree in 2020.")
    == "Bachelor's: Evidenced. Score: 100"
}
