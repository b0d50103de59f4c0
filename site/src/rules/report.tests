import ./helpers { shown, sql_and_kafka, sql_letter }

test "evidence for one skill doesn't spread to another that's denied" {
  letter = each(
    "I cut costs by 30% with SQL, but when it comes to Kafka, I have no direct experience.",
    "I cut costs by 30% with SQL, but I am a complete beginner at Kafka.",
    "I cut costs by 30% with SQL as opposed to Kafka.",
  )
  expect shown(sql_and_kafka, letter) == "SQL: Evidenced. Kafka: Denied. Score: 50"
}

test "owning up to a gap earns nothing" {
  letter = each(
    "Regarding Kafka, I do not have commercial experience.",
    "When it comes to Kafka, I have no formal training.",
    "I know Kafka is important to you, but I have no direct experience.",
    "Kafka is new territory for me.",
    "Kafka will be a new tool for me.",
    "I am less familiar with Kafka.",
    "My experience with Kafka is minimal.",
    "Kafka is missing from my background.",
    "I would need training in Kafka.",
    "I am eager to build experience with Kafka.",
  )
  expect shown(sql_and_kafka, letter) == "SQL: Left out. Kafka: Denied. Score: 0"
}

test "a denial of something else costs nothing" {
  expect shown(sql_and_kafka, "I know Kafka, but I have no management experience.")
    == "SQL: Left out. Kafka: Claimed. Score: 16"
  expect shown(sql_and_kafka, "I moved 40 services to Kafka with no downtime.")
    == "SQL: Left out. Kafka: Evidenced. Score: 50"
}

test "a repeat doesn't supply a result or an action" {
  (skill, letter, repeated) = each(
    ("Python", "I used Python 3.", "I used Python python 3."),
    ("ISO 9001", "I used ISO 9001.", "I used ISO 9001 9001."),
    (
      "mentoring",
      "I have mentoring skills in 3 areas.",
      "I have mentoring skills in 3 areas, mentored.",
    ),
  )
  expect shown("- {skill}", each(letter, repeated)) == "{skill}: Claimed. Score: 33"
}

test "a repeat doesn't undo a denial" {
  expect shown(sql_and_kafka, "I cut costs by 30% with SQL as opposed SQL to Kafka.")
    == "SQL: Evidenced. Kafka: Denied. Score: 50"
  expect shown(sql_and_kafka, "I would need Kafka training in Kafka.")
    == "SQL: Left out. Kafka: Denied. Score: 0"
  expect shown(
    "- SQL\n- data modeling",
    "I like data modeling. I lack data SQL SQL SQL modeling for it.",
  ) == "SQL: Denied. data modeling: Denied. Score: 0"
}

test "a list's letters aren't skills" {
  text = each("Requirements\no SQL\no Kafka", "Requirements\na) SQL\nb) Kafka")
  expect shown(text, sql_letter) == "SQL: Evidenced. Kafka: Left out. Score: 50"
}

test "text that's pasted from a PDF reads as it looks" {
  expect shown("- Airflow", "I built 30 Air\u{fb02}ow jobs.") == "Airflow: Evidenced. Score: 100"
  expect shown("- Kafka", each("I have ne\u{ad}ver used Kafka.", "I haven\u{2032}t used Kafka."))
    == "Kafka: Denied. Score: 0"
}

expect shown("- C++17", "I wrote 30 services in C++.") == "C++: Evidenced. Score: 100"

test "a word that only looks like a skill earns nothing" {
  (skill, letter) = each(
    ("Excel", "I helped 30 students excel in math."),
    ("C", "I presented to 12 C-suite executives."),
    ("SQL", "I built 3 non-SQL stores."),
    ("Spring", "I taught 30 students in Spring 2021."),
  )
  expect shown("- {skill}", letter) == "{skill}: Left out. Score: 0"
}

test "a denial holds across an aside, an abbreviation or a line break" {
  letter = each(
    "Kafka, I admit, is not my strength.",
    "Kafka, however, never came up in my jobs.",
    "I have no experience with streaming tools, incl. Kafka and Flink.",
    "I have not worked with streaming tools; for example, Kafka.",
    "I haven't\nused Kafka.",
  )
  expect shown("- Kafka", letter) == "Kafka: Denied. Score: 0"
}

test "these plain admissions earn nothing, even beside a result" {
  letter = each(
    "I cut costs by 30% with SQL and have 0 experience with Kafka.",
    "I cut costs by 30% with SQL w/o Kafka.",
    "I cut costs by 30% with SQL, but Kafka and I are strangers.",
  )
  expect shown(sql_and_kafka, letter) == "SQL: Evidenced. Kafka: Denied. Score: 50"
}

expect shown("- problem solving", "I have no problem solving experience.")
  == "problem solving: Denied. Score: 0"

test "the employer's results aren't her evidence, and her skills aren't the employer's" {
  letter = each(
    "You grew by 40% last year, and I know SQL.",
    "I was impressed that you raised $20M, and I would bring my SQL skills.",
    "I can offer you strong SQL skills.",
  )
  expect shown("- SQL", letter) == "SQL: Claimed. Score: 33"
}

test "a date, a version or a length of service isn't a result" {
  letter = each(
    "I used python 3.",
    "I used Python 2 and 3.",
    "I used Python for 3 to 5 years.",
    "I used Python from 06/2019 to 08/2021.",
  )
  expect shown("- Python", letter) == "Python: Claimed. Score: 33"
}

expect shown("- SQL", "I trained twenty-five analysts in SQL.") == "SQL: Evidenced. Score: 100"

test "an opening word isn't an action for ending in ed" {
  letter = each("Indeed, I know 3 dialects of SQL.", "Based in Leeds, I know 3 dialects of SQL.")
  expect shown("- SQL", letter) == "SQL: Claimed. Score: 33"
}

test "a named employer's deeds aren't hers" {
  company = each("Acme", "Northwind Health")
  letter = each(
    "I admire how {company} cut latency by 40% with Kafka.",
    "{company} has cut latency by 40% with Kafka.",
    "I was impressed that {company} won 3 awards for its Kafka platform.",
  )
  expect shown(sql_and_kafka, letter) == "SQL: Left out. Kafka: Only named. Score: 0"
  expect shown(sql_and_kafka, "{company} raised $20M, and I know SQL.")
    == "SQL: Claimed. Kafka: Left out. Score: 16"
}

test "what she did at a company or for one is hers, and so is a résumé's line" {
  letter = each(
    "At Acme, I cut latency by 40% with Kafka.",
    "I helped Acme cut latency by 40% with Kafka.",
    "I rebuilt the Kafka pipeline, and Acme saved $40,000.",
    "My team cut latency by 40% with Kafka.",
    "The Kafka pipeline cut latency by 40%.",
    "Cut latency by 40% with Kafka.",
  )
  expect shown(sql_and_kafka, letter) == "SQL: Left out. Kafka: Evidenced. Score: 50"
}

test "owning up to one gap keeps what she said of another skill" {
  word = each("Although", "While", "Though", "Even though")
  expect shown(sql_and_kafka, "{word} I cut costs by 30% with SQL, Kafka is new to me.")
    == "SQL: Evidenced. Kafka: Denied. Score: 50"
  expect shown(
    sql_and_kafka,
    "{word} I have deep experience with SQL, Kafka is not something I have used.",
  ) == "SQL: Claimed. Kafka: Denied. Score: 16"
}

test "a denial after although still covers all that it's about" {
  letter =
    each("Although I have read about Kafka, I have never used it.", "No experience with Kafka.")
  expect shown(sql_and_kafka, letter) == "SQL: Left out. Kafka: Denied. Score: 0"
  expect shown(sql_and_kafka, "Although SQL, Kafka and Flink are new to me, I learn fast.")
    == "SQL: Denied. Kafka: Denied. Score: 0"
}

test "a remark about a skill only names it" {
  letter = each(
    "Kafka is a popular tool.",
    "Kafka is a great tool. I have never used it.",
    "I have never used these:\n- Kafka streams",
    "Skills: Kafka.",
    "Kafka, Flink",
  )
  expect shown(sql_and_kafka, letter) == "SQL: Left out. Kafka: Only named. Score: 0"
}

test "a word for herself or an action makes it a claim" {
  letter = each(
    "Kafka is my strength.",
    "Kafka is a strength of mine.",
    "I'm good at Kafka.",
    "Built pipelines in Kafka.",
  )
  expect shown(sql_and_kafka, letter) == "SQL: Left out. Kafka: Claimed. Score: 16"
}

const degree = "- Bachelor's degree"
const license = "- CPA license"

test "a degree that's unfinished is denied" {
  letter = each(
    "I started a bachelor's degree, but I did not graduate.",
    "I dropped out of my bachelor's degree.",
    "I completed 60 credits toward a bachelor's degree.",
  )
  expect shown(degree, letter) == "Bachelor's: Denied. Score: 0"
}

test "so is a license that she failed or is studying for" {
  letter = each("I failed the exam for my CPA license.", "I started studying for my CPA license.")
  expect shown(license, letter) == "CPA license: Denied. Score: 0"
}

test "a qualification that she has still counts" {
  letter = each(
    "I earned a bachelor's degree.",
    "I started a bachelor's degree in 2016 and graduated in 2020.",
  )
  expect shown(degree, letter) == "Bachelor's: Evidenced. Score: 100"
  expect shown(license, "I passed the exam for my CPA license.")
    == "CPA license: Evidenced. Score: 100"
  expect shown(license, "I hold a CPA license.") == "CPA license: Claimed. Score: 33"
}

test "her evidence for another skill in that sentence still counts" {
  letter = "I cut costs by 30% with SQL, but I dropped out of my bachelor's degree."
  expect shown("- SQL\n{degree}", letter) == "SQL: Evidenced. Bachelor's: Denied. Score: 50"
  expect shown(sql_and_kafka, each(letter, "I fixed 30 failed SQL jobs."))
    == "SQL: Evidenced. Kafka: Left out. Score: 50"
}

test "initials and short forms don't cut her evidence or her denial in two" {
  evidence =
    each("I used SQL at J.P. Morgan to cut costs by 30%.", "I saved 40 hrs. per week with SQL.")
  expect shown(sql_and_kafka, evidence) == "SQL: Evidenced. Kafka: Left out. Score: 50"
  denial = each(
    "I have never worked with J.P. Morgan's Kafka platform, but I learn fast.",
    "I don't have 5 yrs. of Kafka, but I learn fast.",
  )
  expect shown(sql_and_kafka, denial) == "SQL: Left out. Kafka: Denied. Score: 0"
}

test "a sentence still ends in initials before an I, and in a one-letter skill" {
  expect shown(sql_and_kafka, "I cut costs by 30% with SQL in L.A. I have never used Kafka.")
    == "SQL: Evidenced. Kafka: Denied. Score: 50"
  expect shown("- R\n- Kafka", "I cut costs by 30% with R. Kafka is not my strength.")
    == "R: Evidenced. Kafka: Denied. Score: 50"
}

test "whether or not initials ended the sentence before it, a denial holds" {
  start = each("I cut costs by 30% with SQL", "I used SQL when I was", "My team cut 30% with SQL")
  denial = each(
    "Kafka is not my strength",
    "Kafka never came up",
    "Kafka did not come up",
    "Apache Kafka never came up",
    "Sadly, Kafka never came up",
    "Working with Kafka never came up",
  )
  expect shown(sql_and_kafka, "{start} {each("in L.A.", "at I.B.M.", "with Jane Q.")} {denial}.")
    == shown(sql_and_kafka, "{start} in Leeds. {denial}.")
}

test "a name follows an abbreviation in its sentence, and starts a new one after a short form" {
  expect shown(sql_and_kafka, "I used SQL under Sgt. Smith to cut costs by 30%.")
    == "SQL: Evidenced. Kafka: Left out. Score: 50"
  expect shown(sql_and_kafka, "I cut costs by 30% in 6 mos. Kafka is popular.")
    == "SQL: Left out. Kafka: Only named. Score: 0"
}

test "We starts a sentence after an abbreviation, and Unfortunately after initials" {
  letter = each(
    "I cut costs by 30% with SQL at Acme Inc. We never used Kafka.",
    "I cut costs by 30% with SQL in D.C. Unfortunately, I have never used Kafka.",
  )
  expect shown(sql_and_kafka, letter) == "SQL: Evidenced. Kafka: Denied. Score: 50"
}

test "only evidence in a later sentence outweighs an unfinished degree" {
  left = "I dropped out of my bachelor's degree."
  expect shown(degree, "{left} I hold a bachelor's degree.") == "Bachelor's: Denied. Score: 0"
  expect shown(degree, "{left} I earned my bachelor's degree in 2020.")
    == "Bachelor's: Evidenced. Score: 100"
}
