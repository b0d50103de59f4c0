import ../rules/helpers { asked, shown, sql_and_kafka }
import ./sentences { Layout }
import ./text_helpers { split }

// None of these stops ends a sentence.
const shortened: List<Text> = [
  "at J.P. Morgan", "at J. P. Morgan", "for L.A. Unified", "in D.C. schools", "at ex-J.P. Morgan",
  "with Dr. Jane Q. Smith", "with John C. Reilly", "with J. Smith", "at R. J. Reynolds",
  "with Dr. R. Smith", "at Mt. Sinai", "for 5 yrs. at Acme", "for 40 hrs. a week", "(5 yrs.) daily",
  "for 5yrs. or so", "with 5 yrs. Kafka experience", "at $40/hr. as a temp", "since Jan. 2020",
  "on govt. projects", "at 9 a.m. daily",
]

// Each is a whole sentence, along with one that may follow it.
const endings: List<(Text, Text)> = [
  ("I used it in L.A.", "I know Go."),
  ("I used it in L.A.", "The team grew."),
  ("I used it for 5 yrs.", "Kafka came later."),
  ("I saved 40 hrs.", "My team grew."),
  ("I use R.", "Kafka came later."),
  ("I use SQL, C.", "Kafka came later."),
  ("I use Objective C.", "Kafka came later."),
  ("I got us to Series B.", "Kafka came later."),
  ("I worked in HR.", "dbt came later."),
  ("I saved $40K.", "Kafka came later."),
  ("I worked in R&D.", "Kafka came later."),
  ("I use Node.js.", "Kafka came later."),
]

test "a text is split into just the sentences that it was written as" (picks: List<(u8, u8)>) {
  written = picks.flat_map(((middle, end)) => {
    (last, next) = endings[Int(end) % endings.size]
    ["I used SQL {shortened[Int(middle) % shortened.size]} for years.", last, next].list()
  })

  expect split(written.join(" "), layout: each(Layout.all)) == written
}

test "a line that's wrapped just after a short form stays in its sentence" {
  start = "In all of the jobs that I have held so far, I have never used it"
  end = each("at J.P.\nMorgan", "with Jane Q.\nSmith", "for 5 yrs.\nat Acme")
  expect split("{start} {end}.").size == 1
  expect split(
    "{start} {each("in L.A.\nI know Go", "for 5 yrs.\nGo is new", "with R.\nGo is new")}."
  ).size == 2
}

test "initials and short forms don't cut her evidence or her denial in two" {
  evidence =
    each("I used SQL at J.P. Morgan to cut costs by 30%.", "I saved 40 hrs. per week with SQL.")
  expect shown(sql_and_kafka, evidence) == "SQL: Evidenced. Kafka: Left out. Score: 50"
  denial = each(
    "I have never worked with J.P. Morgan's Kafka platform, but I learn fast.",
    "I don't have 5 yrs. of Kafka, but I learn fast.",
  )
  expect shown(sql_and_kafka, denial) == "SQL: Left out. Kafka: Denied. Score: 0"
}

test "a sentence ends in initials before an I, and in a one-letter skill" {
  expect shown(sql_and_kafka, "I cut costs by 30% with SQL in L.A. I have never used Kafka.")
    == "SQL: Evidenced. Kafka: Denied. Score: 50"
  expect shown("- R\n- Kafka", "I cut costs by 30% with R. Kafka is not my strength.")
    == "R: Evidenced. Kafka: Denied. Score: 50"
}

test "a name follows an abbreviation in its sentence, and starts a new one after a short form" {
  expect shown(sql_and_kafka, "I used SQL under Sgt. Smith to cut costs by 30%.")
    == "SQL: Evidenced. Kafka: Left out. Score: 50"
  expect shown(sql_and_kafka, "I cut costs by 30% in 6 mos. Kafka is popular.")
    == "SQL: Left out. Kafka: Only named. Score: 0"
}

test "We starts a sentence after an abbreviation, and Unfortunately after initials" {
  letter = each(
    "I cut costs by 30% with SQL at Acme Inc. We never used Kafka.",
    "I cut costs by 30% with SQL in D.C. Unfortunately, I have never used Kafka.",
  )
  expect shown(sql_and_kafka, letter) == "SQL: Evidenced. Kafka: Denied. Score: 50"
}

test "whether or not initials ended the sentence before it, a denial holds" {
  start = each("I cut costs by 30% with SQL", "I used SQL when I was", "My team cut 30% with SQL")
  denial = each(
    "Kafka is not my strength",
    "Kafka never came up",
    "Kafka did not come up",
    "Apache Kafka never came up",
    "Sadly, Kafka never came up",
    "Working with Kafka never came up",
  )
  expect shown(sql_and_kafka, "{start} {each("in L.A.", "at I.B.M.", "with Jane Q.")} {denial}.")
    == shown(sql_and_kafka, "{start} in Leeds. {denial}.")
}

test "initials don't join two of a posting's needs" {
  expect asked("- Must be an R.N. Spanish is a plus.") == ["R.N", "Spanish?"]
  expect asked("- SQL for 3 yrs. Kafka is a plus.") == ["SQL", "Kafka?"]
}
