import ../text/text_helpers { jumble }
import ./coverage { Standing, standing_of }
import ./helpers { lexicon_of, shown, sql_and_kafka }
import ./lexicon { term_id }
import ./reading { said_in }

const degree = "- Bachelor's degree"
const license = "- CPA license"

test "a degree that's unfinished is denied" {
  letter = each(
    "I started a bachelor's degree, but I did not graduate.",
    "I dropped out of my bachelor's degree.",
    "I completed 60 credits toward a bachelor's degree.",
  )
  expect shown(degree, letter) == "Bachelor's: Denied. Score: 0"
}

test "a license that she failed or is studying for is denied" {
  letter = each("I failed the exam for my CPA license.", "I started studying for my CPA license.")
  expect shown(license, letter) == "CPA license: Denied. Score: 0"
}

test "a qualification that she has earned or holds counts" {
  letter = each(
    "I earned a bachelor's degree.",
    "I started a bachelor's degree in 2016 and graduated in 2020.",
  )
  expect shown(degree, letter) == "Bachelor's: Evidenced. Score: 100"
  expect shown(license, "I passed the exam for my CPA license.")
    == "CPA license: Evidenced. Score: 100"
  expect shown(license, "I hold a CPA license.") == "CPA license: Claimed. Score: 33"
}

test "an unfinished degree leaves her evidence for another skill in its sentence" {
  letter = "I cut costs by 30% with SQL, but I dropped out of my bachelor's degree."
  expect shown("- SQL\n{degree}", letter) == "SQL: Evidenced. Bachelor's: Denied. Score: 50"
  expect shown(sql_and_kafka, each(letter, "I fixed 30 failed SQL jobs."))
    == "SQL: Evidenced. Kafka: Left out. Score: 50"
}

test "only evidence in a later sentence outweighs an unfinished degree" {
  left = "I dropped out of my bachelor's degree."
  expect shown(degree, "{left} I hold a bachelor's degree.") == "Bachelor's: Denied. Score: 0"
  expect shown(degree, "{left} I earned my bachelor's degree in 2020.")
    == "Bachelor's: Evidenced. Score: 100"
}

// The standings of a skill and of SQL.
fn standings(sentence: Str, skill: Str) -> (Standing, Standing) {
  findings = said_in(sentence, lexicon_of([skill, "SQL"]))
  (standing_of(term_id(skill), findings), standing_of("sql", findings))
}

// How she names a qualification, and the skill that a posting would ask for.
const named: List<(Text, Text)> = [
  ("bachelor's degree", "Bachelor's"),
  ("B.S. in physics", "Bachelor's"),
  ("master's degree", "Master's"),
  ("PhD", "PhD"),
  ("MBA program", "MBA"),
  ("computer science degree", "computer science"),
  ("degree in computer science", "computer science"),
  ("CPA license", "CPA license"),
  ("CPA", "CPA"),
  ("AWS certification", "AWS"),
  ("high school diploma", "high school diploma"),
]

const lacking = """
  I dropped out of my NAME
  I withdrew from my NAME
  I left my NAME after a year
  I abandoned my NAME
  I flunked out of my NAME
  I dropped out of college before finishing my NAME
  I began work on my NAME
  I completed some of the requirements for my NAME
  I failed my NAME
  I failed the final exam for my NAME twice
  I took the exam for my NAME but failed
  I sat the exam for my NAME, but I did not pass
  I started my NAME
  I began my NAME in 2016 but never finished it
  I started my NAME in 2016 and completed 60 credits
  I started my NAME in 2016 and will graduate in 2028
  I started my NAME after I graduated
  I paid for my NAME, but I did not graduate
  I paid for my NAME but dropped out of college
  I paid for my NAME but left without graduating
  I started studying for my NAME
  I am working towards my NAME
  I am currently pursuing my NAME
  I enrolled in a four-year NAME
  I completed 60 credits toward my NAME
  I completed two years of my NAME
  I passed 2 of 4 exams for my NAME
  I have nearly finished my NAME
  I am halfway through my NAME
  I am 3 credits short of my NAME
  I expect to complete my NAME in 2028
  I have an unfinished NAME
  my NAME is still in progress
  my NAME is incomplete
  I am working toward an associate's degree and my NAME
  I dropped out of my NAME but earned a teaching certificate
  I earned a teaching certificate but dropped out of my NAME
  """

const having = """
  I earned my NAME
  I completed my NAME in 2020
  I passed the exam for my NAME
  I passed all four parts of the exam for my NAME
  I not only finished my NAME but loved it
  I started my NAME in 2016 and graduated in 2020
  I started my NAME in 2016 and graduated from Leeds in 2020
  I began my NAME in 2016 and have since graduated
  I began my NAME in 2016 and finally finished it
  I failed the exam for my NAME once, but then passed
  I dropped out at 19, but later earned my NAME
  I earned my NAME after I dropped out
  I started studying for my NAME in 2019 and earned my NAME in 2020
  I earned my NAME and started a company that failed
  I earned my NAME, and I dropped out of a teaching certificate
  I started my career with my NAME
  I left Acme after my NAME
  I used my NAME to fix 30 failed jobs
  I wrote 3 papers as part of my NAME
  """

const frames: List<Text> = [
  "I cut costs by 30% with SQL, but CLAUSE.",
  "I cut costs by 30% with SQL and CLAUSE.",
  "CLAUSE, but I cut costs by 30% with SQL.",
]

test "however she falls short of a qualification, it's denied, and her other evidence stands" {
  ((name, skill), clause) = (each(named), each(lacking.lines()))
  said = clause.replace("NAME", name)
  expect (said, standings("{said}.", skill).0) == (said, Standing.denied)
  for sentence in frames.map(frame => frame.replace("CLAUSE", said)) {
    expect (sentence, standings(sentence, skill))
      == (sentence, (Standing.denied, Standing.evidenced))
  }
}

test "a qualification isn't denied if she went on to gain it, or fell short of something else" {
  (name, skill) = each(named)
  sentence = each(frames).replace("CLAUSE", each(having.lines())).replace("NAME", name)
  expect (sentence, standings(sentence, skill))
    == (sentence, (Standing.evidenced, Standing.evidenced))
}

test "an unfinished qualification takes nothing from a skill that she used on the way" {
  sentence = each(
    "I built 3 SQL apps while working toward my bachelor's degree.",
    "I dropped out of my bachelor's degree and cut costs by 30% with SQL.",
    "I started a bachelor's degree in physics using SQL on 3 projects.",
    "I cut costs by 30% with SQL and started a bachelor's degree, but I never finished it.",
  )
  expect standings(sentence, "Bachelor's") == (Standing.denied, Standing.evidenced)
}

expect standings("I started a SQL course for my PhD but never finished it.", "PhD").1 == :denied

test "no repeat of an unfinished qualification's name takes its denial back" {
  (name, skill, repeat) = each(
    ("bachelor's degree", "Bachelor's", "bachelor's"),
    ("CPA license", "CPA license", "license"),
  )
  words = each(lacking.lines()).replace("NAME", name).words().list().map(word => "{word}")
  for at in 0..=words.size {
    sentence = (words[..at] + [repeat] + words[at..]).join(" ")
    expect (sentence, standings(sentence, skill).0) == (sentence, Standing.denied)
  }
}

test "a jumble of qualifications can be read" (picks: List<u8>) {
  pieces = [
    "SQL", ",", "I", "my", "degree", "exam", "for", "in", "and", "not", "failed", "started", "it",
    "graduated", "from", "in progress", "dropped out", "passed", "2", "of", "toward", "CPA",
  ]
  _ = standings(jumble(pieces, picks, between: " "), "CPA")
}
