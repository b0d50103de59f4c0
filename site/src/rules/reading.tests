import ../text/text_helpers { jumble }
import ./helpers { lexicon_of, shown, sql_and_kafka }
import ./posting { read_posting }

fn standings(letter: Str) -> List<Standing> {
  lexicon = lexicon_of(["SQL", "Kafka", "3D modeling", "mentoring"])
  findings_in(read_text(letter, :prose, lexicon)).map(found => found.standing)
}

test "evidence takes an action and a result, in the skill's own sentence" {
  expect standings("I tuned SQL that cut costs by 30%.") == [:evidenced]
  expect standings("Mentored four analysts") == [:evidenced]
  expect standings("I tuned SQL that cut costs.") == [:claimed]
  expect standings("I am 100% fluent in SQL.") == [:claimed]
  expect standings("I know SQL. I cut costs by 30%.") == [:claimed]
  expect standings("I studied 3D modeling.") == [:claimed]
}

test "however a skill's version is written, it isn't a result" {
  skill = "{each("Kafka", "kafka")} {each("3", "3.6", "2 and 3", "2/3", "2 or 3", "(3.6)")}"
  expect standings(each("I used {skill}.", "I used {skill} at work.", "{skill} is what I used."))
    == [:claimed]
  expect standings("I used {skill} and 40 servers.") == [:evidenced]
}

expect standings("I led a team, mentoring 4 of them.") == [:evidenced]

test "a result that's denied is no evidence" {
  expect standings("I used SQL, but I never saved 30%.") == [:claimed]
}

test "a denial holds against evidence in the same sentence" {
  expect standings("I cut costs by 30% with SQL, not Kafka.") == [:evidenced, :denied]
  expect standings("I ran 3 Kafka demos, but I don't know Kafka.") == [:denied, :denied]
}

test "a denial holds across an aside, an abbreviation or a line break" {
  letter = each(
    "Kafka, I admit, is not my strength.",
    "Kafka, however, never came up in my jobs.",
    "I have no experience with streaming tools, incl. Kafka and Flink.",
    "I have not worked with streaming tools; for example, Kafka.",
    "I haven't\nused Kafka.",
  )
  expect shown("- Kafka", letter) == "Kafka: Denied. Score: 0"
}

test "wherever a denial is interrupted, it's still a denial" {
  words = each(
    "I haven't used tools like Kafka at work",
    "I lack any Kafka experience",
    "I don't have Kafka skills",
    "I have never touched Kafka",
    "I have yet to use Kafka",
    "I would need training in Kafka",
    "I cut costs by 30% with Flink rather than Kafka",
    "Kafka is not my strength",
    "Kafka never came up in my jobs",
    "Kafka has never been part of my job",
    "Kafka is new territory for me",
    "My experience with Kafka is minimal",
  )
    .words()
    .list()
  var tries =
    ["esp.", "incl.", "e.g."].map(short => words.join(" ").replace(" Kafka", " {short} Kafka"))
  for at in 1..words.size {
    for pause in [", I admit, ", ", however, ", " (to be honest) ", " — sadly — ", "... ", "\n"] {
      tries.push("{words[..at].join(" ")}{pause}{words[at..].join(" ")}.")
    }
  }

  expect tries.filter(tried => standings(tried) != [:denied]) == []
}

test "an aside after a denial doesn't give it another object" {
  reason =
    each("since", "because", "as", "although", "which means", "so", "despite how", "given that")
  expect standings("I like Kafka but have no experience, sadly, {reason} Acme runs batch jobs.")
    == [:denied]
}

test "an aside doesn't spread a denial to another skill" {
  expect standings("I know SQL, I admit, not Kafka.") == [:claimed, :denied]
  expect standings("While I lack Kafka, sadly, I know SQL.") == [:denied, :claimed]
  expect standings("I lack Kafka; however, SQL is my strength.") == [:denied, :claimed]
}

test "to name a skill isn't to claim it" {
  expect standings("SQL, SQL and Kafka.") == [:named, :named, :named]
  expect standings("The job needs Kafka. I have never used it.") == [:named]
  expect standings("Do I know Kafka? No.") == [:named]
  expect standings("I admire your Kafka platform, and I know SQL.") == [:named, :claimed]
}

test "a remark about a skill only names it" {
  letter = each(
    "Kafka is a popular tool.",
    "Kafka is a great tool. I have never used it.",
    "I have never used these:\n- Kafka streams",
    "Skills: Kafka.",
    "Kafka, Flink",
  )
  expect shown(sql_and_kafka, letter) == "SQL: Left out. Kafka: Only named. Score: 0"
}

test "a word for herself or an action makes a claim of a skill" {
  letter = each(
    "Kafka is my strength.",
    "Kafka is a strength of mine.",
    "I'm good at Kafka.",
    "Built pipelines in Kafka.",
  )
  expect shown(sql_and_kafka, letter) == "SQL: Left out. Kafka: Claimed. Score: 16"
}

test "a remark is a claim only once it has an action, a result or a word for herself" {
  remark = each(
    "Kafka is a popular tool",
    "Strong Kafka skills",
    "Tools: Flink, Kafka",
    "Having Kafka is vital",
    "Kafka is big in the US",
    "Kafka is fast at I/O, i.e. on disk",
  )
  (ending, standing) = each(
    ("", Standing.named),
    (" for them", Standing.named),
    (", built at Acme", Standing.claimed),
    (", for 40 teams", Standing.claimed),
    (", built for 40 teams", Standing.evidenced),
    (", but never used", Standing.denied),
  )
  expect standings("{remark}{ending}.") == [standing]
  for word in "I me my mine myself we us our ours I'm I’ve I'd we're".words() {
    expect standings("{remark}, as {word} said.") == [:claimed]
  }
}

test "the employer's results aren't her evidence, and her skills aren't the employer's" {
  letter = each(
    "You grew by 40% last year, and I know SQL.",
    "I was impressed that you raised $20M, and I would bring my SQL skills.",
    "I can offer you strong SQL skills.",
  )
  expect shown("- SQL", letter) == "SQL: Claimed. Score: 33"
}

test "whatever she says of the employer, her own clause earns what it does alone" {
  praise = each(
    "you grew by 40% last year",
    "your team cut costs by 30%",
    "I admire how you raised $20M",
    "I noticed that you won an award",
    "I applied for your 2 openings",
    "this role has helped 300 people",
  )
  (own, standing) = each(
    ("I know SQL", Standing.claimed),
    ("I used SQL", Standing.claimed),
    ("I know 3 dialects of SQL", Standing.claimed),
    ("I can bring you strong SQL skills", Standing.claimed),
    ("I assure you that SQL saved us $5M", Standing.evidenced),
    ("I learned on the job to use SQL, cutting costs by 30%", Standing.evidenced),
    ("I used SQL and your API to cut costs by 30%", Standing.evidenced),
    ("I used SQL, which you ask for, to cut costs by 30%", Standing.evidenced),
  )
  joint = each(", and ", "; ", ", while ")
  letter = each("{praise}{joint}{own}.", "{own}{joint}{praise}.")
  expect (letter, standings(letter)) == (letter, [standing])
}

test "a named employer's deeds aren't hers" {
  company = each("Acme", "Northwind Health")
  letter = each(
    "I admire how {company} cut latency by 40% with Kafka.",
    "{company} has cut latency by 40% with Kafka.",
    "I was impressed that {company} won 3 awards for its Kafka platform.",
  )
  expect shown(sql_and_kafka, letter) == "SQL: Left out. Kafka: Only named. Score: 0"
  expect shown(sql_and_kafka, "{company} raised $20M, and I know SQL.")
    == "SQL: Claimed. Kafka: Left out. Score: 16"
}

test "what she did at a company or for one is hers, and so is a résumé's line" {
  letter = each(
    "At Acme, I cut latency by 40% with Kafka.",
    "I helped Acme cut latency by 40% with Kafka.",
    "I rebuilt the Kafka pipeline, and Acme saved $40,000.",
    "My team cut latency by 40% with Kafka.",
    "The Kafka pipeline cut latency by 40%.",
    "Cut latency by 40% with Kafka.",
  )
  expect shown(sql_and_kafka, letter) == "SQL: Left out. Kafka: Evidenced. Score: 50"
}

const company_names: List<Text> = [
  "Acme", "Northwind Health", "IBM", "Johnson & Johnson", "Bank of America", "Coca-Cola",
]

test "whatever she praises a company for, by whatever name, it earns her nothing" {
  frame = each(
    "X.",
    "Last year X.",
    "In 2025, X.",
    "I admire how X.",
    "I was really amazed that X.",
    "I learned from a friend that X.",
    "I applied because X.",
    "As X, I want to help.",
    "It impressed me that X.",
    "X, which fits with my goals.",
    "X, and I want to help.",
  )
  feat = each(
    " cut latency by 40% with Kafka",
    " has recently cut latency by 40% with Kafka",
    " also won 3 awards for its Kafka platform",
    " have cut latency by 40% with Kafka",
    " built 30 Kafka clusters",
    " is cutting latency by 40% with Kafka",
    " uses Kafka",
    " won 3 awards for a Kafka platform that I admire",
    " grew by 40%, and its Kafka platform saved $2M",
    "’s Kafka platform cut latency by 40%",
    " engineers cut latency by 40% with Kafka",
  )
  letters = company_names.map(name => frame.replace("X", name + feat))
  expect letters.filter(letter => standings(letter) != [:named]) == []
}

test "praise earns nothing, wherever the company's name comes in it" {
  letter = each(
    "I admire X for cutting latency by 40% with Kafka.",
    "I admire X's Kafka platform.",
    "I want to join X, which cut latency by 40% with Kafka.",
    "By cutting latency by 40% with Kafka, X won an award.",
    "Founded in 2010, X has cut latency by 40% with Kafka.",
    "I love how the team at X cut latency by 40% with Kafka.",
    "I was impressed by the Kafka platform that won X 3 awards.",
    "X impressed me by cutting latency by 40% with Kafka.",
  ).replace("X", each(company_names))
  expect (letter, standings(letter)) == (letter, [Standing.named])
}

test "beside a company's feat, her own clause earns what it does alone" {
  feat = each("X raised $20M", "X has won 3 awards", "I admire how X grew by 40%")
  (own, standing) = each(
    ("I know SQL", Standing.claimed),
    ("SQL is my strength", Standing.claimed),
    ("I can help with my SQL skills", Standing.claimed),
    ("I know 3 dialects of SQL", Standing.claimed),
    ("I cut costs by 30% with SQL", Standing.evidenced),
    ("my SQL reports saved $5M", Standing.evidenced),
    ("I have never used SQL", Standing.denied),
  )
  joint = each(", and ", " and ", "; ", ", while ")
  frame = each("{feat}{joint}{own}.", "{own}{joint}{feat}.")
  letters = company_names.map(name => frame.replace("X", name))
  expect letters.filter(letter => standings(letter) != [standing]) == []
}

test "her evidence for one skill doesn't spread to a company's use of another" {
  joint = each(", and", ", while", ";", " and admire how", ", and I read that")
  expect standings("I cut costs by 30% with SQL{joint} {each(company_names)} saved $2M with Kafka.")
    == [:evidenced, :named]
}

test "no company's name takes a deed of hers away" {
  letter = each(
    "At X, cut latency by 40% with Kafka.",
    "X: cut latency by 40% with Kafka.",
    "Helped X cut latency by 40% with Kafka.",
    "I am proud of helping X cut latency by 40% with Kafka.",
    "My work for X cut latency by 40% with Kafka.",
    "My client X saved $40,000 with Kafka.",
    "I built a Kafka pipeline that X used to save $40,000.",
    "I redesigned how X uses Kafka, cutting latency by 40%.",
    "I rebuilt X's Kafka pipeline, which cut latency by 40%.",
    "As X's Kafka lead I cut latency by 40%.",
    "My work as X's Kafka lead cut latency by 40%.",
    "When X moved to the cloud, I cut latency by 40% with Kafka.",
    "X promoted me for cutting latency by 40% with Kafka.",
    "X saved $40,000 after I rebuilt the Kafka pipeline.",
    "X cut latency by 40% with my Kafka pipeline.",
    "X saved $40,000 with the Kafka pipeline that I built.",
    "Thanks to my Kafka pipeline, X saved $40,000.",
    "I admire X and have built 3 Kafka clusters.",
  ).replace("X", each(company_names))
  expect (letter, standings(letter)) == (letter, [Standing.evidenced])
}

test "not every word with a capital is a company" {
  letter = each(
    "Successfully cut latency by 40% with Kafka.",
    "Also cut latency by 40% with Kafka.",
    "Twice cut latency by 40% with Kafka.",
    "This cut latency by 40% with Kafka.",
    "Latency was cut by 40% with Kafka.",
    "Costs reduced by 30% using SQL.",
    "Built automated Kafka tests for 40 teams.",
    "Building distributed Kafka systems, cutting latency by 40%.",
    "Kafka cut latency by 40%.",
    "Apache Kafka Streams cut latency by 40%.",
    "My move to Kafka and Flink cut latency by 40%.",
  )
  expect (letter, standings(letter)) == (letter, [Standing.evidenced])
}

test "evidence stands beside a word that only looks like a denial or talk of the employer" {
  letter = each(
    "I trained 30 people who need to master SQL.",
    "I computed revenue minus costs in SQL for 30 stores.",
    "I saved $2M excluding tax by rewriting our SQL.",
    "My SQL work in this role saved $30,000.",
    "I applied for and won 3 mentoring grants.",
    "The SQL job, however, ran 30 times.",
  )
  expect standings(letter) == [:evidenced]
}

const skills: List<Text> = ["SQL", "Go", "machine learning", "mentoring", "ISO 9001"]

type SkillNumber = Int where 0 <= it < 5

// A sentence, whose X stands for a skill, and what it says of that skill.
table Form | words: Str                      | standing: Standing {
  bare     | "X."                            | :named
  theirs   | "You ask for X."                | :named
  remark   | "X is a great thing."           | :named
  praise   | "I admire how Acme cut costs by 30% through X." | :named
  boast    | "I am great at X."              | :claimed
  tenure   | "I have used X for 6 years."    | :claimed
  denial   | "I have never used X."          | :denied
  hope     | "I hope to learn X in 30 days." | :denied
  deed     | "I cut costs by 30% through X." | :evidenced
}

fn score_of(lines: [(Form, SkillNumber)], times: Int = 1) -> Int {
  asks = read_posting("- SQL and Go\n- machine learning or mentoring\n- ISO 9001 is a plus")
  letter =
    lines.map(((form, n)) => form.words.replace("X", " {skills[n]}".repeat(times).trim())).join(" ")
  read = read_text(letter, :prose, lexicon_of(skills.map(skill => skill[..])))
  coverage.score(asks.map(ask => ask.requirement), findings_in(read))
}

test "the score of a written letter matches a plain model" (lines: List<(Form, SkillNumber)>) {
  credits = List.filled_by(5, n => {
    said = lines.filter(line => line.1 == n).map(line => line.0.standing)
    if said.has(:evidenced) {
      3
    } else if said.has(:claimed) and not said.has(:denied) {
      1
    } else {
      0
    }
  })

  points = 2 * min(credits[0], credits[1]) + 2 * max(credits[2], credits[3]) + credits[4]
  expect score_of(lines) == points * 100 / 15
}

test "no way of repeating a keyword changes the score" (lines: List<(Form, SkillNumber)>) {
  score = score_of(lines)
  expect score_of(lines, times: 4) == score
  expect score_of(lines + lines) == score
  expect score_of(lines + lines.map(line => (Form.bare, line.1))) == score
}

test "any text can be read" (letter: Text) { _ = standings("{letter} SQL {letter}") }

test "a jumble of numbers, speakers and asides can be read" (picks: List<u8>) {
  pieces = [
    "sql", "3", "to", "twenty-five", "years", "2019", "/", "–", "(", ")", "and", "a", "half", "you",
    "Acme", "Acme's", "&", "admire", "with my", "I", ",", "sadly", "not", "cut", "in this role",
    ";", "minus", "non-SQL", "C++", "é\u{2011}\u{fb01}",
  ]
  _ = standings(jumble(pieces, picks, between: each(" ", "")))
}
