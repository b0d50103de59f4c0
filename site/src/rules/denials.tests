import ../text/text_helpers { jumble }
import ./helpers { lexicon_of, shown, sql_and_kafka }

// The skills that a sentence names, with a minus sign before each that it denies.
fn verdicts(sentence: Str) -> Text {
  words = tokens.tokenize(sentence)
  hits = lexicon_of(["Kafka", "SQL", "zero trust"]).hits(words)
  denied = denied_words(words, hits)
  hits.map(hit => if denied[hit.first] { "-{hit.skill_id}" } else { "{hit.skill_id}" }).join(" ")
}

test "there are many ways to deny a skill" {
  sentence = each(
    "I don’t know Kafka.",
    "I DO NOT KNOW KAFKA",
    "i dont know kafka",
    "I have no experience with Kafka.",
    "I have never, in 3 jobs, used Kafka.",
    "I lack Kafka experience.",
    "I am unfamiliar with Kafka.",
    "I have yet to use Kafka.",
    "I have limited experience with Kafka.",
    "I can't say that I know Kafka.",
    "I haven't, however, used Kafka.",
    "I haven't, I admit, used Kafka.",
    "I haven't used one of your tools — Kafka.",
    "I cut costs by 30% without Kafka.",
    "I know everything but Kafka.",
    "I am eager to learn Kafka.",
    "I'm currently learning Kafka.",
    "I wish I knew Kafka.",
    "I'd be lying if I said I knew Kafka.",
    "I am far from an expert in Kafka.",
    "I have only read about Kafka.",
    "I have little Kafka experience.",
    "I am keen to gain Kafka skills.",
    "I like Kafka, and I am keen to try it.",
    "If I knew Kafka, I would use it.",
    "I haven`t used Kafka.",
    "I haven't used Flink; Kafka either.",
    "I did it without help from Kafka.",
    "Kafka does not appear on my CV.",
    "Kafka never came up in my jobs.",
    "Kafka is not my strength.",
    "Kafka isn't something I've used.",
    "Kafka is new to me.",
    "Kafka is a tool that I never needed at Acme.",
    "Kafka I have never used.",
    "Kafka: no experience.",
    "My Kafka experience is limited.",
    "You ask for Kafka, which I haven't used.",
    "You ask for Kafka, which I never needed at Acme.",
    "I have read about Kafka, but I have never used it.",
    "I admire Kafka, though I'm no expert.",
    "Many people know Kafka; I don't.",
    "Although I've never tried it, Kafka interests me.",
    "Regarding Kafka, I have no enterprise experience.",
    "I noticed that you use Kafka, but I have no formal training.",
    "I explored Kafka, but I have no experience and would need training.",
    "I admire Kafka, and it is new territory for me.",
    "What's missing from my résumé is Kafka.",
  )
  expect verdicts(sentence) == "-kafka"
}

test "not every negative word is a denial" {
  sentence = each(
    "I not only ran Kafka but tuned it.",
    "I am no stranger to Kafka.",
    "Without any help I built a Kafka cluster.",
    "I never missed a deadline and used Kafka daily.",
    "I built a Kafka feed so that analysts no longer wait for it.",
    "I wrote a tool to explore Kafka logs.",
    "I moved us to Kafka with no downtime.",
    "Moved 40 services to Kafka without an outage.",
    "I built Kafka consumers that were never late.",
    "I built a no-code tool on Kafka.",
    "Although I don't have a PhD, I ran Kafka for years.",
    "I can't wait to bring you my Kafka skills.",
    "I ran Kafka, and I am eager to grow my leadership skills.",
    "I am eager to build a great customer experience with Kafka.",
    "I built Kafka tools for staff with no technical background.",
    "Regarding Kafka, I have deep experience and never lose a message.",
    "My knowledge regarding Kafka is deep, but I have no management experience.",
  )
  expect verdicts(sentence) == "kafka"
}

test "a denial covers its whole list, and stops at the next clause" {
  expect verdicts("I haven't used Flink, Kafka, or SQL.") == "-kafka -sql"
  expect verdicts("I know neither Kafka nor SQL.") == "-kafka -sql"
  expect verdicts("I haven't used Kafka, but I know SQL.") == "-kafka sql"
  expect verdicts("While Kafka is new to me, I know SQL.") == "-kafka sql"
  expect verdicts("I know SQL, not Kafka.") == "sql -kafka"
  expect verdicts("My strength is SQL, not Kafka.") == "sql -kafka"
  expect verdicts("I used SQL instead of Kafka.") == "sql -kafka"
  expect verdicts("I used SQL in place of Kafka.") == "sql -kafka"
  expect verdicts("I know SQL, and Kafka is new territory for me.") == "sql -kafka"
}

test "each word of exception denies just what follows it" {
  word = each("except", "excluding", "excl.", "minus", "sans", "w/o", "without", "other than")
  expect verdicts("I built 3 SQL jobs {word} Kafka.") == "sql -kafka"
}

test "a contraction denies with or without its apostrophe" {
  verb =
    each("ai are ca could did does do had has have is must should was were wo would".words().list())
  expect verdicts("I {verb}n{each("'", "")}t claim Kafka.") == "-kafka"
}

expect shown("- problem solving", "I have no problem solving experience.")
  == "problem solving: Denied. Score: 0"

test "no harmless phrase hides the denial of a skill that starts with its last word" {
  phrase = each(denial_words.harmless.filter(listed => listed is ["no", _]))
  words = tokens.tokenize("I have {phrase.join(" ")} handling experience.")
  hits = lexicon_of(["{phrase[1]} handling"]).hits(words)
  expect denied_words(words, hits)[hits[0].first]
}

test "repeating a skill doesn't carry it out of a denial's reach" {
  expect verdicts("I don't know{" Kafka,".repeat(30)}") == " -kafka".repeat(30).trim()
}

expect verdicts("I designed zero trust networks") == "zero trust"

test "evidence for one skill doesn't spread to another that's denied" {
  letter = each(
    "I cut costs by 30% with SQL, but when it comes to Kafka, I have no direct experience.",
    "I cut costs by 30% with SQL, but I am a complete beginner at Kafka.",
    "I cut costs by 30% with SQL as opposed to Kafka.",
  )
  expect shown(sql_and_kafka, letter) == "SQL: Evidenced. Kafka: Denied. Score: 50"
}

test "owning up to a gap earns nothing" {
  letter = each(
    "Regarding Kafka, I do not have commercial experience.",
    "When it comes to Kafka, I have no formal training.",
    "I know Kafka is important to you, but I have no direct experience.",
    "Kafka is new territory for me.",
    "Kafka will be a new tool for me.",
    "I am less familiar with Kafka.",
    "My experience with Kafka is minimal.",
    "Kafka is missing from my background.",
    "I would need training in Kafka.",
    "I am eager to build experience with Kafka.",
  )
  expect shown(sql_and_kafka, letter) == "SQL: Left out. Kafka: Denied. Score: 0"
}

test "a plain admission earns nothing, even beside a result" {
  letter = each(
    "I cut costs by 30% with SQL and have 0 experience with Kafka.",
    "I cut costs by 30% with SQL w/o Kafka.",
    "I cut costs by 30% with SQL, but Kafka and I are strangers.",
  )
  expect shown(sql_and_kafka, letter) == "SQL: Evidenced. Kafka: Denied. Score: 50"
}

test "a denial of something else costs nothing" {
  expect shown(sql_and_kafka, "I know Kafka, but I have no management experience.")
    == "SQL: Left out. Kafka: Claimed. Score: 16"
  expect shown(sql_and_kafka, "I moved 40 services to Kafka with no downtime.")
    == "SQL: Left out. Kafka: Evidenced. Score: 50"
}

// In these, ADJ and ADV mark where an adjective or an adverb can go. A lack has no skill in it.
const lacks = """
  I have no ADJ experience
  I do not have any ADJ background
  I have had no ADJ training
  I lack ADJ knowledge
  I have little ADJ exposure
  I have ADV limited familiarity
  I have not used it ADV
  I have never ADV worked with it
  I am a ADJ beginner
  I am ADV less experienced
  my ADJ experience is ADV minimal
  I would need ADJ training
  I have 0 ADJ experience
  I am a ADJ stranger to it
  """

const admissions = """
  I am a ADJ novice at Kafka
  Kafka is ADV new territory for me
  Kafka is ADV uncharted ground
  Kafka would be a ADV new technology to me
  I am ADV less comfortable with Kafka
  I have less ADJ experience with Kafka
  my ADJ knowledge of Kafka is ADV thin
  my Kafka experience has been ADV limited
  Kafka is ADV absent from my ADJ experience
  Kafka is a ADJ gap for me
  I will ADV need ADJ training on Kafka
  I would ADV need ADJ Kafka training
  I am a ADJ Kafka beginner
  I hope to ADV develop ADJ Kafka skills
  I look forward to gaining ADJ experience with Kafka
  Kafka and I are ADJ strangers
  Kafka is ADV alien to me
  I am ADV uncomfortable with Kafka
  I am ADV unaware of how Kafka works
  I am ADV getting started with Kafka
  I am ADV in the process of learning Kafka
  I have ADV begun learning Kafka
  I have ADV been learning Kafka
  I ADV need to master Kafka
  I ADV doubt that I know Kafka
  """

// Each pair is an adjective and an adverb.
const emphases: List<(Text, Text)> = [
  ("", ""),
  ("direct", "directly"),
  ("formal", "formally"),
  ("complete", "completely"),
  ("commercial", "commercially"),
  ("total", "totally"),
  ("real", "really"),
  ("hands-on", "still"),
  ("first-hand", "somewhat"),
  ("real-world", "rather"),
  ("significant", "fairly"),
  ("meaningful", "admittedly"),
  ("relevant", "quite"),
  ("recent", "entirely"),
  ("direct, hands-on", "still very"),
  ("formal or professional", ", however,"),
  ("complete and utter", "completely and utterly"),
]

fn emphasized(sentence: Str, emphasis: (Text, Text)) -> Text {
  sentence.replace("ADJ", emphasis.0).replace("ADV", emphasis.1)
}

test "however it's emphasized, an admission denies its own skill and no other" {
  gaps = admissions.lines().map(line => "{line}")
    + lacks.lines().map(lack => "when it comes to Kafka, {lack}")
    + lacks.lines().map(lack => "I know that Kafka matters to you, but {lack}")
  frame = each("I cut costs by 30% with SQL, but GAP.", "GAP, but I cut costs by 30% with SQL.")
  sentences =
    gaps.flat_map(gap => emphases.map(emphasis => emphasized(frame.replace("GAP", gap), emphasis)))
  misread = sentences.filter(sentence => verdicts(sentence) is not ("sql -kafka" | "-kafka sql"))
  expect (misread.size, misread.first()) == (0, none)
}

test "however it's emphasized, the lack of something else leaves her skill alone" {
  sentence = each(
    "I know Kafka, but I have no ADJ management experience.",
    "I know Kafka, but I have no ADJ training experience.",
    "I know Kafka, but I have no ADJ reports.",
    "I know Kafka, but I would need ADJ training in sales.",
    "I know Kafka, but I am a ADJ beginner at French.",
    "I know Kafka, but my ADJ experience of retail is ADV minimal.",
    "I know Kafka, but banking is ADV new territory for me.",
    "I am ADV less familiar with Flink than with Kafka.",
    "I built 3 Kafka clusters with no ADJ training.",
    "Although I have no ADJ training, I built 3 Kafka clusters.",
    "I moved 40 services to Kafka with no ADJ downtime.",
    "I have experience with Kafka clusters whose downtime is ADV minimal.",
    "I closed a ADJ gap in our Kafka alerts.",
    "I taught a ADJ beginner to run Kafka.",
    "I am mentoring less experienced engineers in Kafka.",
    "I support 40 people who need ADJ training in Kafka.",
    "I support 40 people who need ADJ Kafka training.",
    "I taught a ADJ Kafka beginner.",
    "Kafka opened ADV new doors for me.",
    "I found the orders missing from my Kafka topics.",
    "I am eager to build on my ADJ Kafka experience.",
    "I am eager to build Kafka pipelines.",
    "I believe in ADJ learning and in Kafka.",
  )
  for emphasis in emphases[1..] { expect verdicts(emphasized(sentence, emphasis)) == "kafka" }
}

test "owning up to one gap keeps what she said of another skill" {
  word = each("Although", "While", "Though", "Even though")
  expect shown(sql_and_kafka, "{word} I cut costs by 30% with SQL, Kafka is new to me.")
    == "SQL: Evidenced. Kafka: Denied. Score: 50"
  expect shown(
    sql_and_kafka,
    "{word} I have deep experience with SQL, Kafka is not something I have used.",
  ) == "SQL: Claimed. Kafka: Denied. Score: 16"
}

test "a denial after although still covers all that it's about" {
  letter =
    each("Although I have read about Kafka, I have never used it.", "No experience with Kafka.")
  expect shown(sql_and_kafka, letter) == "SQL: Left out. Kafka: Denied. Score: 0"
  expect shown(sql_and_kafka, "Although SQL, Kafka and Flink are new to me, I learn fast.")
    == "SQL: Denied. Kafka: Denied. Score: 0"
}

const althoughs: List<Text> = ["although", "while", "though", "even though", "whereas"]

test "however a strength and a gap are contrasted, only the gap is denied" {
  strength = each(
    "I cut costs by 30% with SQL",
    "I used SQL, cutting costs by 30%",
    "I have deep experience with SQL",
    "SQL is my strength",
    "my SQL reports saved $40,000",
    "the SQL reports saved $40,000",
  )
  gap = each(
    "Kafka is new to me",
    "kafka is not something I have used",
    "Kafka is new territory for me",
    "Kafka never came up in my jobs",
    "Apache Kafka would be a new tool for me",
    "the Kafka ecosystem is a gap for me",
    "working with Kafka is new to me",
    "Kafka and Flink are new to me",
    "Kafka, Flink, and Spark are new to me",
    "I have never used Kafka",
  )
  frame = each(
    "WORD {strength}, {gap}.",
    "WORD {gap}, {strength}.",
    "{strength}, WORD {gap}.",
    "{strength} WORD {gap}.",
    "WORD {strength}, {gap}, but I learn fast.",
    "I love data, and WORD {strength}, {gap}.",
  )
  sentences = althoughs.map(word => frame.replace("WORD", word))
  expect sentences.filter(sentence => verdicts(sentence) is not ("sql -kafka" | "-kafka sql")) == []
}

test "a concession ends at the right comma" {
  sentence = each(
    "I know R, SQL and Go, Kafka is new to me.",
    "I know SQL, Kafka, which you use, is new to me.",
    "I know SQL, Kafka is new to me, sadly.",
    "I know SQL, when it comes to Kafka, I have no direct experience.",
  )
  expect verdicts("{each(althoughs)} {sentence}") == "sql -kafka"
}

test "no concession cuts a skill off from its denial" {
  frame = each(
    "WORD LIST are new to me, I learn fast.",
    "WORD LIST are new to me, learning is my strength.",
    "WORD I admit that LIST are new to me, I learn fast.",
    "WORD I admit that LIST are new to me, learning is my strength.",
    "I learn fast, WORD I admit that LIST are new to me.",
    "WORD I have never used LIST, I learn fast.",
    "I learn fast, WORD I have never used LIST.",
    "WORD I admire LIST, I have never used them.",
    "WORD I admire LIST, they are new to me.",
    "WORD I admire LIST, all of them are new to me.",
    "WORD I admire LIST, they and Spark are new to me.",
    "WORD I admire LIST, streaming is not my strength.",
    "WORD I admire LIST, which I have never used, Spark is my strength.",
    "WORD I have no streaming experience, LIST are my passion.",
    "WORD I admire LIST, in terms of projects, streaming is not my strength.",
    "I saw LIST WORD using Spark without ever learning them.",
    "WORD SQL is new to me, Kafka is too.",
  )
  list = each("SQL and Kafka", "SQL, Kafka and Flink", "SQL, Kafka, and Flink", "SQL, Flink, Kafka")
  sentences = althoughs.map(word => frame.replace("WORD", word).replace("LIST", list))
  expect sentences.filter(sentence => verdicts(sentence) != "-sql -kafka") == []
}

test "a jumble of denials can be read" (picks: List<u8>) {
  pieces = [
    "Kafka", ",", "I", "my", "a", "wish", "however", "and", "but", "is", "less familiar", "than",
    "eager to build", "experience", "gap", "no", "regarding", "minimal", "training", "either",
    "although", "SQL", "saved 30%",
  ]
  _ = verdicts(jumble(pieces, picks, between: " "))
}
