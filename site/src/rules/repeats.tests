import ./coverage { Standing, standing_of }
import ./helpers { lexicon_of, shown, sql_and_kafka }
import ./reading

const labels: List<Text> = [
  "SQL", "Kafka", "Python", "ISO 9001", "machine learning", "mentoring", "dashboards",
  "project management", "teaching", "design",
]

const skills = lexicon_of(labels.map(label => label[..]))
const ids = labels.map(label => lexicon.term_id(label))

fn standings(letter: Str) -> List<Standing> {
  said = reading.findings_in(reading.read_text(letter, :prose, skills))
  ids.map(id => standing_of(id, said))
}

test "a repeat doesn't supply a result or an action" {
  (skill, letter, repeated) = each(
    ("Python", "I used Python 3.", "I used Python python 3."),
    ("ISO 9001", "I used ISO 9001.", "I used ISO 9001 9001."),
    (
      "mentoring",
      "I have mentoring skills in 3 areas.",
      "I have mentoring skills in 3 areas, mentored.",
    ),
  )
  expect shown("- {skill}", each(letter, repeated)) == "{skill}: Claimed. Score: 33"
}

test "a repeat doesn't undo a denial" {
  expect shown(sql_and_kafka, "I cut costs by 30% with SQL as opposed SQL to Kafka.")
    == "SQL: Evidenced. Kafka: Denied. Score: 50"
  expect shown(sql_and_kafka, "I would need Kafka training in Kafka.")
    == "SQL: Left out. Kafka: Denied. Score: 0"
  expect shown(
    "- SQL\n- data modeling",
    "I like data modeling. I lack data SQL SQL SQL modeling for it.",
  ) == "SQL: Denied. data modeling: Denied. Score: 0"
}

// Each of these falls short of evidence for some skill, and each for a different reason.
const weak_sentences = """
  I used Python 3
  I used Python 3 and SQL
  I used ISO 9001
  I have used SQL for 6 years
  I have used SQL for 6 long years
  I have used dashboards since 2019
  I used SQL until June 5
  I have mentoring skills in 3 areas
  I know teaching, mentoring and 3 dialects of SQL
  I can cut costs by 30% with SQL
  I hope to cut costs by 30% with machine learning
  I used SQL, but I never saved 30%
  I cut costs by 30% with SQL as opposed to Kafka
  I cut costs by 30% with SQL rather than machine learning
  I cut costs by 30% with SQL, not Kafka
  I used Python instead of SQL for 3 dashboards
  I know everything but Kafka
  I would need training in Kafka
  I have yet to use Kafka or SQL
  I am eager to learn machine learning
  I am currently learning Kafka
  I am far from an expert in project management
  I am keen to gain ISO 9001 skills
  I am eager to build experience with Kafka
  I am less familiar with Kafka than with SQL
  I am a complete beginner at mentoring
  I have only read about Kafka
  I wish I knew Kafka
  I am quite new to Kafka
  Kafka and SQL are new to me
  Kafka is not my strength
  Kafka is new territory for me
  Kafka is missing from my background
  Kafka never came up in my jobs
  Mentoring never came up in my 3 jobs
  My experience with Kafka is minimal
  I know SQL, and Kafka is a gap for me
  I admire Kafka and SQL, but I have never used them
  When it comes to Kafka, I have no enterprise experience
  You ask for Kafka
  I admire your Kafka platform
  I admire how Acme cut latency by 40% with Kafka
  Northwind Health has cut latency by 40% with Kafka
  Acme raised $20M, and I know SQL
  I am interested in Kafka and SQL
  I am applying for the SQL job
  I want to learn SQL and also machine learning
  The role needs 3 dashboards and mentoring
  SQL, Kafka and ISO 9001
  """

// What could be added as a repeat of each skill: its name, a word of that, another form or a
// synonym.
fn echoes_of(label: Str) -> List<Text> {
  match label {
    "ISO 9001" => [label, "9001", "iso"]
    "machine learning" => [label, "learning", "learned", "machine", "ML"]
    "mentoring" => [label, "mentored", "coached"]
    "project management" => [label, "managed", "projects"]
    "teaching" => [label, "taught"]
    else => [label, label.lower_ascii()]
  }
}

fn echoes_in(sentence: Str) -> List<Text> {
  labels
    .filter(label => sentence.lower_ascii().contains(label.lower_ascii()))
    .flat_map(label => echoes_of(label))
}

// Whether a skill earns more than it did, or is no longer denied.
fn is_improved(before: [Standing], after: [Standing]) -> Bool {
  for n, was in before {
    if after[n].level.credit > was.level.credit
        or (was == :denied and after[n] is not (:denied | :overused)) {
      return true
    }
  }

  false
}

fn with_echo(sentence: Str, at: Int, echo: Str) -> Text {
  var words = sentence.words().list().map(word => "{word}")
  words.insert(at % (words.size + 1), echo)
  words.join(" ")
}

// Each of these has gained a verb with an object, which reads as a deed whatever the verb is.
const new_deeds: List<Text> = [
  "I know teaching, mentoring and mentored 3 dialects of SQL",
  "I know teaching, mentoring and coached 3 dialects of SQL",
  "I know teaching, mentoring and taught 3 dialects of SQL",
  "I know teaching, taught mentoring and 3 dialects of SQL",
  "I learned hope to cut costs by 30% with machine learning",
  "mentored The role needs 3 dashboards and mentoring",
  "coached The role needs 3 dashboards and mentoring",
]

test "wherever a repeat goes in a sentence, no skill gains by it" {
  sentence = weak_sentences.lines()[each(0..weak_sentences.lines().size)]
  before = standings(sentence)
  expect before.any(standing => standing is :named | :claimed | :denied)
  for echo in echoes_in(sentence) {
    for at in 0..=sentence.words().list().size {
      once = with_echo(sentence, at, echo)
      after = standings(once)
      expect (once, is_improved(before, after)) == (once, new_deeds.has(once))
      thrice = with_echo(sentence, at, "{echo} {echo} {echo}")
      expect not is_improved(if new_deeds.has(once) { after } else { before }, standings(thrice))
    }
  }
}

test "no skill gains by a repeat that's set off by commas or brackets" {
  sentence = weak_sentences.lines()[each(0..weak_sentences.lines().size)]
  before = standings(sentence)
  var tries = List<Text>()
  for echo in echoes_in(sentence) {
    for at in 0..=sentence.words().list().size {
      // Any mark inside a skill's name makes it two words that name nothing.
      if standings(with_echo(sentence, at, ",")).count(it => it == :absent)
          > before.count(it => it == :absent) {
        continue
      }

      for aside in [", {echo},", "({echo})"] { tries.push(with_echo(sentence, at, aside)) }
    }
  }

  expect tries.filter(tried => is_improved(before, standings(tried))) == []
}

test "no skill gains by any number of repeats, scattered through a sentence" (
  pick: u8,
  repeats: List<(u8, u8)>,
) {
  sentence = weak_sentences.lines()[Int(pick) % weak_sentences.lines().size]
  names = labels.filter(label => sentence.lower_ascii().contains(label.lower_ascii()))
  var stuffed: Text = sentence
  for (name, at) in repeats {
    stuffed = with_echo(stuffed, at, names[Int(name) % names.size])
  }

  expect (stuffed, is_improved(standings(sentence), standings(stuffed))) == (stuffed, false)
}

fn verdicts(sentence: Str) -> Text {
  var said = List<Text>()
  for n, standing in standings(sentence) {
    if standing != :absent { said.push("{labels[n]} {standing.name}") }
  }

  said.join(", ")
}

test "one repeat doesn't make another look needed, or hide the name that's denied" {
  expect verdicts("Kafka is Kafka new Kafka territory for me.") == "Kafka denied"
  expect verdicts("I know ML and SQL rather SQL than machine SQL SQL SQL learning.")
    == "SQL denied, machine learning denied"
}

// A skill is often named twice for a good reason, which mustn't cost her anything.
test verdicts {
  "As a teacher, I taught 90 students."                           => "teaching evidenced"
  "I designed our design system for 40 teams."                    => "design evidenced"
  "I love mentoring, and coached 4 analysts."                     => "mentoring evidenced"
  "I mentored 4 analysts, and mentoring is my passion."           => "mentoring evidenced"
  "Mentored and coached 6 analysts."                              => "mentoring evidenced"
  "I ran 12 projects this year as project manager."               => "project management evidenced"
  "I finished all projects but one by project management."        => "project management claimed"
  "I brought new dashboards to 40 people, who love dashboards."   => "dashboards evidenced"
  "I wrote 40 SQL queries, and SQL is my passion."                => "SQL evidenced"
  "I work in machine learning and SQL, and built 3 ML models."    => "SQL evidenced, machine learning evidenced"
  "You ask for SQL, and I know SQL."                              => "SQL claimed"
  "You ask for SQL, and I cut costs by 30% with SQL."             => "SQL evidenced"
  "Acme uses SQL, and I cut costs by 30% with SQL."               => "SQL evidenced"
  "Acme cut costs by 30% with SQL, and I know SQL."               => "SQL claimed"
  "I cut costs by 30% with SQL like your SQL team."               => "SQL evidenced"
  "I would bring my SQL skills to your SQL team."                 => "SQL claimed"
  "I have SQL experience that suits your SQL team."               => "SQL claimed"
  "I used SQL and Kafka, but I am no Kafka expert."               => "SQL claimed, Kafka denied"
  "I like to design, learn and adapt, and I designed 30 screens." => "design evidenced"
  "Since I know SQL, I admire your SQL platform."                 => "SQL claimed"
  "Of SQL and Kafka, I know SQL, not Kafka."                      => "SQL claimed, Kafka denied"
  "I haven't used Kafka, but I know SQL and hope to learn Kafka." => "SQL claimed, Kafka denied"
}

test "a sentence with too many repeats to read earns nothing, and can't hide a denial" {
  expect verdicts("I cut costs by 30% with{" SQL".repeat(64)}.") == "SQL evidenced"
  expect verdicts("I cut costs by 30% with{" SQL".repeat(65)}.") == "SQL overused"
  expect verdicts("I know Kafka. I am new{" Kafka".repeat(200)} to Kafka.") == "Kafka overused"
  expect verdicts("I know ML. I lack machine{" SQL".repeat(200)} learning.")
    == "SQL denied, machine learning overused"
  expect verdicts("I ran 3 Kafka jobs. I know{" Kafka".repeat(200)}.") == "Kafka evidenced"
}

test "a bare list of keywords costs nothing, however long it is" {
  expect verdicts("I know SQL.{" SQL, Kafka,".repeat(200)}") == "SQL claimed, Kafka named"
}
