import ./helpers { lexicon_of }

const skills = lexicon_of(["SQL", "Kafka", "Python"])

fn inserted(line: Str) -> Text { reworded(line, skills) }
fn has_caution(line: Str) -> Bool { needs_reading_over(inserted(line)) }

expect inserted("Tuned 9 SQL jobs") == "I tuned 9 SQL jobs"
expect inserted("Co-Led 3 SQL migrations") == "I co-led 3 SQL migrations"
expect inserted("Successfully moved to Kafka") == "I successfully moved to Kafka"
expect inserted("Built\u{a0}Kafka pipelines") == "I built\u{a0}Kafka pipelines"
expect inserted("Awarded 3 prizes") == "Awarded 3 prizes"
expect inserted("") == ""

test "each of a line's sentences is treated alone, and what's between them stays" {
  cases = [
    ("Built 3 apps in SQL.", "I built 3 apps in SQL."),
    ("Currently run 9 cafés!", "I currently run 9 cafés!"),
    ("Awarded 3 prizes.", "Awarded 3 prizes."),
    ("My team moved to Kafka.", "My team moved to Kafka."),
  ]
  (first, second) = (cases[each(0..4)], cases[each(0..4)])
  gap = each(" ", "\n  ", "\u{a0}")
  expect inserted("{first.0}{gap}{second.0}") == "{first.1}{gap}{second.1}"
}

test "no I goes after an abbreviation" {
  expect inserted("Led 3 govt. funded projects") == "I led 3 govt. funded projects"
  expect inserted("Led 3 fed. funded projects") == "I led 3 fed. funded projects"
  expect inserted("Led 3 U.S. Armed Forces units") == "I led 3 U.S. Armed Forces units"
}

test "a sentence that starts with a number isn't taken for part of the one before" {
  expect inserted("Built 3 apps. 40 staff were trained and certified.")
    == "I built 3 apps. 40 staff were trained and certified."
}

test "a line needn't be read over if each sentence is made hers, or starts with I, My or We" {
  line = each("Tuned 9 jobs", "I cut 30%", "I’ve cut 30%", "My team cut 40%", "We’re 3 strong")
  expect not has_caution("{line}{each("", ". Led 3.", " at Acme Inc. We grew.")}")
}

test "a sentence that isn't in the first person has to be read over, wherever it stands" {
  other = each("Awarded 3 prizes", "Our team won", "MySQL cut 40%", "I/O fell 40%", "dbt cut 40%")
  expect has_caution(each("X", "Led 3. X", "X. Led 3.", "I led 3. X.").replace("X", other))
}

test "a sentence that an abbreviation hides has to be read over" {
  line = "Built 3 apps at Acme Inc. Moved 40 services."
  expect inserted(line) == "I built 3 apps at Acme Inc. Moved 40 services."
  expect has_caution(line) and not has_caution("Built 3 apps for the U.S. Army")
}

test "a sentence that would be misread with an I stays as it's written, with a caution" {
  line = each(
    "Built tools in Python and Tableau used by 300 managers for SQL reports",
    "Founded in 2010, Acme cut costs by 30% with SQL",
    "Work with Kafka never came up",
  )
  expect opens_with_her_deed(line) and inserted(line) == line and has_caution(line)
}

test "an added I may claim a skill that was only named" {
  expect inserted("Built 3 apps. Implement Kafka.") == "I built 3 apps. I implement Kafka."
}

test "any line gains an I just before its deeds, and a caution just for its other sentences" (
  picks: List<u8>,
) {
  cases = [
    ("Tuned 9 SQL jobs", "I tuned 9 SQL jobs"),
    ("Successfully moved to Kafka", "I successfully moved to Kafka"),
    ("Lead 3 café\n  teams", "I lead 3 café\n  teams"),
    ("I cut 30%", "I cut 30%"),
    ("We won", "We won"),
    ("Awarded 3 prizes", "Awarded 3 prizes"),
    ("Mentored by 3 experts", "Mentored by 3 experts"),
    ("40 staff use Python", "40 staff use Python"),
    ("Éclairs sold out", "Éclairs sold out"),
  ]
  chosen = [cases[0]] + picks.first_items(6).map(n => cases[Int(n) % cases.size])
  line = chosen.map(pair => pair.0).join(". ")
  expect inserted(line) == chosen.map(pair => pair.1).join(". ")
  expect has_caution(line) == chosen.any(pair => pair.1.cut(' ').0 is not ("I" | "We"))
}

test "whatever a line holds, only an I and capitals are changed" (text: Text) {
  line = "Built{each("", " ", "-")}{text}"
  plain = [line, inserted(line)].map(version => " {version}".lower_ascii().replace("i ", ""))
  expect plain[0] == plain[1]
  _ = has_caution(line)
}
