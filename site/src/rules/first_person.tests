expect reworded("Tuned 9 SQL jobs") == "I tuned 9 SQL jobs"
expect reworded("Co-Led 3 SQL migrations") == "I co-led 3 SQL migrations"
expect reworded("Successfully moved to Kafka") == "I successfully moved to Kafka"
expect reworded("Built\u{a0}Kafka pipelines") == "I built\u{a0}Kafka pipelines"
expect reworded("Awarded 3 prizes") == "Awarded 3 prizes"
expect reworded("") == ""

test "each of a line's sentences is treated alone, and what's between them stays" {
  cases = [
    ("Built 3 apps in SQL.", "I built 3 apps in SQL."),
    ("Currently run 9 cafés!", "I currently run 9 cafés!"),
    ("Awarded 3 prizes.", "Awarded 3 prizes."),
    ("My team moved to Kafka.", "My team moved to Kafka."),
  ]
  (first, second) = (cases[each(0..4)], cases[each(0..4)])
  gap = each(" ", "\n  ", "\u{a0}")
  expect reworded("{first.0}{gap}{second.0}") == "{first.1}{gap}{second.1}"
}

test "no I goes after an abbreviation" {
  expect reworded("Led 3 govt. funded projects") == "I led 3 govt. funded projects"
  expect reworded("Led 3 U.S. Armed Forces units") == "I led 3 U.S. Armed Forces units"
}

test "a sentence that starts with a number isn't taken for part of the one before" {
  expect reworded("Built 3 apps. 40 staff were trained and certified.")
    == "I built 3 apps. 40 staff were trained and certified."
}

test "a line needn't be read over if each sentence is made hers, or starts with I, My or We" {
  line = each("Tuned 9 jobs", "I cut 30%", "I’ve cut 30%", "My team cut 40%", "We’re 3 strong")
  expect not needs_reading_over("{line}{each("", ". Led 3.", " at Acme Inc. We grew.")}")
}

test "any other sentence has to be read over, wherever it stands" {
  other = each("Awarded 3 prizes", "Our team won", "MySQL cut 40%", "I/O fell 40%", "dbt cut 40%")
  expect needs_reading_over(each("X", "Led 3. X", "X. Led 3.", "I led 3. X.").replace("X", other))
}

test "so has a sentence that an abbreviation hides" {
  line = "Built 3 apps at Acme Inc. Moved 40 services."
  expect reworded(line) == "I built 3 apps at Acme Inc. Moved 40 services."
  expect needs_reading_over(line) and not needs_reading_over("Built 3 apps for the U.S. Army")
}
