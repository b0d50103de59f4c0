import ../text/tokens { tokenize }
import ./coverage { Finding }
import ./helpers { asked, shown, sql_letter }

fn grouped(text: Str) -> Text {
  group(phrases.find_phrases(tokenize(text), text))?.wording() else ""
}

test "commas take their meaning from the word that ends the list" {
  expect grouped("SQL, R, or Go") == "SQL or R or Go"
  expect grouped("SQL, R and Go") == "SQL and R and Go"
  expect grouped("SQL, R, Go") == "SQL and R and Go"
  expect grouped("At least one of SQL, R, Go") == "SQL or R or Go"
  expect grouped("One of SQL, R and Go") == "SQL or R or Go"
  expect grouped("SQL, Java/Kotlin, R and/or Go") == "SQL or Java or Kotlin or R or Go"
  expect grouped("SQL, Java/Kotlin, and Go") == "SQL and (Java or Kotlin) and Go"
}

test "mixed lists are grouped as a recruiter means them" {
  expect grouped("SQL and Python or R") == "SQL and (Python or R)"
  expect grouped("Python or R, and SQL") == "(Python or R) and SQL"
  expect grouped("Python or R, SQL, and Git") == "(Python or R) and SQL and Git"
  expect grouped("Java, Python or R, and Git") == "(Java or Python or R) and Git"
  expect grouped("HTML and CSS, or Figma") == "(HTML and CSS) or Figma"
  expect grouped("Python and Django or Ruby and Rails") == "(Python and Django) or (Ruby and Rails)"
  expect grouped("Building dashboards in Tableau or Looker") == "dashboards and (Tableau or Looker)"
}

test "a posting's own brackets group its list" {
  expect shown("- SQL or (Kafka and Flink)", sql_letter)
    == "SQL or (Kafka and Flink): Evidenced, Left out, Left out. Score: 100"
  expect shown("- (Kafka and Flink) or SQL", sql_letter)
    == "(Kafka and Flink) or SQL: Left out, Left out, Evidenced. Score: 100"
}

test "a need that's written with brackets reads back as itself, however its words are spelled" (
  first: u8,
  second: u8,
  rest: List<u8>,
) {
  set_time_limit(120s)
  (outer, inner) = each((" or ", " and "), (" and ", " or "))
  var groups = List<Text>()
  for n, pick in [first, second] + rest {
    names = List.filled_by(1 + Int(pick) % 3, k => "Tool{n}x{k}")
    groups.push(if names is [only] { only } else { "({names.join(inner)})" })
  }

  wording = groups.join(outer)
  (word_and, word_or) = each((" and ", " or "), (" & ", " and/or "), (" + ", " and / or "))
  expect asked("- {wording.replace(" and ", word_and).replace(" or ", word_or)}") == [wording]
}

test "examples are options, unless they're joined by and" {
  expect grouped("SQL and a warehouse such as Snowflake or BigQuery")
    == "SQL and (warehouse or Snowflake or BigQuery)"
  expect grouped("Cloud providers (AWS, GCP, Azure) and Git")
    == "(Cloud providers or AWS or GCP or Azure) and Git"
  expect grouped("BI such as Tableau and Looker") == "Tableau and Looker"
  expect grouped("SQL and a language such as Python or R") == "SQL and (Python or R)"
}

test "an open end offers nothing to match" {
  expect grouped("Bachelor's degree in Statistics, Economics or a related field")
    == "Bachelor's and (Statistics or Economics)"
  expect grouped("Jira or similar, and Git") == "Jira and Git"
  expect grouped("Relevant experience") == ""
}

test "a list of any length keeps every skill, in order" (
  picks: List<u8>,
  is_or: Bool,
  has_last_comma: Bool,
) {
  names = picks.map(n => "Tool{n}") + ["SQL"]
  word = if is_or { " or " } else { " and " }
  comma = if has_last_comma { "," } else { "" }
  expect grouped("Experience with {names.join(", ")}{comma}{word}Git")
    == "{names.join(word)}{word}Git"
}

// Tool0 comes first, and each pair is the word before the next tool and whether she has that tool.
test "a mixed list is met just when each run of ors has a skill of hers" (
  has_first: Bool,
  rest: List<(Conjunction, Bool)>,
) {
  var text = "Tool0", runs: List<Bool> = [has_first], has: List<Bool> = [has_first]
  for (word, is_hers) in rest {
    text.add("{if word == :all { " and" } else { " or" }} Tool{has.size}")
    has.push(is_hers)
    if word == :all { runs.push(is_hers) } else if is_hers { runs[runs.size - 1] = true }
  }

  is_two_pairs = text == "Tool0 and Tool1 or Tool2 and Tool3"
  expect is_met(text, has)
    == if is_two_pairs { (has[0] and has[1]) or (has[2] and has[3]) } else { not runs.has(false) }
}

test "any one option meets a choice, however it's worded" {
  text = each(
    "One of Tool0, Tool1 and Tool2",
    "Any of Tool0, Tool1, and Tool2",
    "At least one of Tool0, Tool1, Tool2",
    "One or more languages: Tool0, Tool1, Tool2",
    "Tool0/Tool1/Tool2",
    "Tool0, Tool1, Tool2 or similar",
    "Tool0 such as Tool1 or Tool2",
    "Tool0 (Tool1, Tool2)",
  )
  has = [each(false, true), each(false, true), each(false, true)]
  expect is_met(text, has) == has.has(true)
}

test "an and still needs both when the posting says how much of a skill it wants" {
  text = each(
    "- SQL (3 years) and Kafka",
    "- SQL (advanced), Kafka (basic)",
    "- At least one year of SQL and Kafka",
  )
  expect shown(text, sql_letter) == "SQL and Kafka: Evidenced, Left out. Score: 0"
}

// Ways to say how much of the skill X is wanted.
const measures: List<Text> = [
  "X",
  "X (3+ years)",
  "X (advanced)",
  "X (2 or more years, hands-on)",
  "X (written and verbal)",
  "at least one year of X",
  "one or more years of X",
  "2 or 3 years of X",
  "5 plus years of X",
  "6 months or more of X",
]

test "how much of each skill is wanted never changes what joins them" (
  first: u8,
  middle: List<u8>,
  last: u8,
) {
  word = each(" and ", " or ")
  picks = [first] + middle + [last]
  names = List.filled_by(picks.size, n => "Tool{n}")
  items =
    List.filled_by(picks.size, n => measures[Int(picks[n]) % measures.size].replace("X", names[n]))
  text = "{items[..items.size - 1].join(", ")}{word}{items[items.size - 1]}"
  expect (text, grouped(text)) == (text, names.join(word))
}

fn is_met(text: Str, has: [Bool]) -> Bool {
  need = group(phrases.find_phrases(tokenize(text), text)) else panic("the list has no skills")
  said = List.filled_by(has.size, n => Finding {
    skill_id: "tool{n}",
    standing: if has[n] { :evidenced } else { :absent },
  })

  coverage.level_of(need, said) == :evidenced
}
