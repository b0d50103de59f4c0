import ../text/tokens { tokenize }

fn grouped(text: Str) -> Text {
  group(phrases.find_phrases(tokenize(text), text))?.wording() else ""
}

test "commas take their meaning from the word that ends the list" {
  expect grouped("SQL, R, or Go") == "SQL or R or Go"
  expect grouped("SQL, R and Go") == "SQL and R and Go"
  expect grouped("SQL, R, Go") == "SQL and R and Go"
  expect grouped("At least one of SQL, R, Go") == "SQL or R or Go"
  expect grouped("One of SQL, R and Go") == "SQL or R or Go"
  expect grouped("SQL, Java/Kotlin, R and/or Go") == "SQL or Java or Kotlin or R or Go"
  expect grouped("SQL, Java/Kotlin, and Go") == "SQL and (Java or Kotlin) and Go"
}

test "mixed lists are grouped as a recruiter means them" {
  expect grouped("SQL and Python or R") == "SQL and (Python or R)"
  expect grouped("Python or R, and SQL") == "(Python or R) and SQL"
  expect grouped("Python or R, SQL, and Git") == "(Python or R) and SQL and Git"
  expect grouped("Java, Python or R, and Git") == "(Java or Python or R) and Git"
  expect grouped("HTML and CSS, or Figma") == "(HTML and CSS) or Figma"
  expect grouped("Python and Django or Ruby and Rails") == "(Python and Django) or (Ruby and Rails)"
  expect grouped("Building dashboards in Tableau or Looker") == "dashboards and (Tableau or Looker)"
}

test "examples are options, unless they're joined by and" {
  expect grouped("SQL and a warehouse such as Snowflake or BigQuery")
    == "SQL and (warehouse or Snowflake or BigQuery)"
  expect grouped("Cloud providers (AWS, GCP, Azure) and Git")
    == "(Cloud providers or AWS or GCP or Azure) and Git"
  expect grouped("BI such as Tableau and Looker") == "Tableau and Looker"
  expect grouped("SQL and a language such as Python or R") == "SQL and (Python or R)"
}

test "an open end offers nothing to match" {
  expect grouped("Bachelor's degree in Statistics, Economics or a related field")
    == "Bachelor's and (Statistics or Economics)"
  expect grouped("Jira or similar, and Git") == "Jira and Git"
  expect grouped("Relevant experience") == ""
}

test "a list of any length keeps every skill, in order" (
  picks: List<u8>,
  is_or: Bool,
  has_last_comma: Bool,
) {
  names = picks.map(n => "Tool{n}") + ["SQL"]
  word = if is_or { " or " } else { " and " }
  comma = if has_last_comma { "," } else { "" }
  expect grouped("Experience with {names.join(", ")}{comma}{word}Git")
    == "{names.join(word)}{word}Git"
}
