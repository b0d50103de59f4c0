import ./helpers { asked, shown, sql_letter }

test "either skill satisfies an or that comes after a semicolon or on another line" {
  text = each("- SQL; or 4 years of Kafka", "- SQL\nOR\n- Kafka", "- SQL, or\n- Kafka")
  expect shown(text, sql_letter) == "SQL or Kafka: Evidenced, Left out. Score: 100"
}

// How a series may be laid out: its start, what parts its items, and what comes before the last.
const layouts: List<(Text, Text, Text)> = [
  ("- ", "; ", "; WORD "),
  ("- ", "; ", "; WORD 3 years of "),
  ("You must know ", "; ", "; WORD "),
  ("- ", ". WORD ", ". WORD "),
  ("- ", ",\n- ", ", WORD\n- "),
  ("1. ", ";\n2. ", "; WORD\n3. "),
  ("- ", " WORD\n- ", " skills WORD\n- "),
  ("- ", "\n- WORD ", "\n- WORD "),
  ("- ", "\nWORD\n- ", "\n\nWORD\n\n- "),
  ("", "\nWORD\n", "\nWORD\n"),
]

test "however a series is laid out, an or is one need, and an and offers no choice" {
  ((start, between, last), word) = (each(layouts), each("or", "OR", "and/or", "and", "AND"))
  names = List.filled_by(each(2, 3, 5), n => "Tool{n}")
  series = "{start}{names[..names.size - 1].join(between)}{last}{names[names.size - 1]}"
  found = asked("Requirements\nGit\n\n{series.replace("WORD", word)}\n- R")
  joiner = if word is "and" | "AND" { " and " } else { " or " }
  expect found.join(" and ") == "Git and {names.join(joiner)} and R"
}

test "OR isn't a choice where it's a state or an operating room" {
  expect asked("- Based in Portland, OR\n- BLS\n- OR nursing").size == 3
}

expect asked("- CPA; or equivalent experience\n- SQL") == ["CPA", "SQL"]
expect asked("- Git;\n- CPA; or CMA;\n- SQL") == ["Git", "CPA or CMA", "SQL"]
