import ../rules/helpers { shown, sql_letter }
import ./text_helpers { jumble, split }

expect split(" \n\n").is_empty()

expect split("I use R. It’s “fun!” Why not? Node.js saved $1.5M")
  == ["I use R.", "It’s “fun!”", "Why not?", "Node.js saved $1.5M"]

expect split("Dear Dr. Wu,\n\nI have a Ph.D. I like tools (e.g. dbt).")
  == ["Dear Dr. Wu,", "I have a Ph.D.", "I like tools (e.g. dbt)."]

expect split("• SQL\r\n  - R\n2) Go\n3 years of C\n## Perks\n-", layout: :list)
  == ["SQL", "R", "Go", "3 years of C", "Perks"]

expect split("• 2) Go\n1. - R", layout: :list) == ["Go", "R"]

test "an item is just its words, whatever marks it and whatever space follows the mark" {
  symbols = "- * • ◦ ▪ ➢ ➤ ► ▶ → ❖ ◆ ♦ □ ☐ o".words().list().map(symbol => "{symbol}")
  counters = ["1", "12", "a", "c"].flat_map(count => ["{count}.", "{count})", "({count})"].list())
  margin = "{each("", "  ", "\t")}{each(symbols + counters)}{each(" ", "\t", "\u{a0} ")}"
  expect split("{margin}Led 3\n{margin}SQL", layout: each(Layout.all)) == ["Led 3", "SQL"]
}

test "a list's letters aren't skills" {
  text = each("Requirements\no SQL\no Kafka", "Requirements\na) SQL\nb) Kafka")
  expect shown(text, sql_letter) == "SQL: Evidenced. Kafka: Left out. Score: 50"
}

expect split("a team\n1.5M users\nR. Go", layout: :list) == ["a team", "1.5M users", "R.", "Go"]

test "the no-break spaces of a pasted web page are spaces" {
  expect split("1. \u{a0}").is_empty()
  expect split("I use R.\u{a0}Go too.") == ["I use R.", "Go too."]
}

test "a wrapped line stays in its sentence, so a denial keeps its object" {
  expect split("I have never used\nKafka.") == ["I have never used\nKafka."]
  long = "Not one of the jobs that I have held so far involved"
  expect split("{long}\nKafka.").size == 1
  expect split("{long}\nstreaming", layout: :list).size == 1
  expect split("{long}\nKafka", layout: :list).size == 2
  expect split("I know SQL\nI don't know R").size == 2
}

test "sentences are pieces of the text, in order" (picks: List<u8>, layout: Layout) {
  pieces = ["a", "and", ".", " ", "\n", "\r\n", "•", "1.", "é", "I", "-", "\t", "\u{a0}"]
  text = jumble(pieces, picks)
  var end = 0
  for span in sentences(text, layout) {
    expect span.start >= end and not span.text_in(text).is_blank()
    end = span.end
  }
}
