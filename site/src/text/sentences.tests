import ./text_helpers { jumble, split }

expect split(" \n\n").is_empty()

expect split("I use R. It’s “fun!” Why not? Node.js saved $1.5M")
  == ["I use R.", "It’s “fun!”", "Why not?", "Node.js saved $1.5M"]

expect split("Dear Dr. Wu,\n\nI have a Ph.D. I like tools (e.g. dbt).")
  == ["Dear Dr. Wu,", "I have a Ph.D.", "I like tools (e.g. dbt)."]

expect split("• SQL\r\n  - R\n2) Go\n3 years of C\n## Perks\n-", layout: :list)
  == ["SQL", "R", "Go", "3 years of C", "Perks"]

expect split("• 2) Go\n1. - R", layout: :list) == ["Go", "R"]

test "an item is just its words, whatever marks it and whatever space follows the mark" {
  symbols = "- * • ◦ ▪ ➢ ➤ ► ▶ → ❖ ◆ ♦ □ ☐ o".words().list().map(symbol => "{symbol}")
  counters = ["1", "12", "a", "c"].flat_map(count => ["{count}.", "{count})", "({count})"].list())
  margin = "{each("", "  ", "\t")}{each(symbols + counters)}{each(" ", "\t", "\u{a0} ")}"
  expect split("{margin}Led 3\n{margin}SQL", layout: each(Layout.all)) == ["Led 3", "SQL"]
}

expect split("a team\n1.5M users\nR. Go", layout: :list) == ["a team", "1.5M users", "R.", "Go"]

test "the no-break spaces of a pasted web page are spaces" {
  expect split("1. \u{a0}").is_empty()
  expect split("I use R.\u{a0}Go too.") == ["I use R.", "Go too."]
}

test "a wrapped line stays in its sentence, so a denial keeps its object" {
  expect split("I have never used\nKafka.") == ["I have never used\nKafka."]
  long = "Not one of the jobs that I have held so far involved"
  expect split("{long}\nKafka.").size == 1
  expect split("{long}\nstreaming", layout: :list).size == 1
  expect split("{long}\nKafka", layout: :list).size == 2
  expect split("I know SQL\nI don't know R").size == 2
}

test "sentences are pieces of the text, in order" (picks: List<u8>, layout: Layout) {
  pieces = ["a", "and", ".", " ", "\n", "\r\n", "•", "1.", "é", "I", "-", "\t", "\u{a0}"]
  text = jumble(pieces, picks)
  var end = 0
  for span in sentences(text, layout) {
    expect span.start >= end and not span.text_in(text).is_blank()
    end = span.end
  }
}

// None of these stops ends a sentence.
const shortened: List<Text> = [
  "at J.P. Morgan", "at J. P. Morgan", "for L.A. Unified", "in D.C. schools", "at ex-J.P. Morgan",
  "with Dr. Jane Q. Smith", "with John C. Reilly", "with J. Smith", "at R. J. Reynolds",
  "with Dr. R. Smith", "at Mt. Sinai", "for 5 yrs. at Acme", "for 40 hrs. a week", "(5 yrs.) daily",
  "for 5yrs. or so", "with 5 yrs. Kafka experience", "at $40/hr. as a temp", "since Jan. 2020",
  "on govt. projects", "at 9 a.m. daily",
]

// Each is a whole sentence, along with one that may follow it.
const endings: List<(Text, Text)> = [
  ("I used it in L.A.", "I know Go."),
  ("I used it in L.A.", "The team grew."),
  ("I used it for 5 yrs.", "Kafka came later."),
  ("I saved 40 hrs.", "My team grew."),
  ("I use R.", "Kafka came later."),
  ("I use SQL, C.", "Kafka came later."),
  ("I use Objective C.", "Kafka came later."),
  ("I got us to Series B.", "Kafka came later."),
  ("I worked in HR.", "dbt came later."),
  ("I saved $40K.", "Kafka came later."),
  ("I worked in R&D.", "Kafka came later."),
  ("I use Node.js.", "Kafka came later."),
]

test "a text is split into just the sentences that it was written as" (picks: List<(u8, u8)>) {
  written = picks.flat_map(((middle, end)) => {
    (last, next) = endings[Int(end) % endings.size]
    ["I used SQL {shortened[Int(middle) % shortened.size]} for years.", last, next].list()
  })

  expect split(written.join(" "), layout: each(Layout.all)) == written
}

test "so it is when it's wrapped just after a short form" {
  start = "In all of the jobs that I have held so far, I have never used it"
  end = each("at J.P.\nMorgan", "with Jane Q.\nSmith", "for 5 yrs.\nat Acme")
  expect split("{start} {end}.").size == 1
  expect split(
    "{start} {each("in L.A.\nI know Go", "for 5 yrs.\nGo is new", "with R.\nGo is new")}."
  ).size == 2
}
