import ../rules/helpers { shown }
import ./text_helpers { jumble }
import ./word_lists { phrase_list }

fn texts(text: Str) -> Text { tokenize(text).map(word => word.text).join(" ") }

fn stems_in(text: Str) -> Text { tokenize(text).map(word => word.stem).join(" ") }

expect texts("C++, C#, .NET and Node.js.") == "c++ , c# , .net and node.js"
expect texts("A/B tests, CI/CD, R&D and Java/Kotlin") == "a/b tests , ci/cd , r&d and java / kotlin"

expect texts("I don’t, I can't, I havent, I'm Ana's")
  == "i do not , i can not , i have not , i am ana"

expect texts("Saved €1,200.50 (40%) 🎉 at the café") == "saved €1,200.50 ( 40% ) at the café"
expect tokenize("$5 3x S3 .NET").map(word => word.kind) == [:number, :number, :word, :word]

test "a compound's parts have their own stems, and its whole text" {
  expect stems_in("problem-solving") == stems_in("problem solving")
  expect texts("no-code") == "no-code no-code"
}

test "a tool's name isn't confused with the plain word" {
  expect stems_in("I excel at Excel") == "i excel at EXCEL"
  expect stems_in("Go, going, to go, go-to") == "GO , going , to go , go to"
  expect stems_in("i know react") == "i know REACT"
}

expect find_phrase(tokenize("It's nice to have"), phrase_list("a plus, nice to have")) == 1
expect not has_phrase(tokenize("It's nice to"), phrase_list("nice to have"))

test "every token is a piece of the text" (picks: List<u8>, other: Text) {
  pieces = ["a", "n't", "'s", "’", "-", ".", "$", "5", " ", "é", "/", "+", "net", "—", ","]
  text = jumble(pieces, picks) + other
  for word in tokenize(text) { expect not word.span.text_in(text).is_empty() }
}

test "a word can start with an apostrophe that counts as a letter" {
  expect tokenize("I ʼm here").map(word => word.text) == ["i", "'m", "here"]
}

test "however apostrophes and hyphens fall, no token is empty" {
  apostrophe = each("'", "’", "‘", "ʼ", "`", "´")
  text = "{each("", "a", "n", "a-", "ʼ")}{apostrophe}{each("", "m", "s", "t", "ll", "-s")}"
  expect tokenize(text).all(word => not word.text.is_empty())
}

test "text that's pasted from a PDF reads as it looks" {
  expect shown("- Airflow", "I built 30 Air\u{fb02}ow jobs.") == "Airflow: Evidenced. Score: 100"
  expect shown("- Kafka", each("I have ne\u{ad}ver used Kafka.", "I haven\u{2032}t used Kafka."))
    == "Kafka: Denied. Score: 0"
}

test "however a text is typeset, it has the same words and stems" (picks: List<u8>) {
  plain = "I haven't had hands-on staff offices, workflow, waffle, finance or café work, never"
  swaps = [
    ("ffi", "\u{fb03}"), ("ffl", "\u{fb04}"), ("ff", "\u{fb00}"), ("fi", "\u{fb01}"),
    ("fl", "\u{fb02}"), ("'", "’"), ("'", "\u{2032}"), ("-", "\u{2010}"), ("-", "\u{2011}"),
    ("ev", "e\u{ad}v"), ("an", "a\u{2060}n"), ("é", "É"), (" ", "\u{a0}"),
  ]
  var typeset: Text = plain
  for pick in picks {
    (from, to) = swaps[Int(pick) % swaps.size]
    typeset = typeset.replace(from, to)
  }

  expect (texts(typeset), stems_in(typeset)) == (texts(plain), stems_in(plain))
}

test "a name that ends in a sign is whole, whatever follows it" {
  (name, rest) = (each("c++", "c#", "security+"), each("17", ".Then", "-based", "/R", " 9"))
  expect tokenize("{name}{rest}")[0].stem == name
}

expect shown("- C++17", "I wrote 30 services in C++.") == "C++: Evidenced. Score: 100"
