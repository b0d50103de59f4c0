import ../text/text_helpers { jumble, split }

// The cursor is at the bar.
fn inserted(marked: Str, line: Str = "Led 3") -> Text {
  letter = marked.replace("|", "")
  fit(letter, marked.cut('|').0.size, line).applied_to(letter)
}

expect inserted("|") == "Led 3."
expect inserted("O|ne. Two.") == "One. Led 3. Two."
expect inserted("One. |Two.") == "One. Led 3. Two."
expect inserted("Dear Al,|") == "Dear Al,\n\nLed 3."
expect inserted("One.\n\n|\n\nBye") == "One.\n\nLed 3.\n\nBye"
expect inserted("I have never|") == "I have never\n\nLed 3."
expect inserted("|Two.", line: "Led 3 at\nAcme Inc.") == "Led 3 at Acme Inc.\n\nTwo."

test "an inserted line is always a sentence of its own" (picks: List<u8>, place: u8) {
  pieces = ["never", "One.", "Inc.", ",", " ", " ", "\n", "é", "- "]
  letter = jumble(pieces, picks)
  longer = fit(letter, letter.first_bytes(place).size, "Led 3").applied_to(letter)
  expect sentences.sentences(longer, :prose).any(span => span.text_in(longer) == "Led 3.")
}

test "where a line would regroup her words, it starts a new paragraph below them" {
  long = "Wrote 12 SQL reports for the finance team"

  // The longer line would run on, so that the 30% backed her claim.
  expect inserted("Hello.| I know Kafka\nSaved 30%.", line: long)
    == "Hello. I know Kafka\n\n{long}.\nSaved 30%."

  // The shorter line would no longer run on, so that the denial lost its object.
  wrapped = "I have worked in retail since 2019.| No job of mine involved\nKafka or its tools."
  expect inserted(wrapped, line: "Led 3 at Acme Inc.")
    == "{wrapped.replace("|", "")}\n\nLed 3 at Acme Inc."

  // The item's number would become a result.
  expect inserted("|2) Used Kafka") == "2) Used Kafka\n\nLed 3."
}

test "her own sentences stay just as they were" (picks: List<u8>, place: u8) {
  pieces = [
    "never",
    "One.",
    "Inc.",
    "I",
    ",",
    " ",
    " ",
    "\n",
    "\n",
    "\r\n",
    "é",
    "- ",
    "2) ",
    "1.",
    "\u{a0}",
    "\t",
    "a line that is all but long enough to run over",
  ]
  letter = jumble(pieces, picks)
  line = each("Led 3.", "Led 3 at Acme Inc.", "I led 3 teams. They wrote 12 reports for the board.")
  longer = fit(letter, letter.first_bytes(place).size, line).applied_to(letter)
  expect split(longer).filter(sentence => not split(line).has(sentence)) == split(letter)
  expect split(longer).filter(sentence => split(line).has(sentence)) == split(line)
}

test "a wrapped line's indent doesn't come with it" {
  expect inserted("|", line: "Led 3 teams, two of\n  them new") == "Led 3 teams, two of them new."
}

test "however a line was wrapped, it's inserted as if it never had been" (picks: List<u8>) {
  gaps = [" ", "\n", "\n  ", " \n", "\n\t", "\r\n"]
  var wrapped = "Led"
  for pick in picks { wrapped.add("{gaps[Int(pick) % gaps.size]}3é") }
  expect inserted("One. |", line: wrapped) == "One. Led{" 3é".repeat(picks.size)}."
}

test "a line that ends in a short form, or follows one, is still a sentence of its own" {
  line = each("I led 3 teams and then built all of their reports in L.A.", "Led 3 for 5 yrs.")
  (before, after) = (each("One.", "I was in L.A.", "I did 5 yrs."), each("Two.", "dbt is next."))
  longer = inserted("{before}|{each(" ", "\n")}{after}", line: line)
  expect split(longer).has(line) and split(longer).size == split(longer.replace(line, "")).size + 1
}
