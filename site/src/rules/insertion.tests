// The cursor is at the bar.
fn inserted(marked: Str, quote: Str = "Led 3") -> Text {
  letter = marked.replace("|", "")
  fit(letter, marked.cut('|').0.size, quote).applied_to(letter)
}

expect inserted("|") == "Led 3."
expect inserted("O|ne. Two.") == "One. Led 3. Two."
expect inserted("One. |Two.") == "One. Led 3. Two."
expect inserted("Dear Al,|") == "Dear Al,\n\nLed 3."
expect inserted("One.\n\n|\n\nBye") == "One.\n\nLed 3.\n\nBye"
expect inserted("I have never|") == "I have never\n\nLed 3."
expect inserted("|Two.", quote: "Led 3 at\nAcme Inc.") == "Led 3 at Acme Inc.\n\nTwo."

test "a quote is always a sentence of its own" (picks: List<u8>, place: u8) {
  odd = ["never", "One.", "Inc.", ",", " ", " ", "\n", "é", "- "]
  letter = picks.map(n => "{odd[Int(n) % odd.size]}").join("")
  longer = fit(letter, letter.first_bytes(place).size, "Led 3").applied_to(letter)
  expect sentences.sentences(longer, :prose).any(span => span.text_in(longer) == "Led 3.")
}
