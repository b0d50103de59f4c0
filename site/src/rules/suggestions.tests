import ./helpers { Sheet }

const sample_resume = """
  Analyst, Acme, 2019-2024
  • Wrote SQL that saved $5k
  • Mentored 3 people
  • Cut costs 20% with Python, Docker and Kafka
  • Ran 9 R scripts, without Git
  Skills: SQL, Python, R, Git, Docker, Kafka
  """

fn offers_for(posting_text: Str, letter: Str) -> List<Suggestion> {
  Sheet { posting: posting_text, resume: sample_resume, letter }.offers()
}

fn quotes(posting_text: Str, letter: Str) -> List<Text> {
  offers_for(posting_text, letter).map(offer => offer.quote)
}

test "the line that covers the most remaining needs comes first" {
  wanted = "- SQL\n- Docker is a plus\n- Kafka is a plus"
  expect offers_for(wanted, "").map(offer => (offer.gain.needs, offer.gain.points))
    == [(2, 6), (1, 6)]
  expect quotes(wanted, "")
    == ["Cut costs 20% with Python, Docker and Kafka", "Wrote SQL that saved $5k"]

  // With one need each, the required one wins.
  expect quotes(wanted, "I ran 4 Kafka clusters.")[0] == "Wrote SQL that saved $5k"
}

test "half of an and is worth offering, but the other half of an or isn't" {
  expect offers_for("- SQL and Rust", "").map(offer => (offer.gain.needs, offer.gain.skills.size))
    == [(0, 1)]
  expect quotes("- Python or R", "I wrote 40 Python scripts.").is_empty()
}

test "a line is offered for a skill that she has only claimed" {
  expect quotes("- SQL", "I know SQL.") == ["Wrote SQL that saved $5k"]
}

test "neither a denial nor a list of keywords is offered as evidence" {
  expect quotes("- Git", "").is_empty()
}

test "a tie goes to the line with more points, then more skills, and then to the earlier" {
  (earlier, later) = ("Wrote SQL that saved $5k", "Cut costs 20% with Python, Docker and Kafka")
  expect quotes("- SQL is a plus\n- Docker", "") == [later, earlier]
  expect quotes("- SQL\n- Docker and Kafka", "") == [later, earlier]
  expect quotes("- Docker\n- SQL", "") == [earlier, later]
}

test "a quote leaves out the bullet that a word processor gave it" {
  resume = "{each("➢ ", "o\t", "1.\t", "b) ")}Wrote SQL that saved $5k"
  expect quotable_lines(resume, Lexicon([], [])).map(line => "{line.span.text_in(resume)}")
    == ["Wrote SQL that saved $5k"]
}
