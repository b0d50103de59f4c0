import ../text/text_helpers { jumble }
import ./first_person { reworded }
import ./helpers { lexicon_of }
import ./posting { read_posting }
import ./suggestions { quotable_lines, suggest }

const wanted =
  read_posting("- SQL\n- Kafka and Git\n- R or Python is a plus").map(ask => ask.requirement)

const skills = lexicon_of(["SQL", "Kafka", "Git", "R", "Python"])

const pieces: List<Text> = [
  "I know Kafka",
  "Saved 30%",
  "I have never used",
  "Used Git",
  " SQL",
  " and R",
  " at Acme Inc.",
  ". ",
  "?",
  "\n",
  "\n  ",
  "\n\n",
  "\n• ",
  "2) ",
  " for the finance team of a large retailer",
]

fn covered(draft: Draft) -> Int {
  wanted.count(one => coverage.level_of(one.need, draft.findings()) == :evidenced)
}

fn expect_promises_kept(resume: Str, letter: Str, cursor: Size) {
  draft = Draft(letter, skills)
  for offer in suggest(resume, quotable_lines(resume, skills), wanted, draft.findings()) {
    addition = insertion.fit(letter, letter.first_bytes(cursor).size, reworded(offer.quote, skills))
    longer = Draft(addition.applied_to(letter), skills)
    expect longer.score(wanted) == draft.score_with(addition, wanted)
    expect covered(longer) == covered(draft) + offer.gain.needs
    expect coverage.points(wanted, longer.findings())
      == coverage.points(wanted, draft.findings()) + offer.gain.points
  }
}

test "any line that's offered does what it promised, wherever it's inserted" (
  resume: List<u8>,
  letter: List<u8>,
  cursor: u8,
) {
  set_time_limit(120s)
  expect_promises_kept(
    "Wrote 9 Python tools{jumble(pieces, resume)}",
    jumble(pieces, letter),
    cursor,
  )
}

test "a line with a bullet and a number does what it promised" {
  expect_promises_kept("• 2) Used SQL\n• 3) Wrote 9 Python tools", "Hello.", 6)
}

test "a line does what it promised, even if an I would change how it's read" {
  line = each(
    "Built tools in Python and Tableau used by 300 managers for SQL reports",
    "Wrote 9 Python tools. Founded in 2010, Acme cut costs by 30% with SQL.",
  )
  expect_promises_kept(line, "Hello.", 6)
}
