import ./checklist { Ask }
import ./corrections { Corrections, Target }
import ./coverage { Finding, standing_of }
import ./draft { Draft }
import ./lexicon { Lexicon, term_id }
import ./needs { Priority, Requirement, Skill }
import ./posting { read_posting }
import ./report { Row }
import ./suggestions { Suggestion, quotable_lines, suggest }
import ./synonyms
import ./typing

pub fn lexicon_of(labels: [Str]) -> Lexicon {
  Lexicon(labels.map(label => Skill { id: term_id(label), label }), synonyms.starter_groups())
}

pub const sql_and_kafka = "- SQL\n- Kafka"
pub const sql_letter = "I cut costs by 30% with SQL."

// One letter, with the rules wired up as analysis.stet has them on the page.
pub data Sheet {
  posting: Text = "",
  resume: Text = "",
  letter: Text = sql_letter,
  set_aside: List<Text> = [],
  hers: Corrections = Corrections {},
}

pub fn Sheet.posted(self) -> List<Ask> { read_posting(@posting) }
pub fn Sheet.asks(self) -> List<Ask> { @hers.checklist(@posted(), @set_aside) }

fn Sheet.requirements(self) -> List<Requirement> { @asks().map(ask => ask.requirement) }

fn Sheet.lexicon(self) -> Lexicon {
  Lexicon(@hers.skills_to_read(@posted()), synonyms.starter_groups())
}

pub fn Sheet.findings(self) -> List<Finding> { Draft(@letter, @lexicon()).findings() }
pub fn Sheet.score(self) -> Int { Draft(@letter, @lexicon()).score(@requirements()) }
pub fn Sheet.rows(self) -> List<Row> { report.rows(@posting, @asks(), @findings()) }

pub fn Sheet.offers(self) -> List<Suggestion> {
  suggest(@resume, quotable_lines(@resume, @lexicon()), @requirements(), @findings())
}

// These correct the checklist as its menus do. `at` is a row's position.
pub fn Sheet.add(edit self, typed: Str, priority: Priority) {
  @hers.add(typing.checked(typed, none, @set_aside), priority)
}

pub fn Sheet.reword(edit self, at: Int, typed: Str) {
  row = @target(at)
  @hers.reword(row, typing.checked(typed, row.shown, @set_aside))
}

pub fn Sheet.move(edit self, at: Int, priority: Priority) { @hers.move(@target(at), priority) }
pub fn Sheet.drop(edit self, at: Int) { @hers.drop(@target(at)) }

fn Sheet.target(self, at: Int) -> Target {
  Target { shown: @asks()[at].requirement.need, posted: @posted(), set_aside: @set_aside }
}

// The tests write a preferred need with a question mark.
pub fn mark_of(priority: Priority) -> Str {
  if priority == :preferred { "?" } else { "" }
}

// What a posting asks for.
pub fn asked(posting: Str) -> List<Text> {
  read_posting(posting)
    .map(ask => ask.requirement.need.wording() + mark_of(ask.requirement.priority))
}

// The checklist and the score, for a posting and a letter.
pub fn shown(posting: Str, letter: Str) -> Text {
  sheet = Sheet { posting, letter }
  findings = sheet.findings()
  lines = sheet.rows().map(row => {
    standings = row.need.skills().map(skill => standing_of(skill.id, findings).label)
    "{row.need.wording()}{mark_of(row.priority)}: {standings.join(", ")}"
  })

  "{lines.join(". ")}. Score: {sheet.score()}"
}

// A posting that's copied from a web page often loses its bullets.
pub fn copied(posting: Str, has_bullets: Bool) -> Text {
  posting.lines().map(line => if has_bullets { line } else { line.trim_prefix("- ") }).join("\n")
}
