import ./coverage { Level, level_of }
import ./draft { Draft }
import ./lexicon { Lexicon }
import ./synonyms

// One letter, which is corrected as the page would do it.
data Sheet {
  posting: Text = "",
  letter: Text = "I cut costs by 30% with SQL.",
  set_aside: List<Text> = [],
  hers: Corrections = Corrections {},
}

fn Sheet.posted(self) -> List<Ask> { posting.read_posting(@posting) }
fn Sheet.asks(self) -> List<Ask> { @hers.checklist(@posted(), @set_aside) }

fn Sheet.draft(self) -> Draft {
  Draft(@letter, Lexicon(@hers.skills_to_read(@posted()), synonyms.starter_groups()))
}

fn Sheet.score(self) -> Int { @draft().score(@asks().map(ask => ask.requirement)) }

// A preferred need has a question mark, and one of hers has a star.
fn Sheet.rows(self) -> List<Text> {
  @asks().map(
    ask => written(ask.requirement.need)
      + (if ask.requirement.priority == :preferred { "?" } else { "" })
      + (if ask.is_hers { "*" } else { "" })
  )
}

fn Sheet.row(self, at: Int) -> Target {
  Target { shown: @asks()[at].requirement.need, posted: @posted(), set_aside: @set_aside }
}

fn Sheet.add(edit self, typed: Str, priority: Priority) {
  @hers.add(typing.checked(typed, none, @set_aside), priority)
}

fn Sheet.reword(edit self, at: Int, typed: Str) {
  row = @row(at)
  @hers.reword(row, typing.checked(typed, row.shown, @set_aside))
}

fn Sheet.move(edit self, at: Int, priority: Priority) { @hers.move(@row(at), priority) }
fn Sheet.drop(edit self, at: Int) { @hers.drop(@row(at)) }

fn score_of(typed: Str, letter: Str) -> Int {
  var sheet = Sheet { letter }
  sheet.add(typed, :required)
  sheet.score()
}

const apps = "I built 3 apps in Python and Django."
const together = "I ran 40 health and safety audits."
const apart = "I built 3 health apps. I ran 40 safety audits."

test "a need of her own is scored as she typed it, with no posting" {
  expect score_of("Python and Django or Ruby and Rails", apps) == 0
  expect score_of("(Python and Django) or (Ruby and Rails)", apps) == 100
  expect score_of("Ruby, Go, or Python", apps) == 100
  expect score_of("Python, Ruby", apps) == 0
  expect score_of(`"health and safety"`, together) == 100
  expect score_of(`"health and safety"`, apart) == 0
  expect score_of("health and safety", each(together, apart)) == 100
}

test "any name of hers can be evidenced, claimed or denied" {
  name = each("Kafka", "UI/UX", "IT", "one on one", "sales & marketing")
  expect score_of(name, "I ran 40 {name} reviews.") == 100
  expect score_of(name, "I enjoy {name} reviews.") == 33
  expect score_of(name, "I ran 40 reviews, but I have never done {name}.") == 0
}

test "saving a need unchanged changes nothing" {
  var sheet = Sheet { posting: "- health and safety\n- SQL and Grit", set_aside: ["Grit"] }
  sheet.add(`"food and drink"`, :preferred)
  before = copy sheet.hers
  for at, typed in [`"health and safety"`, " (SQL) ", `“food and drink”`] {
    sheet.reword(at, typed)
  }

  expect sheet.hers == before
}

const owning_up =
  "I cut costs by 30% with SQL, but when it comes to healthcare, I have no direct experience."

test "a denial doesn't fall on its neighbor when its own need is corrected" {
  start = Sheet { posting: "- SQL\n- healthcare", letter: owning_up }
  var dropped = copy start, moved = copy start, reworded = copy start
  dropped.drop(1)
  moved.move(1, :preferred)
  reworded.reword(1, "insurance")
  expect [start, dropped, moved, reworded].map(sheet => sheet.score()) == [50, 100, 66, 50]
}

test "nor does it when the denied skill was hers, and goes with one of the posting's needs" {
  var reworded = Sheet { posting: "- SQL\n- Excel", letter: owning_up }
  var shared = copy reworded
  reworded.reword(1, "healthcare")
  reworded.drop(1)
  shared.add("Excel and healthcare", :required)
  shared.set_aside = ["healthcare"]
  shared.drop(1)
  expect reworded.score() == 100 and shared.score() == 100 and shared.hers.added.is_empty()
}

test "a correction holds just while the posting yields its need" {
  var sheet = Sheet { posting: "- SQL and Kafka\n- Excel" }
  expect sheet.score() == 0
  sheet.reword(0, "SQL or Kafka")
  expect sheet.score() == 50
  sheet.posting = "- Tableau\n- Excel\n- Strong knowledge of SQL and Kafka"
  expect sheet.rows() == ["Tableau", "Excel", "SQL or Kafka*"] and sheet.score() == 33
  sheet.posting = sheet.posting.replace("Kafka", "Flink")
  expect sheet.rows() == ["Tableau", "Excel", "SQL and Flink"] and sheet.score() == 0
  sheet.posting = "- Excel\nNice to have\n- kafka and sql"
  expect sheet.rows() == ["Excel", "SQL or Kafka?*"]
}

test "a correction whose need has gone doesn't change how the letter is read" {
  var sheet = Sheet { posting: "- SQL\n- Excel", letter: owning_up }
  sheet.reword(1, "healthcare")
  expect sheet.score() == 50
  sheet.posting = "- SQL"
  expect sheet.score() == 0 and Sheet { ..sheet, hers: Corrections {} }.score() == 0
}

test "a correction never passes to a need that only comes to look like its own" {
  var sheet = Sheet { posting: "- SQL and Grit\n- Excel\n- Git", set_aside: ["Grit"] }
  sheet.drop(1)
  sheet.reword(1, "Excel")
  sheet.move(0, :preferred)
  expect sheet.rows() == ["Excel*", "SQL?*"]
  sheet.set_aside = []
  expect sheet.rows() == ["Excel*", "SQL and Grit?*"]
  sheet.posting = "- SQL"
  expect sheet.rows() == ["SQL"]
}

test "the same need twice is one row, which moves as one" {
  var sheet = Sheet { posting: "- Python or SQL\n- Excel\nNice to have\n- SQL or Python" }
  sheet.add("sql or python", :preferred)
  expect sheet.rows() == ["Python or SQL*", "Excel"] and sheet.score() == 50
  sheet.move(0, :preferred)
  expect sheet.rows() == ["Excel", "Python or SQL?*"] and sheet.score() == 33
  sheet.set_aside = ["SQL"]
  expect sheet.rows() == ["Excel", "Python?*"] and sheet.score() == 0
}

test "rewording, moving or dropping a row acts on all of its needs" {
  var start = Sheet { posting: "- SQL\n- Grit and SQL\n- Git", set_aside: ["Grit"] }
  start.reword(1, "Sql")
  start.add("sql", :required)
  expect start.rows() == ["SQL*"]
  var reworded = copy start, moved = copy start, dropped = copy start
  reworded.reword(0, "R")
  moved.move(0, :preferred)
  dropped.drop(0)
  expect reworded.rows() == ["R*"] and moved.rows() == ["SQL?*"] and dropped.rows() == []
  expect [start, reworded, moved, dropped].map(sheet => sheet.hers.changes().size) == [2, 4, 4, 3]
}

test "her firmer copy of a need still leads back to the posting" {
  var sheet = Sheet { posting: "- Git\n- SQL is a plus" }
  sheet.add("sql", :required)
  expect sheet.rows() == ["Git", "sql*"]
  expect sheet.asks()[1].sentence.text_in(sheet.posting) == "SQL is a plus"
}

test "a need that she puts back by hand is no longer corrected" {
  var sheet = Sheet { posting: "- SQL" }
  sheet.reword(0, "R")
  sheet.move(0, :preferred)
  sheet.reword(0, "SQL")
  expect sheet.rows() == ["SQL?*"]
  sheet.move(0, :required)
  expect sheet.hers.is_empty()
}

test "Undo takes back one correction, and leaves the rest" {
  var sheet = Sheet { posting: "- SQL\n- Git" }
  sheet.drop(0)
  sheet.move(0, :preferred)
  for _ in 0..2 { sheet.add("R", :required) }
  changes = sheet.hers.changes()
  for at in [0, 2] { sheet.hers.undo(changes[at]) }
  expect sheet.rows() == ["SQL", "R*", "Git?*"]
}
