import ../text/text_helpers { jumble }
import ./coverage { Level, level_of }
import ./helpers { Sheet, mark_of }

// Each row as she would type it. One of hers has a star.
fn listed(sheet: Sheet) -> List<Text> {
  sheet.asks().map(ask => {
    star = if ask.is_hers { "*" } else { "" }
    "{written(ask.requirement.need)}{mark_of(ask.requirement.priority)}{star}"
  })
}

fn score_of(typed: Str, letter: Str) -> Int {
  var sheet = Sheet { letter }
  sheet.add(typed, :required)
  sheet.score()
}

const apps = "I built 3 apps in Python and Django."
const together = "I ran 40 health and safety audits."
const apart = "I built 3 health apps. I ran 40 safety audits."

test "a need of her own is scored as she typed it, with no posting" {
  expect score_of("Python and Django or Ruby and Rails", apps) == 0
  expect score_of("(Python and Django) or (Ruby and Rails)", apps) == 100
  expect score_of("Ruby, Go, or Python", apps) == 100
  expect score_of("Python, Ruby", apps) == 0
  expect score_of(`"health and safety"`, together) == 100
  expect score_of(`"health and safety"`, apart) == 0
  expect score_of("health and safety", each(together, apart)) == 100
}

test "any name of hers can be evidenced, claimed or denied" {
  name = each("Kafka", "UI/UX", "IT", "one on one", "sales & marketing")
  expect score_of(name, "I ran 40 {name} reviews.") == 100
  expect score_of(name, "I enjoy {name} reviews.") == 33
  expect score_of(name, "I ran 40 reviews, but I have never done {name}.") == 0
}

test "repeating a name of hers leaves no mark or little word behind to break up a denial" {
  name = each("Git", "UI/UX", "sales & marketing", "state of the art", "IT")
  var sheet = Sheet {
    posting: "- Kafka",
    letter: "I cut costs by 30% with {name} as opposed to Kafka.",
  }

  sheet.add(name, :required)
  expect sheet.score() == 50
  sheet.letter = sheet.letter.replace("opposed", "opposed {name}")
  expect sheet.score() <= 50
}

const scraps = ` | | and | or |,|(|)|"|”|SQL|it|no|I|3|$|-|/|'s|n't|é|ß|Ａ|🙂|.|+`

test "whatever she types is refused, or else is listed as it was read" (picks: List<u8>) {
  typed = jumble(scraps.split('|').list(), picks.first_items(8))
  need = typing.read_need(typed) catch _ { return }
  var sheet = Sheet { letter: "I ran 40 {typed} jobs in {typed}. I lack {typed}" }
  sheet.add(typed, :required)
  expect sheet.asks().map(ask => ask.requirement.need.parts()) == [need.parts()]
  expect sheet.score() is 0 | 33 | 100
}

test "saving a need unchanged changes nothing" {
  var sheet = Sheet { posting: "- health and safety\n- SQL and Grit", set_aside: ["Grit"] }
  sheet.add(`"food and drink"`, :preferred)
  before = copy sheet.hers
  for at, typed in [`"health and safety"`, " (SQL) ", `“food and drink”`] {
    sheet.reword(at, typed)
  }

  expect sheet.hers == before
}

const owning_up =
  "I cut costs by 30% with SQL, but when it comes to healthcare, I have no direct experience."

test "a denial doesn't fall on its neighbor when its own need is corrected" {
  start = Sheet { posting: "- SQL\n- healthcare", letter: owning_up }
  var dropped = copy start, moved = copy start, reworded = copy start
  dropped.drop(1)
  moved.move(1, :preferred)
  reworded.reword(1, "insurance")
  expect [start, dropped, moved, reworded].map(sheet => sheet.score()) == [50, 100, 66, 50]
}

test "a denial of her own skill doesn't fall on its neighbor when its row is dropped" {
  var reworded = Sheet { posting: "- SQL\n- Excel", letter: owning_up }
  var shared = copy reworded
  reworded.reword(1, "healthcare")
  reworded.drop(1)
  shared.add("Excel and healthcare", :required)
  shared.set_aside = ["healthcare"]
  shared.drop(1)
  expect reworded.score() == 100 and shared.score() == 100 and shared.hers.added.is_empty()
}

test "a correction holds just while the posting yields its need" {
  var sheet = Sheet { posting: "- SQL and Kafka\n- Excel" }
  expect sheet.score() == 0
  sheet.reword(0, "SQL or Kafka")
  expect sheet.score() == 50
  sheet.posting = "- Tableau\n- Excel\n- Strong knowledge of SQL and Kafka"
  expect listed(sheet) == ["Tableau", "Excel", "SQL or Kafka*"] and sheet.score() == 33
  sheet.posting = sheet.posting.replace("Kafka", "Flink")
  expect listed(sheet) == ["Tableau", "Excel", "SQL and Flink"] and sheet.score() == 0
  sheet.posting = "- Excel\nNice to have\n- kafka and sql"
  expect listed(sheet) == ["Excel", "SQL or Kafka?*"]
}

test "a correction whose need has gone doesn't change how the letter is read" {
  var sheet = Sheet { posting: "- SQL\n- Excel", letter: owning_up }
  sheet.reword(1, "healthcare")
  expect sheet.score() == 50
  sheet.posting = "- SQL"
  expect sheet.score() == 0 and Sheet { ..sheet, hers: Corrections {} }.score() == 0
}

test "a correction never passes to a need that only comes to look like its own" {
  var sheet = Sheet { posting: "- SQL and Grit\n- Excel\n- Git", set_aside: ["Grit"] }
  sheet.drop(1)
  sheet.reword(1, "Excel")
  sheet.move(0, :preferred)
  expect listed(sheet) == ["Excel*", "SQL?*"]
  sheet.set_aside = []
  expect listed(sheet) == ["Excel*", "SQL and Grit?*"]
  sheet.posting = "- SQL"
  expect listed(sheet) == ["SQL"]
}

test "the same need twice is one row, which moves as one" {
  var sheet = Sheet { posting: "- Python or SQL\n- Excel\nNice to have\n- SQL or Python" }
  sheet.add("sql or python", :preferred)
  expect listed(sheet) == ["Python or SQL*", "Excel"] and sheet.score() == 50
  sheet.move(0, :preferred)
  expect listed(sheet) == ["Excel", "Python or SQL?*"] and sheet.score() == 33
  sheet.set_aside = ["SQL"]
  expect listed(sheet) == ["Excel", "Python?*"] and sheet.score() == 0
}

test "rewording, moving or dropping a row acts on all of its needs" {
  var start = Sheet { posting: "- SQL\n- Grit and SQL\n- Git", set_aside: ["Grit"] }
  start.reword(1, "Sql")
  start.add("sql", :required)
  expect listed(start) == ["SQL*"]
  var reworded = copy start, moved = copy start, dropped = copy start
  reworded.reword(0, "R")
  moved.move(0, :preferred)
  dropped.drop(0)
  expect listed(reworded) == ["R*"] and listed(moved) == ["SQL?*"] and listed(dropped) == []
  expect [start, reworded, moved, dropped].map(sheet => sheet.hers.changes().size) == [2, 4, 4, 3]
}

test "her firmer copy of a need still leads back to the posting" {
  var sheet = Sheet { posting: "- Git\n- SQL is a plus" }
  sheet.add("sql", :required)
  expect listed(sheet) == ["Git", "sql*"]
  expect sheet.asks()[1].sentence.text_in(sheet.posting) == "SQL is a plus"
}

test "a need that she puts back by hand is no longer corrected" {
  var sheet = Sheet { posting: "- SQL" }
  sheet.reword(0, "R")
  sheet.move(0, :preferred)
  sheet.reword(0, "SQL")
  expect listed(sheet) == ["SQL?*"]
  sheet.move(0, :required)
  expect sheet.hers.is_empty()
}

test "Undo takes back one correction, and leaves the rest" {
  var sheet = Sheet { posting: "- SQL\n- Git" }
  sheet.drop(0)
  sheet.move(0, :preferred)
  for _ in 0..2 { sheet.add("R", :required) }
  changes = sheet.hers.changes()
  for at in [0, 2] { sheet.hers.undo(changes[at]) }
  expect listed(sheet) == ["SQL", "R*", "Git?*"]
}

// A plain model, from the ticket's words. Each of its needs has just one joining word.
data Plain { names: List<Text>, word: Text, priority: Priority }

fn Plain.text(self) -> Text { @names.join(" {@word} ") }

fn Plain.sameness(self) -> Text {
  Plain { ..self, names: @names.map(name => name.lower_ascii()).sorted() }.text()
}

data Model {
  lines: List<Plain> = [],
  set_aside: List<Text> = [],
  reworded: Map<Text, Plain> = Map(),
  moved: Map<Text, Priority> = Map(),
  dropped: List<Text> = [],
  added: List<Plain> = [],
}

// It's empty if all of the need's skills are set aside.
fn Model.row_of(self, need: Plain) -> Text {
  names = need.names.filter(name => not @set_aside.any(other => other.equals_no_case_ascii(name)))
  Plain { ..need, names }.sameness()
}

fn Model.corrected(self, line: Plain) -> Plain? {
  same = line.sameness()
  if @dropped.has(same) { return none }
  Plain { ..(@reworded.get(same) else line), priority: @moved.get(same) else line.priority }
}

fn Model.lines_in(self, row: Str) -> List<Plain> {
  @lines.filter(line => @corrected(line) is some(need) and @row_of(need) == row)
}

// Of the lines that ask for the same need, the one that the posting is taken to have.
fn Model.as_posted(self, line: Plain) -> Plain {
  same = @lines.filter(other => other.sameness() == line.sameness())
  same.first_where(other => other.priority == :required) else same[0]
}

fn Model.rows(self) -> Map<Text, Priority> {
  var rows = Map<Text, Priority>()
  for need in @lines.filter_map(line => @corrected(line)) + @added {
    row = @row_of(need)
    if row != "" and rows.get(row) != :required { rows[row] = need.priority }
  }

  rows
}

const pool: List<Text> = [
  "SQL", "sql", "Kafka", "healthcare", "SQL and Kafka", "kafka and SQL", "SQL or Kafka",
  "Git and healthcare", "Git", "Git or Kafka or sql",
]

fn plain_of(text: Str, priority: Priority) -> Plain {
  word = if text.contains(" or ") { "or" } else { "and" }
  Plain { names: text.split_text(" {word} ").map(name => "{name}"), word, priority }
}

fn picked(pick: u8, priority: Priority) -> Plain { plain_of(pool[Int(pick) % pool.size], priority) }

fn row_name(ask: Ask) -> Text {
  plain_of(ask.requirement.need.wording(), :required).sameness()
}

fn levels_in(sheet: Sheet) -> Map<Text, Level> {
  findings = sheet.findings()
  Map.of(sheet.asks(), ask => (row_name(ask), level_of(ask.requirement.need, findings)))
}

type Act = reword(u8) | move(Priority) | drop
type Step = post(u8, Priority) | unpost | add(u8, Priority) | act(u8, Act) | set_aside(u8)

fn act_on(edit sheet: Sheet, edit model: Model, at: Int, act: Act) {
  shown = copy sheet.asks()[at]
  row = row_name(shown)
  (lines, levels) = (model.lines_in(row), levels_in(sheet))
  is_in_row = model.added.map(need => model.row_of(need) == row)
  match act {
    :reword(pick) => {
      need = picked(pick, :required)
      if model.row_of(need) != need.sameness() {
        expect sheet.reword(at, need.text()) fails typing.Refusal.set_aside(_)
        return
      }

      sheet.reword(at, need.text())
      if need.text() == shown.requirement.need.wording() { return }
      for line in lines {
        model.reworded[line.sameness()] = need
        if model.as_posted(line).text() == need.text() {
          _ = model.reworded.swap_remove(line.sameness())
        }
      }

      for i, edit added in model.added {
        if is_in_row[i] { added = Plain { ..need, priority: added.priority } }
      }

      return
    }
    :move(priority) => {
      sheet.move(at, priority)
      for line in lines {
        model.moved[line.sameness()] = priority
        if model.as_posted(line).priority == priority {
          _ = model.moved.swap_remove(line.sameness())
        }
      }

      for i, edit added in model.added {
        if is_in_row[i] { added.priority = priority }
      }
    }
    :drop => {
      sheet.drop(at)
      model.dropped.append(lines.map(line => line.sameness()))
      for i, is_in in reverse is_in_row {
        if is_in { _ = model.added.remove(i) }
      }
    }
  }

  // Dropping or moving one of the posting's needs leaves every other as well covered as it was.
  if not lines.is_empty() {
    expect levels_in(sheet).all((name, level) => levels.get(name) == level)
  }
}

test "any corrections give the model's checklist, and can be undone in any order" (
  steps: [Step; 30],
  order: [u8; 30],
) {
  set_time_limit(120s)
  var sheet = Sheet { letter: "{owning_up} I like Git, but Kafka I have never used." }
  var model = Model {}
  for step in steps {
    match step {
      :post(pick, priority) => model.lines.insert(0, picked(pick, priority))
      :unpost => _ = model.lines.pop()
      :add(pick, priority) => {
        model.added.push(picked(pick, priority))
        sheet.hers.add(typing.read_need(picked(pick, priority).text()), priority)
      }
      :act(pick, act) => if not model.rows().is_empty() {
        at = Int(pick) % model.rows().size
        act_on(edit sheet, edit model, at, act)
      }
      :set_aside(pick) => model.set_aside = picked(pick, :required).names[1..]
    }

    sheet.set_aside = model.set_aside
    sheet.posting = model.lines.map(line => "{line.priority.label}:\n- {line.text()}\n").join("")
    rows = sheet.asks().map(ask => (row_name(ask), ask.requirement.priority))
    expect Map.of(rows, row => row) == model.rows() and rows.size == model.rows().size
  }

  expect json.decode<Corrections>(json.encode(sheet.hers)) == sheet.hers
  var changes = sheet.hers.changes()
  for n in 0..changes.size {
    sheet.hers.undo(changes.remove(Int(order[n % 30]) % changes.size))
  }

  expect sheet.hers == Corrections {}
}
