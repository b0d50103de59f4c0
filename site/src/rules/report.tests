import ./helpers { Sheet }

test "a row has its need's level, the posting's sentence, and whether it's hers" {
  var sheet = Sheet {
    posting: "- Strong SQL\n- Git is a plus",
    letter: "I tuned 9 SQL jobs. I know R.",
  }

  sheet.add("R", :required)
  listed = sheet.rows()
  expect listed.map(row => (row.need.wording(), row.priority, row.level, row.source, row.is_hers))
    == [
      ("SQL", :required, :evidenced, "Strong SQL", false),
      ("R", :required, :claimed, "", true),
      ("Git", :preferred, :left_out, "Git is a plus", false),
    ]
}

test "rows are counted at each level" {
  listed = Sheet { posting: "- SQL\n- Git\n- R" }.rows()
  expect [Level.evidenced, :claimed, :left_out].map(level => count_at(listed, level)) == [1, 0, 2]
}

fn changes_in(sheet: Sheet) -> List<Text> {
  entries(sheet.hers, sheet.posted()).map(
    entry => "{entry.deed}: {entry.need}, for {entry.asked else "nothing"}"
      + if entry.is_gone { ", which is gone" } else { "" }
  )
}

test "each entry of her changes says what she did, and what the posting asked" {
  var sheet = Sheet { posting: "- SQL\n- Git\n- Go" }
  sheet.reword(0, "R")
  sheet.drop(1)
  sheet.move(1, :preferred)
  sheet.add("dbt", :preferred)
  expect changes_in(sheet) == [
    "Reworded: R, for SQL (required)",
    "Dropped: Git, for Git (required)",
    "Moved to Preferred: Go, for Go (required)",
    "Added to Preferred: dbt, for nothing",
  ]
}

test "an entry outlasts its need, and says that it's gone" {
  var sheet = Sheet { posting: "- SQL" }
  sheet.reword(0, "R")
  sheet.move(0, :preferred)
  sheet.posting = "- Git"
  expect changes_in(sheet) == ["Reworded and moved to Preferred: R, for SQL, which is gone"]
}

test "the ring's arcs go by weight, with the best covered first" {
  ring = arcs(Sheet { posting: "- Git\n- R\n- SQL is a plus" }.rows())
  expect ring == [
    Arc { level: :evidenced, start: 0.0, size: 20.0 },
    Arc { level: :left_out, start: 20.0, size: 40.0 },
    Arc { level: :left_out, start: 60.0, size: 40.0 },
  ]
}

expect arcs([]).is_empty()
