import ./rules/typing { read_need }

// Each u8 picks one of the letters.
type Step =
  | start
  | edit_resume(u8)
  | clear_resume(u8)
  | paste_example(u8)
  | write(u8)
  | delete(u8)
  | undo(u8)
  | reload

data Run { folder: Folder = Folder.with_example(), deleted: List<Application> = [] }

// Takes the `n`th step. Returns the letter that it started, edited, deleted or brought back.
fn Run.apply(edit self, step: Step, n: Int) -> Application? {
  match step {
    :start => @folder.find(@folder.start())
    :edit_resume(pick) => @write(pick, :resume, "Built {n} jobs")
    :clear_resume(pick) => @write(pick, :resume, " ")
    :paste_example(pick) => @write(pick, :resume, example.resume)
    :write(pick) => @write(pick, if n % 2 == 0 { :letter } else { :posting }, "Draft {n}")
    :delete(pick) => {
      removed = copy @picked(pick)
      @deleted.push(removed)
      @folder.remove(removed.id)
      removed
    }
    :undo(pick) => {
      if @deleted.is_empty() { return none }
      back = @deleted.remove(Int(pick) % @deleted.size)

      // A second Undo of the same letter adds nothing.
      for _ in 0..2 { @folder.restore(back) }
      back
    }
    :reload => {
      @folder = json.decode<Folder>(json.encode(@folder))
      none
    }
  }
}

fn Run.picked(self, pick: u8) -> Application {
  @folder.applications[Int(pick) % @folder.applications.size]
}

fn Run.write(edit self, pick: u8, document: Document, text: Str) -> Application {
  before = @picked(pick)
  @folder.write(before.id, document, text)
  before
}

test "each letter keeps its own id and text, however they're started, deleted and brought back" (
  steps: [Step; 60],
) {
  var run = Run {}, written = Map<Int, Text>()
  written[0] = example.letter
  for n, step in steps {
    if run.apply(step, n) is some(letter) {
      match step {
        :start => expect not written.has(letter.id)
        :write(_) if n % 2 == 0 => written[letter.id] = "Draft {n}"
        :delete(_) => _ = written.swap_remove(letter.id)
        :undo(_) if letter.letter != "" => written[letter.id] = letter.letter
        else => {}
      }
    }

    kept = run.folder.applications
    expect Set.of(kept.map(application => application.id)).size == kept.size
    expect Map.of(kept.filter(one => one.letter != ""), one => (one.id, one.letter)) == written
  }
}

test "a new letter has the résumé that she edited last, of those that she still has" (
  steps: List<Step>,
) {
  var run = Run {}, typed = List<Text>()
  for n, step in steps + [Step.start] {
    before = copy run.folder.applications
    letter = run.apply(step, n)
    if step is :edit_resume(_) { typed.push("Built {n} jobs") }
    if step != :start { continue }
    latest = typed.last_where(resume => before.any(it => it.resume == resume)) else ""
    expect letter?.resume == latest
    expect before.all(it => run.folder.find(it.id).resume == it.resume)
  }
}

test "a letter that has only a need of hers isn't handed out as a new one" {
  var folder = Folder.with_example()
  first = folder.start()
  folder.change(first, blank => blank.corrections.add(read_need("SQL"), :required))
  second = folder.start()
  expect folder.find(second).corrections.is_empty()
  expect not folder.find(first).corrections.is_empty()
}

test "of résumés that were saved before edits were counted, the newest letter's is copied" {
  var folder = json.decode<Folder>(
    `{"applications":[{"id":1,"resume":"One","letter":"A"},{"id":2,"resume":"Two","letter":"B"},`
      + `{"id":3,"letter":"C"}],"next_id":4}`
  )
  folder.write(1, :letter, "A again")
  expect folder.find(folder.start()).resume == "Two"
  folder.write(1, :resume, "One again")
  expect folder.find(folder.start()).resume == "One again"
}

test "a blank letter that's handed out again holds the latest résumé, as a new one would" {
  var folder = Folder.with_example()
  (first, blank) = (0, folder.start())
  folder.write(blank, :resume, "Built 9 jobs")
  folder.write(first, :resume, "Built 90 jobs")
  other = folder.start()
  folder.write(other, :letter, "Hello.")
  folder.write(first, :resume, "Built 9 jobs")
  expect folder.start() == blank
  folder.remove(first)
  expect folder.find(folder.start()).resume == "Built 9 jobs"
}

test "a résumé's edit outranks a restored letter's, even if an older page has lost the count" {
  var folder = json.decode<Folder>(`{"applications":[{"id":1,"letter":"A"}],"next_id":3}`)
  folder.restore(Application { id: 2, resume: "Restored", letter: "B", resume_edit: 5 })
  folder.write(1, :resume, "Edited since")
  expect folder.find(folder.start()).resume == "Edited since"
}
