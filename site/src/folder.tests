import ./rules/typing { read_need }

type Step = start | write(u8) | delete(u8) | undo(u8)

test "each letter keeps its own id and text, however they're started, deleted and brought back" (
  steps: List<Step>,
) {
  var folder = Folder.with_example(), deleted = List<Application>(), written = Map<Int, Text>()
  written[0] = example.letter
  for n, step in steps {
    ids = folder.applications.map(application => application.id)
    match step {
      :start => expect not written.has(folder.start())
      :write(pick) => {
        id = ids[Int(pick) % ids.size]
        folder.write(id, :letter, "Draft {n}")
        written[id] = "Draft {n}"
      }
      :delete(pick) => {
        id = ids[Int(pick) % ids.size]
        deleted.push(folder.find(id))
        folder.remove(id)
        _ = written.swap_remove(id)
      }
      :undo(pick) => if not deleted.is_empty() {
        back = deleted.remove(Int(pick) % deleted.size)

        // A second Undo of the same letter adds nothing.
        for _ in 0..2 { folder.restore(back) }
        if back.letter != "" { written[back.id] = back.letter }
      }
    }

    kept = folder.applications
    expect Set.of(kept.map(application => application.id)).size == kept.size
    expect Map.of(kept.filter(one => one.letter != ""), one => (one.id, one.letter)) == written
  }
}

test "a letter that has only a need of hers isn't handed out as a new one" {
  var folder = Folder.with_example()
  first = folder.start()
  folder.change(first, blank => blank.corrections.add(read_need("SQL"), :required))
  second = folder.start()
  expect folder.find(second).corrections.is_empty()
  expect not folder.find(first).corrections.is_empty()
}

type Act =
  | start
  | edit_resume(u8)
  | clear_resume(u8)
  | paste_example(u8)
  | write(u8)
  | delete(u8)
  | undo(u8)
  | reload

test "a new letter has the résumé that she edited last, of those that she still has" (
  acts: List<Act>,
) {
  var folder = Folder.with_example(), deleted = List<Application>(), typed = List<Text>()
  for n, act in acts + [Act.start] {
    before = copy folder.applications
    match act {
      :start => {
        latest = typed.last_where(resume => before.any(it => it.resume == resume)) else ""
        expect folder.find(folder.start()).resume == latest
        expect before.all(it => folder.find(it.id).resume == it.resume)
      }
      :edit_resume(pick) => {
        typed.push("Built {n} jobs")
        write_in(edit folder, pick, :resume, "Built {n} jobs")
      }
      :clear_resume(pick) => write_in(edit folder, pick, :resume, " ")
      :paste_example(pick) => write_in(edit folder, pick, :resume, example.resume)
      :write(pick) =>
        write_in(edit folder, pick, if n % 2 == 0 { :letter } else { :posting }, "{n}")
      :delete(pick) => {
        deleted.push(before[Int(pick) % before.size])
        folder.remove(before[Int(pick) % before.size].id)
      }
      :undo(pick) => if not deleted.is_empty() {
        folder.restore(deleted.remove(Int(pick) % deleted.size))
      }
      :reload => folder = json.decode<Folder>(json.encode(folder))
    }
  }
}

fn write_in(edit folder: Folder, pick: u8, document: Document, text: Str) {
  id = folder.applications[Int(pick) % folder.applications.size].id
  folder.write(id, document, text)
}

test "of résumés that were saved before edits were counted, the newest letter's is copied" {
  var folder = json.decode<Folder>(
    `{"applications":[{"id":1,"resume":"One","letter":"A"},{"id":2,"resume":"Two","letter":"B"},`
      + `{"id":3,"letter":"C"}],"next_id":4}`
  )
  folder.write(1, :letter, "A again")
  expect folder.find(folder.start()).resume == "Two"
  folder.write(1, :resume, "One again")
  expect folder.find(folder.start()).resume == "One again"
}

test "a blank letter that's handed out again holds the latest résumé, as a new one would" {
  var folder = Folder.with_example()
  (first, blank) = (0, folder.start())
  folder.write(blank, :resume, "Built 9 jobs")
  folder.write(first, :resume, "Built 90 jobs")
  other = folder.start()
  folder.write(other, :letter, "Hello.")
  folder.write(first, :resume, "Built 9 jobs")
  expect folder.start() == blank
  folder.remove(first)
  expect folder.find(folder.start()).resume == "Built 9 jobs"
}

test "a résumé's edit outranks a restored letter's, even if an older page has lost the count" {
  var folder = json.decode<Folder>(`{"applications":[{"id":1,"letter":"A"}],"next_id":3}`)
  folder.restore(Application { id: 2, resume: "Restored", letter: "B", resume_edit: 5 })
  folder.write(1, :resume, "Edited since")
  expect folder.find(folder.start()).resume == "Edited since"
}
