import widgets/dialog
import ../rules/coverage { Standing }

table sample(standing: Standing) -> Str {
  :evidenced        => "I rewrote our SQL and cut costs by 30%."
  :claimed          => "I have strong SQL skills."
  :denied           => "I haven’t used SQL, but I hope to learn it."
  :overused         => "I know SQL SQL SQL…"
  :named or :absent => "Your team works in SQL."
}

pub view Guide(on.close) {
  <dialog.Dialog aria-label="How it’s scored" on.close={on.close()}>
    <div class="stack">
      <h2 tabindex="-1" autofocus>"How it’s scored"</h2>
      <p>
        "Each skill earns points once, however often you repeat it. Evidence is a sentence with an action and a concrete result."
      </p>
      <ul>
        for standing in [Standing.evidenced, Standing.claimed, Standing.named, Standing.denied] {
          <li>
            <span class="skill {standing.name}">{standing.label}</span>
            <q>{sample(standing)}</q>
            <b>{standing.level.credit.with_noun("point", "points")}</b>
          </li>
        }
      </ul>
      <p>
        "An “or” earns what its best skill does, and an “and” what its weakest does. Required needs count double. The score is your share of all the points."
      </p>
      <Inserting/>
      <Correcting/>
      <p class="muted">"Nothing that you write leaves this browser."</p>
      <button on.click={on.close()}>"Got it"</button>
    </div>
  </dialog.Dialog>
}

view Inserting() {
  <h3>"Inserting a line"</h3>
  <p>
    "A résumé line that opens with something you did or do goes in as your own sentence, so “Tuned 9 SQL jobs” becomes “I tuned 9 SQL jobs.” Ctrl+Z takes it out again, or ⌘+Z on a Mac."
  </p>
  <p>
    "A title, a name or something that was done to you, such as “Awarded 3 prizes”, goes in as it’s written. Unless it starts with “I”, “My” or “We”, the suggestion says “Read it over once it’s in”. Telling these apart is a guess, so check what went in."
  </p>
}

view Correcting() {
  <h3>"Correcting the checklist"</h3>
  <p>
    "The page goes by English words and patterns, so it can misread. Press ⋯ beside a need to reword, move or drop it, or add your own under the checklist. Open a skill to give it a synonym or set it aside. The same need twice counts once."
  </p>
  <p>
    "Join skills with “and” or “or”, and group them with round brackets. Otherwise “or” is the tighter. A comma means the next “and” or “or” in its brackets, or else “and”. Double quotes keep a name such as “health and safety” whole. Every other word is part of a skill’s name."
  </p>
  <dl>
    <dt>"SQL and R or Go"</dt><dd>"SQL and (R or Go)"</dd>
    <dt>"SQL, R, or Go"</dt><dd>"SQL or R or Go"</dd>
    <dt>"SQL, R"</dt><dd>"SQL and R"</dd>
  </dl>
  <p>
    "Corrections belong to this letter, and never alter your texts. Undo them under “Your changes”. One has no effect while its need is gone from the posting, but the needs that you add always stay."
  </p>
}
