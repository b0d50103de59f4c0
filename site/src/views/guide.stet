import widgets/dialog
import ../rules/coverage { Standing }

table sample(standing: Standing) -> Str {
  :evidenced        => "I rewrote our SQL and cut costs by 30%."
  :claimed          => "I have strong SQL skills."
  :denied           => "I haven’t used SQL, but I hope to learn it."
  :overused         => "I know SQL SQL SQL…"
  :named or :absent => "Your team works in SQL."
}

pub view Guide(on.close) {
  <dialog.Dialog aria-label="How it’s scored" on.close={on.close()}>
    <div class="stack">
      <h2>"How it’s scored"</h2>
      <p>
        "Each skill earns points once, however often you repeat it. Evidence is a sentence with an action and a concrete result."
      </p>
      <ul>
        for standing in [Standing.evidenced, Standing.claimed, Standing.named, Standing.denied] {
          <li>
            <span class="skill {standing.name}">{standing.label}</span>
            <q>{sample(standing)}</q>
            <b>{standing.level.credit.with_noun("point", "points")}</b>
          </li>
        }
      </ul>
      <p>
        "An “or” earns what its best skill does, and an “and” what its weakest does. Required needs count double. The score is your share of all the points."
      </p>
      <p class="muted">
        "The page goes by English words and patterns, so it can misread. Open any skill in the checklist to correct it. Nothing that you write leaves this browser."
      </p>
      <button on.click={on.close()}>"Got it"</button>
    </div>
  </dialog.Dialog>
}
