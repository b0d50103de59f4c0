import ../analysis
import ../rules/coverage { Level }
import ../rules/report

// The share of each arc that's drawn, which leaves a gap before the next.
const arc_fill = 0.9

pub view Score() {
  <section class="score" aria-label="Coverage score">
    <div class="dial">
      <svg viewBox="0 0 40 40" aria-hidden="true">
        if analysis.rows.is_empty() { <circle class="left_out" cx="20" cy="20" r="17"/> }
        for i, arc in report.arcs(analysis.rows) key i {
          <circle
            class="arc {arc.level.name}"
            cx="20"
            cy="20"
            r="17"
            pathLength="100"
            stroke-dasharray="{(arc.size * arc_fill).to_fixed(1)} 100"
            stroke-dashoffset="-{arc.start.to_fixed(1)}"
          />
        }
      </svg>
      <p role="status"><strong id="score">"{analysis.score}"</strong>" of 100"</p>
    </div>
    <ul class="tally">
      for level in Level.all.reversed() {
        <li class={level.name}>
          <b>"{report.count_at(analysis.rows, level)}"</b>" {level.label.lower_ascii()}"
        </li>
      }
    </ul>
  </section>
}
