// The posting's needs, each with how well the letter covers it.
import icons { Icon }
import ../analysis
import ../rules/coverage { Level, standing_of }
import ../rules/needs { Priority }
import ../rules/report { Row }

pub view Checklist() {
  if analysis.rows.is_empty() {
    <p class="empty">
      "Paste a job posting under Posting, and what it asks for will be listed here."
    </p>
  }
  for priority in Priority.all { <Group priority={priority}/> }
}

view Group(priority: Priority) {
  live rows = analysis.rows.filter(row => row.priority == priority)

  if not @rows.is_empty() {
    <section class="group {priority.name}">
      <h2>
        "{priority.label} "
        <small>"{report.count_at(@rows, :evidenced)} of {@rows.size} evidenced"</small>
      </h2>
      <ul>
        for i, row in @rows key i { <NeedRow row={row}/> }
      </ul>
    </section>
  }
}

view NeedRow(row: Row) {
  <li class="need {row.level.name}">
    <LevelIcon level={row.level}/>
    <div class="wording">
      for i, part in row.need.parts() key i {
        match part {
          :skill(skill) => <span class="skill {standing_of(skill.id, analysis.findings).name}">
            {skill.label}
          </span>
          :word_and => <i>" and "</i>
          :word_or => <i>" or "</i>
          :open => <span class="bracket">"("</span>
          :close => <span class="bracket">")"</span>
        }
      }
    </div>
    <span class="level">{row.level.label}</span>
  </li>
}

view LevelIcon(level: Level) {
  <span class="level-icon">
    match level {
      :evidenced => <Icon name={icons.circle_check}/>
      :claimed => <Icon name={icons.contrast}/>
      :left_out => <Icon name={icons.circle_dashed}/>
    }
  </span>
}
