// The posting's needs, each with how well the letter covers it.
import icons { Icon }
import ../analysis
import ../desk
import ../rules/coverage { Level }
import ../rules/needs { Priority }
import ../rules/report { Row }
import ./skill_chip { SkillChip }

pub view Checklist() {
  if analysis.rows.is_empty() {
    <p class="empty">
      "Paste a job posting under Posting, and what it asks for will be listed here."
    </p>
  }
  for priority in Priority.all { <Group priority={priority}/> }
  if not desk.skills_set_aside.is_empty() { <SetAside/> }
}

view SetAside() {
  <section class="group">
    <h2>"Set aside "<small>"not scored"</small></h2>
    <div class="row">
      for label in desk.skills_set_aside {
        <button class="small" aria-label="Bring back {label}" on.click={desk.bring_back(label)}>
          <Icon name={icons.undo_2}/>{label}
        </button>
      }
    </div>
  </section>
}

view Group(priority: Priority) {
  live rows = analysis.rows.filter(row => row.priority == priority)

  if not @rows.is_empty() {
    <section class="group {priority.name}">
      <h2>
        "{priority.label} "
        <small>"{report.count_at(@rows, :evidenced)} of {@rows.size} evidenced"</small>
      </h2>
      <ul>
        for i, row in @rows key i { <NeedRow row={row}/> }
      </ul>
    </section>
  }
}

view NeedRow(row: Row) {
  <li class="need {row.level.name}">
    <LevelIcon level={row.level}/>
    <div class="wording">
      for i, part in row.need.parts() key i {
        match part {
          :skill(skill) => <SkillChip key={skill.id} skill={skill} source={row.source}/>
          :word_and => <i>" and "</i>
          :word_or => <i>" or "</i>
          :open => <span class="bracket">"("</span>
          :close => <span class="bracket closing">")"</span>
        }
      }
    </div>
    <span class="level">{row.level.label}</span>
  </li>
}

view LevelIcon(level: Level) {
  <span class="level-icon">
    match level {
      :evidenced => <Icon name={icons.circle_check}/>
      :claimed => <Icon name={icons.contrast}/>
      :left_out => <Icon name={icons.circle_dashed}/>
    }
  </span>
}
