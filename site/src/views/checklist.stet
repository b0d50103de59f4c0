// The posting's needs and hers, each with how well the letter covers it.
import icons { Icon }
import ../analysis
import ../desk
import ../rules/coverage { Level }
import ../rules/needs { Priority }
import ../rules/report { Row }
import ./changes { ChangeList }
import ./need_editor { NeedEditor }
import ./need_menu { NeedMenu }
import ./skill_chip { SkillChip }
import ./wording { Wording }

pub view Checklist() {
  if analysis.rows.is_empty() {
    <p class="empty">
      if analysis.posted.is_empty() {
        "Paste a job posting under Posting, and what it asks for will be listed here. Or add needs of your own."
      } else {
        "You’ve dropped or set aside all that the posting asks for."
      }
    </p>
  }
  for priority in Priority.all { <Group priority={priority}/> }
  <div class="row adders">
    for priority in Priority.all { <AddButton priority={priority}/> }
  </div>
  if not analysis.entries.is_empty() {
    <section class="group"><h2>"Your changes"</h2><ChangeList/></section>
  }
  if not desk.skills_set_aside.is_empty() { <SetAside/> }
}

view AddButton(priority: Priority) {
  var is_typing = false
  live title = "Add a {priority.name} need"

  <button id="add-{priority.name}" class="ghost small" on.click={@is_typing = true}>
    <Icon name={icons.plus}/>{@title}
  </button>
  if @is_typing {
    <NeedEditor
      title={@title}
      shown={none}
      on.save={
        desk.correct(hers => hers.add(value, priority))
        @is_typing = false
      }
      on.close={@is_typing = false}
    />
  }
}

view SetAside() {
  <section class="group">
    <h2>"Set aside "<small>"not scored"</small></h2>
    <div class="row">
      for label in desk.skills_set_aside {
        <button class="small" aria-label="Bring back {label}" on.click={desk.bring_back(label)}>
          <Icon name={icons.undo_2}/>{label}
        </button>
      }
    </div>
  </section>
}

view Group(priority: Priority) {
  live rows = analysis.rows.filter(row => row.priority == priority)

  if not @rows.is_empty() {
    <section class="group {priority.name}">
      <h2>
        "{priority.label} "
        <small>"{report.count_at(@rows, :evidenced)} of {@rows.size} evidenced"</small>
      </h2>
      <ul>
        for row in @rows { <NeedRow row={row}/> }
      </ul>
    </section>
  }
}

view NeedRow(row: Row) {
  <li class="need {row.level.name}">
    <LevelIcon level={row.level}/>
    <div>
      <Wording need={row.need}>
        view chip(skill) {
          <SkillChip key={skill.id} skill={skill} source={row.source}/>
        }
      </Wording>
      if row.is_hers { <span class="badge">"Yours"</span> }
    </div>
    <div class="standing">
      <span class="level">{row.level.label}</span>
      <NeedMenu row={row}/>
    </div>
  </li>
}

view LevelIcon(level: Level) {
  <span class="level-icon">
    match level {
      :evidenced => <Icon name={icons.circle_check}/>
      :claimed => <Icon name={icons.contrast}/>
      :left_out => <Icon name={icons.circle_dashed}/>
    }
  </span>
}
