import ./needs { Skill }

fn skill(id: Str) -> Need { :skill(Skill { id, label: id }) }

fn found(skill_id: Str, standing: Standing) -> Finding { Finding { skill_id, standing } }

test "either skill satisfies an or, and an and needs both" {
  findings = [found("sql", :evidenced), found("r", :claimed)]
  expect level_of(:either(skill("go"), skill("sql")), findings) == :evidenced
  expect level_of(:both(skill("go"), skill("sql")), findings) == :left_out
  expect level_of(:both(skill("r"), skill("sql")), findings) == :claimed
}

test "a denial outweighs a claim, and evidence outweighs a denial" {
  expect standing_of("r", [found("r", :denied), found("r", :claimed)]) == :denied
  expect standing_of("r", [found("r", :evidenced), found("r", :denied)]) == :evidenced
}

test "a required need is worth two preferred ones, and evidence three claims" {
  requirements = [
    Requirement { need: skill("sql"), priority: :required },
    Requirement { need: skill("r"), priority: :preferred },
  ]
  expect score(requirements, [found("sql", :evidenced)]) == 66
  expect score(requirements, [found("r", :evidenced)]) == 33
  expect score(requirements, [found("sql", :claimed)]) == 22
  expect score(requirements, [found("sql", :named), found("r", :denied)]) == 0
  expect score([], [found("sql", :evidenced)]) == 0
}
