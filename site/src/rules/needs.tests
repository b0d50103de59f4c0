fn skill(label: Str) -> Need { :skill(Skill { id: label.lower_ascii(), label }) }

fn left_without(labels: List<Text>) -> Text {
  Need.both(skill("SQL"), :either(skill("R"), skill("Go"))).without(labels)?.wording() else ""
}

test left_without {
  []                 => "SQL and (R or Go)"
  ["Git"]            => "SQL and (R or Go)"
  ["SQL"]            => "R or Go"
  ["R"]              => "SQL and Go"
  ["Go"]             => "SQL and R"
  ["Go", "R"]        => "SQL"
  ["Go", "R", "SQL"] => ""
}
