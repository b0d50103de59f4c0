fn skill(label: Str) -> Need { :skill(Skill { id: label.lower_ascii(), label }) }

fn left_without(labels: List<Text>) -> Text {
  Need.both(skill("SQL"), :either(skill("R"), skill("Go"))).without(labels)?.wording() else ""
}

test left_without {
  []                 => "SQL and (R or Go)"
  ["Git"]            => "SQL and (R or Go)"
  ["SQL"]            => "R or Go"
  ["R"]              => "SQL and Go"
  ["Go"]             => "SQL and R"
  ["Go", "R"]        => "SQL"
  ["Go", "R", "SQL"] => ""
}

expect left_without(["sql", "GO"]) == "R"

test "needs are the same whatever their capitals, or the order within an and or an or" {
  (a, b, c) = (skill("Éclairs"), skill("R"), skill("Go"))
  expect a.key() == skill("éCLAIRS").key()
  expect Need.both(a, :both(b, c)).key() == Need.both(:both(c, a), b).key()
  expect Need.both(a, :either(b, c)).key() == Need.both(:either(c, b), a).key()
  expect skill("Lean “Six\n  Sigma").key() == skill("Lean Six Sigma").key()
}

test "needs that differ in more than capitals and order aren't the same" {
  (a, b, c) = (skill("health"), skill("safety"), skill("Go"))
  different: List<Need> = [
    a, skill("healths"), skill("health and safety"), skill("health safety"), :both(a, a),
    :both(a, b), :either(a, b), :both(a, :either(b, c)), :either(:both(a, b), c),
    :both(b, :either(a, c)), :both(a, :both(b, c)),
  ]
  expect Set.of(different.map(need => need.key())).size == different.size
}
