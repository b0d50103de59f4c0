import ./helpers { asked, shown }

test "a need that's asked for again in another order counts once, at the higher priority" {
  expect shown(
    "- Python or SQL\n- Excel\nNice to have\n- SQL or Python",
    "I cut costs by 30% with SQL.",
  ) == "Python or SQL: Left out, Evidenced. Excel: Left out. Score: 50"
}

expect asked("Preferred\n- sql\nRequired\n- SQL\n- Strong SQL") == ["SQL"]
