test "the forms of a word share a stem" {
  forms = each(
    "manage manages managed managing management manager managers",
    "mentor mentors mentored mentoring mentorship",
    "communicate communicated communicating communication communicator",
    "present presented presenting presentation presentations presenter",
    "document documents documented documentation",
    "experiment experiments experimented experimentation",
    "optimize optimised optimizing optimisation",
    "plan plans planned planning planner",
    "model models modeled modelling",
    "query queries queried querying",
    "code coded coding",
    "process processes processed",
    "supervise supervised supervision supervisor",
    "lead led leadership",
    "analysis analysed analytical",
    "api apis",
  )
    .words()
    .list()
  for form in forms { expect stem(form) == stem(forms[0]) }
}

test "words that only look alike are kept apart" {
  (a, b) = each(
    ("looker", "look"),
    ("docker", "dock"),
    ("java", "javascript"),
    ("scala", "scale"),
    ("experience", "experiment"),
    ("accounting", "accounts"),
    ("marketing", "market"),
    ("community", "communication"),
    ("c", "c++"),
    ("excel", "excellent"),
  )
  expect stem(a) != stem(b)
}

test "any word has a stem" (word: Text) { expect stem(word).is_empty() == word.is_empty() }
