fn picked(sentence: Str, is_wanted: fn([Token], Int) -> Bool) -> List<Text> {
  words = tokens.tokenize(sentence)
  var found = List<Text>()
  for at, word in words {
    if is_wanted(words, at) { found.push(word.text) }
  }

  found
}

expect picked("I built it, and quickly shipped it", is_action) == ["built", "shipped"]
expect picked("Triaged patients", is_action) == ["triaged"]
expect picked("My rewrite saved a lot", is_action) == ["saved"]
expect picked("I can cut costs, and hope to cut more", is_action).is_empty()
expect picked("I manage a ward", is_action) == ["manage"]
expect picked("Experienced, detail-oriented and highly motivated", is_action).is_empty()
expect picked("I hope to lead, and would have built it", is_action).is_empty()
expect picked("I know distributed systems", is_action).is_empty()

expect picked("up 40%, saving £2M for 12 teams", is_result) == ["40%", "£2m", "12"]
expect picked("I doubled sales, and won an award", is_result) == ["doubled", "award"]
expect picked("Served 2000 guests in 2019", is_result) == ["2000"]
expect picked("I cut the wait by 3 months", is_result) == ["3"]
expect picked("I used Python 3 for 5+ years, and SQL for six years", is_result).is_empty()
expect picked("I worked there 2019-2022, until June 5", is_result).is_empty()
