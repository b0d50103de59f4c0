import ./helpers { shown }

fn picked(sentence: Str, is_wanted: fn([Token], Int) -> Bool) -> List<Text> {
  words = tokens.tokenize(sentence)
  var found = List<Text>()
  for at, word in words {
    if is_wanted(words, at) { found.push(word.text) }
  }

  found
}

expect picked("I built it, and quickly shipped it", is_action) == ["built", "shipped"]
expect picked("Triaged patients", is_action) == ["triaged"]
expect picked("My rewrite saved a lot", is_action) == ["saved"]
expect picked("I can cut costs, and hope to cut more", is_action).is_empty()
expect picked("I manage a ward", is_action) == ["manage"]
expect picked("Experienced, detail-oriented and highly motivated", is_action).is_empty()
expect picked("I hope to lead, and would have built it", is_action).is_empty()
expect picked("I know distributed systems", is_action).is_empty()

expect picked("up 40%, saving £2M for 12 teams", is_result) == ["40%", "£2m", "12"]
expect picked("I doubled sales, and won an award", is_result) == ["doubled", "award"]
expect picked("Served 2000 guests in 2019", is_result) == ["2000"]
expect picked("I cut the wait by 3 months", is_result) == ["3"]
expect picked("I used Python 3 for 5+ years, and SQL for six years", is_result).is_empty()
expect picked("I worked there 2019-2022, until June 5", is_result).is_empty()

test "a date, a version or a length of service isn't a result" {
  letter = each(
    "I used python 3.",
    "I used Python 2 and 3.",
    "I used Python for 3 to 5 years.",
    "I used Python from 06/2019 to 08/2021.",
  )
  expect shown("- Python", letter) == "Python: Claimed. Score: 33"
}

expect shown("- SQL", "I trained twenty-five analysts in SQL.") == "SQL: Evidenced. Score: 100"

fn spelled(n: Int) -> Text {
  small = "zero one two three four five six seven eight nine ten eleven twelve thirteen fourteen "
    + "fifteen sixteen seventeen eighteen nineteen"
  tens = "twenty thirty forty fifty sixty seventy eighty ninety".words().list()
  if n < 20 { return small.words().list()[n] }
  if n % 10 == 0 { tens[n / 10 - 2] } else { "{tens[n / 10 - 2]}-{spelled(n % 10)}" }
}

test "in digits or in words, a count of things is a result, and a length of service isn't" {
  n = each(2..98)
  (low, high) = each(("{n}", "{n + 1}"), (spelled(n), spelled(n + 1)))
  for amount in [low, "{low} to {high}", "{low} or {high}", "{low}–{high}", "{low} and a half"] {
    expect not picked("I sold {amount} tons", is_result).is_empty()
    for unit in ["years", "months", "weeks"] {
      expect picked("I used it for {amount} {unit}", is_result) == []
      expect not picked("I cut the wait by {amount} {unit}", is_result).is_empty()
    }
  }
}

test "however a date is written, it isn't a result, and hides none" {
  date = each(
    "in 2019",
    "in 2019-21",
    "in 2019–21",
    "in 06/2019",
    "on 5/6/2019",
    "on 5 June",
    "on June 5",
    "on the 5th of June",
    "in the 2010s",
    "from 06/2019 to 08/2021",
  )
  expect picked("I used it {date}", is_result) == []
  expect picked("I used it {date} — 40 teams did too", is_result) == ["40"]
}

test "an opening word isn't an action for ending in ed" {
  letter = each("Indeed, I know 3 dialects of SQL.", "Based in Leeds, I know 3 dialects of SQL.")
  expect shown("- SQL", letter) == "SQL: Claimed. Score: 33"
}

test "wherever a verb could stand, only a deed is an action" {
  frame = each("X", "I X", "Also, X", "I really X", "a plan that X")
  others = "indeed speed succeed exceed proceed feed need hundred based located attached enclosed"
  for word in others.words() { expect picked(frame.replace("X", word), is_action) == [] }
  for deed in "agreed freed guaranteed succeeded exceeded sent chose fixed".words() {
    expect picked(frame.replace("X", deed), is_action) == [deed]
  }
}
