test "a verb for something that she did or does opens a deed of hers" {
  expect opens_with_her_deed(
    each(
      "Tuned 9 SQL jobs",
      "tuned 9 SQL jobs",
      "Built Kafka pipelines for 12 teams",
      "Co-led 3 SQL migrations",
      "Designed and built 9 SQL jobs",
      "Manage 12 SQL analysts",
      "Co-manage SQL analysts",
      "Implement SQL checks for 9 teams",
      "Spent $2M on Kafka",
      "Fine-tuned 3 models",
      "Served as SQL lead for 3 teams",
      "Reduced costs by 30%",
      "Led design of 3 SQL systems",
      "Improved support by 30%",
      "Coached 4 analysts, two of whom were promoted",
    )
  )
}

test "a word such as Successfully may come before the verb" {
  adverb = each("Successfully", "Currently", "Personally", "Single-handedly", "Also quickly", "Now")
  expect opens_with_her_deed("{adverb} {each("migrated", "maintain", "co-led")} 40 services")
  expect not opens_with_her_deed("{adverb} {each("promoted to lead", "mentored by 3 experts")}")
}

test "something that was done to her isn't her deed" {
  expect not opens_with_her_deed(
    each(
      "Awarded 3 prizes for SQL reports",
      "Promoted to team lead after cutting costs 30% with SQL",
      "Promoted 3 times",
      "Re-elected 3 times",
      "Named SQL analyst of the year",
      "Mentored by 3 SQL experts",
      "Co-mentored by 3 SQL experts",
      "Coached and mentored weekly by 3 SQL experts",
      "Built 3 SQL apps and awarded 2 prizes",
    )
  )
}

test "a title, a name or a label isn't her deed" {
  expect not opens_with_her_deed(
    each(
      "Certified Kafka Developer with 2 awards",
      "Certi\u{fb01}ed Kafka Developer with 2 awards",
      "Experienced SQL analyst with 2 awards",
      "Professionally Managed Accounts, 3 awards",
      "United Airlines saved 30% with my SQL",
      "Kelly managed 3 SQL jobs",
      "Fred's team ran 3 SQL jobs",
      "LED lighting saved 30%",
      "Cut of 30% in SQL costs",
      "Published: 3 SQL books",
      "“Built to Last” won 2 awards",
    )
  )
}

test "a word that goes either way is a deed only before a number or a word like the" {
  (deed, other) = each(
    ("Lead 12 SQL analysts", "Lead SQL developer for 3 teams"),
    ("Support a team of 12", "Support tickets fell by 30%"),
    ("Design and build Kafka pipelines", "Coach and mentor to 3 analysts"),
    ("Hired and trained analysts", "Hired as 1 of 3 analysts"),
    ("Help 300 SQL users", "Help desk analyst for 300 SQL users"),
    ("Increase the uptime by 3%", "Increase in uptime of 3%"),
    ("Distributed 300 laptops", "Distributed systems engineer"),
  )
  expect opens_with_her_deed(deed) and not opens_with_her_deed(other)
}

test "a form of a verb that can't follow I opens no deed" {
  expect not opens_with_her_deed("{each("Manages", "Managing", "Written", "Overseen")} 9 SQL jobs")
}

test "a sentence with no verb opens no deed" {
  expect not opens_with_her_deed(
    each("", ".", "é", "Successfully", "The pipeline cut 40%", "9 jobs")
  )
}
