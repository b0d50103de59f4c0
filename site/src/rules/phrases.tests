import ../text/tokens { tokenize }
import ./helpers { shown }
import ./synonyms

fn phrases_in(text: Str) -> List<Phrase> { find_phrases(tokenize(text), text) }

fn labels(text: Str) -> List<Text> { phrases_in(text).map(phrase => phrase.skill.label) }

fn joints(text: Str) -> List<Joint> { phrases_in(text)[1..].map(phrase => phrase.joint) }

expect labels("5+ years of hands-on experience with SQL") == ["SQL"]
expect labels("Excellent written and verbal communication skills") == ["communication"]
expect labels("A track record of building and maintaining data pipelines") == ["data pipelines"]

expect labels("Writing, attention to detail and ISO 9001")
  == ["Writing", "attention to detail", "ISO 9001"]

expect labels("3 years of relevant experience").is_empty()

expect joints("SQL, R or Go, and C") == [:comma, :word(:any), :pause(:all)]
expect joints("dashboards in Tableau/Looker") == [:link, :slash]
expect phrases_in("BI such as Looker").map(phrase => phrase.opens) == [:nothing, :examples]
expect joints("experience with R or experience with Go") == [:word(:any)]

test "two wordings of a skill have one id" {
  expect phrases_in("Mentoring")[0].skill.id == phrases_in("mentorship")[0].skill.id
}

test "every skill that the page knows by name is read whole from a posting" {
  terms = synonyms.starter_groups().flat_map(group => group.terms)
  cut = terms.filter(
    term => phrases_in("Strong {term} skills").map(phrase => phrase.skill.id)
      != [skill_id(tokenize(term))]
  )
  expect cut == []
}

test "deep learning isn't just learning, nor user experience just users" {
  expect shown("- deep learning\n- user experience", "I learned why 300 users left.")
    == "deep learning: Left out. user experience: Left out. Score: 0"
}
