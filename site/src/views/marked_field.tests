import test_tabs { css, open_tab, wait }
import ../page_helpers { open_with }

with test_tabs

test "the letter's words are colored by what they earn" {
  tab = open_tab("/")
  expect tab.texts(css(".paper mark.evidenced")) == ["SQL", "Python"]
  expect tab.texts(css(".paper mark.support")) == ["used", "18%"]
  expect tab.texts(css(".paper mark.claimed")) == ["communicator", "mentoring"]
  expect tab.texts(css(".paper mark.denied")) == ["Spark"]
}

test "the posting shows which of its words were taken as skills" {
  tab = open_with("• Café work or baking\n• Strong math\n• French is a plus", "")
  tab.click("Posting")
  expect tab.texts(css("mark.required")) == ["Café", "baking", "math"]
  expect tab.texts(css("mark.preferred")) == ["French"]
  expect tab.texts(css(".hint b")) == ["2 required", "1 preferred"]
  tab.click("Résumé")
  tab.type("Your résumé", "Baked 200 loaves a day")
  expect tab.texts(css(".source mark.evidenced")) == ["Baked"]
}

test "the colors follow their words when the window changes" {
  tab = open_with("SQL", "{"Hello there. ".repeat(3)}Hi. I know SQL.")
  expect tab.bounding_box(css(".paper mark")).y - tab.bounding_box("Your letter").y < 60.0
  tab.resize(240, 800)
  wait(100ms)
  mark = tab.bounding_box(css(".paper mark"))
  expect mark.x + mark.width < 240.0
}
