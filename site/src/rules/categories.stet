// Tells a category or a label from a skill, before a colon or a bracket. In doubt it's a skill,
// since she'll notice a need that's wrong sooner than one that's missing.
import ../text/little_words { is_little_or_mark }
import ../text/tokens { Token }
import ../text/word_lists { word_set }
import ./posting_words

// Whatever ends in one of these is a kind of thing, as "a BI tool" is.
const kinds = word_set("""
  area areas broker brokers certifications cms crm crms database databases discipline environment
  environments erp field fields framework frameworks language languages libraries library
  methodologies methodology orchestrator package packages platform platforms provider providers
  queue queues software stack store stores system technologies technology tool tooling toolkit tools
  tracker warehouse warehouses
  """)

// These only make a label by themselves, so "Google Cloud" and "special education" are skills.
const labels = word_set("""
  abilities academic additional applications attributes availability back back-end backend
  certificates certification clearance cloud coding competencies computer contact core credentials
  data date day deadline department desirables domain duration duties education educational
  employment end examples extra extras front front-end frontend general hard important industry
  infrastructure job key licence licences license licenses licensure main misc miscellaneous note
  notes operating option os personal physical please position prerequisites programming
  qualification qualifications qualities reporting reports requirements responsibilities scripting
  services soft start status step summary systems tasks team tech technical title traits type web
  """)

// Whether the words name a category or a label, or nothing at all.
pub fn is_category(words: [Token]) -> Bool {
  name = words.filter(word => kinds.has(word.text) or not is_filler(word))
  if name.all(word => labels.has(word.text) or kinds.has(word.text)) { return true }

  // With a capital, as in "Google Cloud Platform", it's part of a product's name.
  last = name[name.size - 1]
  kinds.has(last.text)
    and not (last.is_capitalized and last.text is "database" | "framework" | "platform")
}

fn is_filler(word: Token) -> Bool {
  is_little_or_mark(word)
    or word.text.trim_suffix("+").to_int() is not none
    or posting_words.padding.has(word.text)
}
