// Reduces an English word to a stem that its other forms share. It's gentler than Porter's stemmer,
// since a posting is full of names, and "Looker" mustn't match "I look forward".

// The forms that no suffix explains. Each family's stem is its first word.
const families = """
  account accounts, accounting accountant accountants,
  administer administers administered administering administration administrative administrator,
  analyze analyzes analyzed analyzing analyse analysed analysing analysis analyses analyst analysts
  analytic analytics analytical,
  architect architects architected architecting architecture architectures,
  build builds building built, buy buys buying bought, certify certified certificate certificates
  certification certifications, finance finances financial, grow grows growing grew grown growth,
  lead leads leading led leader leaders leadership, license licenses licensed licence licensure,
  maintain maintains maintained maintaining maintenance, marketing marketer marketers marketed,
  run runs running ran, sell sells selling sold sale sales, speak speaks speaking spoke spoken speaker,
  statistic statistics statistical statistician, strategy strategies strategic strategist,
  teach teaches teaching taught teacher, use uses used using,
  write writes writing wrote written writer
  """

const family_stems = stems_by_form(families)

// People who are named for what they do, as a manager manages.
const roles: List<Text> = [
  "auditor", "designer", "developer", "editor",
  "manager", "planner", "presenter", "programmer", "recruiter", "researcher", "solver",
  "supervisor", "tester", "trainer",
]

fn stems_by_form(listed: Str) -> Map<Text, Text> {
  var stems = Map<Text, Text>()
  for family in listed.split(',') {
    forms = family.words().list()
    for form in forms { stems[form] = forms[0] }
  }

  stems
}

// `word` has to be in lower case.
pub fn stem(word: Str) -> Text {
  if family_stems.get(word) is some(known) { return known }
  if word.size <= 3 or not word.bytes.all(c => c is 'a'..='z') { return word }

  evened(without_derivation(without_tense(singular(word))))
}

fn singular(word: Str) -> Str {
  if word.ends_with("ss") or word.ends_with("us") { word } else { word.trim_suffix("s") }
}

fn without_tense(word: Str) -> Str {
  if word.ends_with("eed") { return word }
  shortened(word, "ing", 3) else shortened(word, "ed", 3) else word
}

fn without_derivation(word: Str) -> Str {
  if roles.has(word) { return word[..word.size - 2] }
  for suffix in ["ation", "ative", "ator", "ate", "at", "ship", "ment", "ion"] {
    if shortened(word, suffix, 5) is some(root) { return without_derivation(root) }
  }

  word
}

// Evens out the spellings that change with a suffix or a country: plan(n)ing, cod(e)ing,
// quer(y/i)es and optimi(s/z)e.
fn evened(root: Str) -> Text {
  bare = shortened(root, "e", 3) else root
  if shortened(bare, "y", 3) is some(start) { return "{start}i" }
  if shortened(bare, "iz", 3) is some(start) { return "{start}is" }
  last = bare.size - 1
  if last >= 3 and bare[last] == bare[last - 1] { bare[..last] } else { bare }
}

// Takes off a suffix, if that leaves at least `least` letters.
fn shortened(word: Str, suffix: Str, least: Int) -> Str? {
  root = try word.strip_suffix(suffix)
  if root.size >= least { root } else { none }
}
