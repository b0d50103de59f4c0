// Works out how a list's "and"s, "or"s and commas group its skills.
import ./needs { Need, skills_of }
import ./phrases { Conjunction, Joint, Phrase }

// How tightly a joint holds its neighbors, from the loosest. "SQL and Python or R" nearly always
// asks for SQL and one of the others, so "or" is tighter than "and".
type Grip = colon | pause | link | word_and | word_or

data Operator { conjunction: Conjunction, grip: Grip }

// The "and" or "or" between each skill of a need and the next.
pub spec fn conjunctions_of(need: Need) -> [Conjunction] {
  match need {
    :skill(_) => []
    :both(left, right) => conjunctions_of(left) + [Conjunction.all] + conjunctions_of(right)
    :either(left, right) => conjunctions_of(left) + [Conjunction.any] + conjunctions_of(right)
  }
}

// Whether no "and" is inside an "or", as in "SQL and (Python or R)".
spec fn is_and_of_ors(need: Need) -> Bool {
  match need {
    :both(left, right) => is_and_of_ors(left) and is_and_of_ors(right)
    else => not conjunctions_of(need).has(:all)
  }
}

// Whether it has no "such as", "one of" or brackets.
pub spec fn is_plain(phrases: [Phrase]) -> Bool {
  every phrase in phrases { phrase.opens == :nothing and phrase.details.is_empty() }
}

// Whether it reads as "A, B or C" or as "A, B, and C" does, with this as its last word. In "A, B or
// similar, and C", one series has ended before the last word.
pub spec fn is_series(phrases: [Phrase], word: Conjunction) -> Bool {
  phrases.size > 1
    and (every at in 1..phrases.size - 1 {
      phrases[at].joint == :comma and not phrases[at].ends_options
    })
    and phrases[phrases.size - 1].joint is :word(last) | :pause(last)
    and last == word
}

pub fn group(phrases: [Phrase]) -> Need? {
  claim (result is none) == phrases.is_empty()

  // No skill is lost, and each "and" or "or" stays between the skills where it was written.
  claim if is_plain(phrases) and result is some(need) {
    skills_of(need) == phrases.map(phrase => phrase.skill)
  }

  claim if is_plain(phrases) and result is some(need) {
    every at in 1..phrases.size {
      match phrases[at].joint {
        :word(written) | :pause(written) => conjunctions_of(need).get(at - 1) == written
        :slash => conjunctions_of(need).get(at - 1) == :any
        :colon | :link => conjunctions_of(need).get(at - 1) == :all
        :comma => true
      }
    }
  }

  // The commas of a series all mean what its last word does.
  claim every word: Conjunction {
    if is_plain(phrases) and is_series(phrases, word) and result is some(need) {
      every conjunction in conjunctions_of(need) { conjunction == word }
    }
  }

  // With just those words to go by, "or" is the tighter. Four skills may be two pairs, as below.
  claim if is_plain(phrases) and phrases.size != 4 and result is some(need) {
    if every at in 1..phrases.size { phrases[at].joint is :word(_) } { is_and_of_ors(need) }
  }

  kept = with_options_joined(phrases)
  if kept.is_empty() { return none }
  joints = kept[1..].map(phrase => phrase.joint)
  var operators = List.filled_by(joints.size, i => operator_at(kept, i + 1))

  // "Python and Django or Ruby and Rails" offers two pairs.
  if joints is [first, :word(:any), last] and first == last and first is :link | :word(:all) {
    operators[1].grip = :pause
  }

  tree(kept, operators)
}

// "A warehouse such as Snowflake or BigQuery" is met by any of the three, and so is "one of A, B
// and C". But "BI such as Tableau and Looker" needs both examples, which then stand for their
// category.
fn with_options_joined(phrases: [Phrase]) -> List<Phrase> {
  claim result.is_empty() == phrases.is_empty()
  claim if is_plain(phrases) { result == phrases }

  var kept = List<Phrase>(), is_in_options = false
  for i, phrase in phrases {
    invariant if is_plain(phrases) { kept == phrases[..i] and not is_in_options }

    var joint = phrase.joint
    if phrase.opens != :nothing {
      is_in_options =
        phrase.opens == :choice or phrase.ends_options or list_conjunction(phrases[i + 1..]) != :all
      if joint == :link {
        joint = if is_in_options { :word(:any) } else { kept.pop()?.joint else :link }
      }
    } else if is_in_options {
      if joint is :comma | :word(_) or is_last_comma(phrases, i) { joint = :word(:any) }
      is_in_options = phrase.joint == :comma
    }

    if phrase.ends_options { is_in_options = false }
    kept.push(Phrase { ..phrase, joint })
  }

  kept
}

// The word that ends a list, and so says what its commas mean.
fn list_conjunction(rest: [Phrase]) -> Conjunction? {
  for phrase in rest {
    match phrase.joint {
      :word(conjunction) | :pause(conjunction) => return conjunction
      :colon | :link => return none
      :comma | :slash => if phrase.ends_options { return :any }
    }
  }

  none
}

// Whether the pause before a phrase is just the last comma of a list, as in "SQL, R, or Go".
fn is_last_comma(phrases: [Phrase], at: Int) -> Bool {
  phrases[at].joint is :pause(_)
    and not phrases[at - 1].ends_options
    and phrases[1..at].last_where(phrase => phrase.joint != :slash)?.joint == :comma
}

fn operator_at(phrases: [Phrase], at: Int) -> Operator {
  match phrases[at].joint {
    :comma => in_list(list_conjunction(phrases[at..]) else :all)
    :slash => in_list(:any)
    :word(conjunction) => in_list(conjunction)
    :pause(conjunction) if is_last_comma(phrases, at) => in_list(conjunction)
    :pause(conjunction) => Operator { conjunction, grip: :pause }
    // In "SQL, or Python: Django", the colon is only Python's.
    :colon if not phrases[1..at].any(phrase => phrase.joint is :pause(_)) => Operator {
      conjunction: :all,
      grip: :colon,
    }
    :colon | :link => Operator { conjunction: :all, grip: :link }
  }
}

fn in_list(conjunction: Conjunction) -> Operator {
  Operator { conjunction, grip: if conjunction == :all { :word_and } else { :word_or } }
}

// Each operator stands between two of the phrases.
fn tree(phrases: [Phrase], operators: [Operator]) -> Need {
  require phrases.size == operators.size + 1
  spec is_flat = every phrase in phrases { phrase.details.is_empty() }
  claim if is_flat { skills_of(result) == phrases.map(phrase => phrase.skill) }
  claim if is_flat {
    conjunctions_of(result) == operators.map(operator => operator.conjunction)
  }

  claim if is_flat and every operator in operators { operator == in_list(operator.conjunction) } {
    is_and_of_ors(result)
  }

  // Of the loosest, the one nearest the middle is taken, which keeps a long list's tree shallow.
  positions = List.filled_by(operators.size, i => i)
  at = positions.min_by(i => (Int(operators[i].grip), (2 * i - operators.size).abs()))
    else return need_of(phrases[0])
  left = tree(phrases[..at + 1], operators[..at])
  right = tree(phrases[at + 1..], operators[at + 1..])
  if operators[at].conjunction == :all { :both(left, right) } else { :either(left, right) }
}

fn need_of(phrase: Phrase) -> Need {
  if phrase.details.is_empty() { return :skill(phrase.skill) }
  :both(
    :skill(phrase.skill),
    group(phrase.details) else panic("a list of skills always has a need"),
  )
}
