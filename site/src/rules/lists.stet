// Works out how a list's "and"s, "or"s and commas group its skills.
import ./needs { Need }
import ./phrases { Conjunction, Joint, Phrase }

// How tightly a joint holds its neighbors, from the loosest. "SQL and Python or R" nearly always
// asks for SQL and one of the others, so "or" is tighter than "and".
type Grip = pause | link | word_and | word_or

data Operator { conjunction: Conjunction, grip: Grip }

pub fn group(phrases: [Phrase]) -> Need? {
  kept = with_options_joined(phrases)
  if kept.is_empty() { return none }
  joints = kept[1..].map(phrase => phrase.joint)
  var operators = List.filled_by(joints.size, i => operator_at(kept, i + 1))

  // "Python and Django or Ruby and Rails" offers two pairs.
  if joints is [first, :word(:any), last] and first == last and first is :link | :word(:all) {
    operators[1].grip = :pause
  }

  tree(kept, operators)
}

// "A warehouse such as Snowflake or BigQuery" is met by any of the three, and so is "one of A, B
// and C". But "BI such as Tableau and Looker" needs both examples, which then stand for their
// category.
fn with_options_joined(phrases: [Phrase]) -> List<Phrase> {
  var kept = List<Phrase>(), is_in_options = false
  for i, phrase in phrases {
    var joint = phrase.joint
    if phrase.opens != :nothing {
      is_in_options =
        phrase.opens == :choice or phrase.ends_options or list_conjunction(phrases[i + 1..]) != :all
      if joint == :link {
        joint = if is_in_options { :word(:any) } else { kept.pop()?.joint else :link }
      }
    } else if is_in_options {
      if joint is :comma | :word(_) or is_last_comma(phrases, i) { joint = :word(:any) }
      is_in_options = phrase.joint == :comma
    }

    if phrase.ends_options { is_in_options = false }
    kept.push(Phrase { ..phrase, joint })
  }

  kept
}

// The word that ends a list, and so says what its commas mean.
fn list_conjunction(rest: [Phrase]) -> Conjunction? {
  for phrase in rest {
    match phrase.joint {
      :word(conjunction) | :pause(conjunction) => return conjunction
      :link => return none
      :comma | :slash => if phrase.ends_options { return :any }
    }
  }

  none
}

// Whether the pause before a phrase is just the last comma of a list, as in "SQL, R, or Go".
fn is_last_comma(phrases: [Phrase], at: Int) -> Bool {
  phrases[at].joint is :pause(_)
    and not phrases[at - 1].ends_options
    and phrases[1..at].last_where(phrase => phrase.joint != :slash)?.joint == :comma
}

fn operator_at(phrases: [Phrase], at: Int) -> Operator {
  match phrases[at].joint {
    :comma => in_list(list_conjunction(phrases[at..]) else :all)
    :slash => in_list(:any)
    :word(conjunction) => in_list(conjunction)
    :pause(conjunction) if is_last_comma(phrases, at) => in_list(conjunction)
    :pause(conjunction) => Operator { conjunction, grip: :pause }
    :link => Operator { conjunction: :all, grip: :link }
  }
}

fn in_list(conjunction: Conjunction) -> Operator {
  Operator { conjunction, grip: if conjunction == :all { :word_and } else { :word_or } }
}

// Each operator stands between two of the phrases.
fn tree(phrases: [Phrase], operators: [Operator]) -> Need {
  // Of the loosest, the one nearest the middle is taken, which keeps a long list's tree shallow.
  positions = List.filled_by(operators.size, i => i)
  at = positions.min_by(i => (Int(operators[i].grip), (2 * i - operators.size).abs()))
    else return :skill(phrases[0].skill)
  left = tree(phrases[..at + 1], operators[..at])
  right = tree(phrases[at + 1..], operators[at + 1..])
  if operators[at].conjunction == :all { :both(left, right) } else { :either(left, right) }
}
