// Ranks a résumé's lines by how much each would add to the letter.
import ../text/sentences
import ../text/spans { Span }
import ./coverage { Finding, Level, level_of, points }
import ./lexicon { Lexicon }
import ./needs { Need, Requirement, Skill }
import ./reading

pub data Line { span: Span, findings: List<Finding> }

// The résumé's lines that are fit to quote. A job title or a list of keywords isn't.
pub fn quotable_lines(resume: Str, lexicon: Lexicon) -> List<Line> {
  var lines = List<Line>()
  for span in sentences.passages(resume, :list) {
    read = sentences.sentences_in(resume, span)
      .map(sentence => reading.read_sentence(resume, sentence, lexicon))
    if read.any(sentence => sentence.action is not none or sentence.outcome is not none) {
      lines.push(Line { span, findings: reading.findings_in(read) })
    }
  }

  lines
}

// `needs` counts the requirements that would become evidenced. `skills` has those that would be
// better supported, which includes one half of an "and".
pub data Gain { needs: Int, points: Int, skills: List<Skill> }

pub data Suggestion { quote: Text, line: Line, gain: Gain }

pub fn gain_from(line: Line, requirements: [Requirement], said: [Finding]) -> Gain {
  claim result.needs == requirements.count(wanted => is_newly_covered(wanted.need, said, line))
  claim result.needs == 0 or not result.skills.is_empty()

  after = said + line.findings
  Gain {
    needs: requirements.count(
      wanted => level_of(wanted.need, said) != :evidenced
        and level_of(wanted.need, after) == :evidenced
    ),
    points: points(requirements, after) - points(requirements, said),
    skills: needs.distinct(
      requirements.flat_map(wanted => helped_skills(wanted.need, said, after, :left_out))
    ),
  }
}

// A skill is no help unless it beats `floor`, which is what the other side of its "or" already has.
fn helped_skills(need: Need, before: [Finding], after: [Finding], floor: Level) -> List<Skill> {
  // A need can't get better unless one of its skills does.
  claim if level_of(need, after).credit > max(floor.credit, level_of(need, before).credit) {
    not result.is_empty()
  }

  bar = coverage.stronger(floor, level_of(need, before))
  match need {
    :skill(skill) => if level_of(need, after).credit > bar.credit { [skill] } else { [] }
    :both(left, right) | :either(left, right) =>
      helped_skills(left, before, after, bar) + helped_skills(right, before, after, bar)
  }
}

// What it means for a line to cover a remaining need. Only claims use this.
fn is_newly_covered(need: Need, said: [Finding], line: Line) -> Bool {
  level_of(need, said + line.findings) == :evidenced and level_of(need, said) != :evidenced
}

// The lines that would help, best first.
pub fn suggest(
  resume: Str,
  lines: [Line],
  requirements: [Requirement],
  said: [Finding],
) -> List<Suggestion> {
  // Every suggestion is word for word from the résumé.
  claim every offer in result { appears_at(resume, offer.quote, offer.line.span.start) }
  claim every offer in result {
    lines.has(offer.line) and offer.quote == offer.line.span.text_in(resume)
  }

  // What it's said to cover is what it would cover.
  claim every offer in result {
    offer.gain.needs
      == requirements.count(wanted => is_newly_covered(wanted.need, said, offer.line))
  }

  claim every offer in result { not offer.gain.skills.is_empty() }

  // No line that would help is left out, and none covers more needs than the first.
  claim every line in lines {
    if not gain_from(line, requirements, said).skills.is_empty() {
      any offer in result { offer.line == line }
    }
  }

  claim every offer in result { offer.gain.needs <= result[0].gain.needs }
  claim every line in lines {
    if gain_from(line, requirements, said) returns gained {
      gained.needs <= (result.first()?.gain.needs else 0)
    }
  }

  var offers = List<Suggestion>()
  for line in lines {
    gain = gain_from(line, requirements, said)
    if not gain.skills.is_empty() {
      offers.push(Suggestion { quote: line.span.text_in(resume), line, gain })
    }
  }

  offers.sort_by(offer => (-offer.gain.needs, -offer.gain.points, -offer.gain.skills.size))
  offers
}
