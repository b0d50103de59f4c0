// All that follows from the texts. Each value is worked out again only when its own inputs change,
// so a keystroke in the letter doesn't reread the posting or the résumé.
import ./desk
import ./rules/coverage
import ./rules/lexicon { Lexicon }
import ./rules/posting
import ./rules/reading
import ./rules/report
import ./rules/suggestions { Suggestion }
import ./thesaurus

live all_asks = posting.read_posting(desk.posting)
pub live asks = posting.without_skills(@all_asks, desk.skills_set_aside)
live requirements = @asks.map(ask => ask.requirement)
live skills = @requirements.flat_map(wanted => wanted.need.skills())

// A skill that's set aside is still read, or else a denial of it could fall on its neighbor.
live lexicon = Lexicon(@all_asks.flat_map(ask => ask.requirement.need.skills()), thesaurus.groups)

pub live sentences = reading.narrowed_to(@skills, reading.read_text(desk.letter, :prose, @lexicon))
pub live findings = reading.findings_in(@sentences)
pub live rows = report.rows(desk.posting, @asks, @findings)
pub live score = coverage.score(@requirements, @findings)

pub live resume_sentences =
  reading.narrowed_to(@skills, reading.read_text(desk.resume, :list, @lexicon))

live resume_lines = suggestions.quotable_lines(desk.resume, @lexicon)
pub live offers = suggestions.suggest(desk.resume, @resume_lines, @requirements, @findings)

pub fn score_with(offer: Suggestion) -> Int {
  var after = copy @findings
  after.extend(offer.line.findings)
  coverage.score(@requirements, after)
}
