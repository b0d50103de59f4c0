// All that follows from the texts. Each value is worked out again only when its own inputs change,
// so a keystroke in the letter doesn't reread the posting or the résumé.
import ./desk
import ./rules/draft { Draft }
import ./rules/first_person
import ./rules/insertion { Insertion }
import ./rules/lexicon { Lexicon }
import ./rules/posting
import ./rules/reading
import ./rules/report
import ./rules/suggestions
import ./thesaurus

pub live posted = posting.read_posting(desk.posting)
pub live asks = desk.corrected.checklist(@posted, desk.skills_set_aside)
live requirements = @asks.map(ask => ask.requirement)
live skills = @requirements.flat_map(wanted => wanted.need.skills())
live lexicon = Lexicon(desk.corrected.skills_to_read(@posted), thesaurus.groups)

live letter = Draft(desk.letter, @lexicon)
pub live sentences = reading.narrowed_to(@skills, @letter.sentences)
pub live findings = @letter.findings()
pub live rows = report.rows(desk.posting, @asks, @findings)
pub live entries = report.entries(desk.corrected, @posted)
pub live score = @letter.score(@requirements)

pub live resume_sentences =
  reading.narrowed_to(@skills, reading.read_text(desk.resume, :list, @lexicon))

live resume_lines = suggestions.quotable_lines(desk.resume, @lexicon)
pub live offers = suggestions.suggest(desk.resume, @resume_lines, @requirements, @findings)

pub fn reworded(quote: Str) -> Text { first_person.reworded(quote, @lexicon) }

pub fn score_with(addition: Insertion) -> Int { @letter.score_with(addition, @requirements) }
