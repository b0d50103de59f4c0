import ./lexicon { Lexicon, term_id }
import ./needs { Skill }
import ./synonyms

pub fn lexicon_of(labels: [Str]) -> Lexicon {
  Lexicon(labels.map(label => Skill { id: term_id(label), label }), synonyms.starter_groups())
}
