// A stretch of a sentence's words. rules/clause_breaks finds where a sentence's clauses part.
import ../text/tokens { Token }
import ./evidence { has_action }
import ./lexicon { Hit }

pub data Clause { start: Int, end: Int }

pub fn has_skill(clause: Clause, hits: [Hit]) -> Bool {
  hits.any(hit => clause.start <= hit.first < clause.end)
}

// Whether the words already say something of her, as the "Kafka" of "Kafka never came up" doesn't.
pub fn is_statement(words: [Token]) -> Bool {
  words.any(word => word.text is "i" | "we") or has_action(words)
}
