// A letter that has been read, and what it would score with a line added.
import ../text/sentences
import ./coverage { Finding }
import ./insertion { Insertion }
import ./lexicon { Lexicon }
import ./needs { Requirement }
import ./reading { Sentence, read_text, said_in }

pub type Draft { letter: Text, lexicon: Lexicon, pub readonly sentences: List<Sentence> }
  claim @sentences.map(sentence => sentence.span) == sentences.sentences(@letter, :prose)
  claim every sentence in @sentences {
    sentence.findings() == said_in(sentence.span.text_in(@letter), @lexicon)
  }

pub fn Draft.new(letter: Str, lexicon: Lexicon) -> Draft {
  Draft { letter, lexicon, sentences: read_text(letter, :prose, lexicon) }
}

// Whether it has what each sentence of the letter says when it's read by itself.
spec fn is_said_by(said: [List<Finding>], letter: Str, lexicon: Lexicon) -> Bool {
  spans = sentences.sentences(letter, :prose)
  said.size == spans.size
    and every at in 0..said.size { said[at] == said_in(spans[at].text_in(letter), lexicon) }
}

fn Draft.said(self) -> List<List<Finding>> {
  claim is_said_by(result, @letter, @lexicon)

  @sentences.map(sentence => sentence.findings())
}

pub fn Draft.findings(self) -> List<Finding> { @said().flatten() }

pub fn Draft.score(self, requirements: [Requirement]) -> Int {
  coverage.score(requirements, @findings())
}

pub fn Draft.score_with(self, addition: Insertion, requirements: [Requirement]) -> Int {
  // The score that a suggestion promises is the one that the longer letter gets.
  claim if Draft(addition.applied_to(@letter), @lexicon) returns longer {
    if longer.score(requirements) returns actual { result == actual }
  }

  coverage.score(requirements, @said_once_revised(addition.applied_to(@letter)).flatten())
}

// This runs at each keystroke, so it reads only the sentences that are new.
fn Draft.said_once_revised(self, revised: Str) -> List<List<Finding>> {
  claim is_said_by(result, revised, @lexicon)

  known = @findings_by_sentence()
  sentences.sentences(revised, :prose).map(span => {
    text = span.text_in(revised)
    known.get(text) else said_in(text, @lexicon)
  })
}

fn Draft.findings_by_sentence(self) -> Map<Text, List<Finding>> {
  claim every text, found in result { found == said_in(text, @lexicon) }

  var known = Map<Text, List<Finding>>()
  for sentence in @sentences { known[sentence.span.text_in(@letter)] = sentence.findings() }
  known
}
