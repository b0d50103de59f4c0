// Takes out the remarks that interrupt a sentence without changing what it says.
import ../text/tokens { Token, phrase_at, text_at }
import ../text/word_lists { phrase_list, word_set }
import ./denial_words
import ./evidence { is_action }

const remarks = phrase_list("""
  i admit, i must admit, i will admit, i confess, i must confess, i am afraid, i fear, i realize,
  i regret to say, i am sorry to say, i should say, it is true, to be honest, to be frank,
  to be clear, in truth, in all honesty, admittedly, alas, frankly, honestly, however, regrettably,
  sadly, though, unfortunately
  """)

const clause_openers = word_set(
  "although and as because despite given having i my since so though we whereas which while"
)

// An aside's last mark stays if the sentence would pause there anyway, as in "SQL, sadly, not R".
pub fn without_asides(words: [Token]) -> List<Token> {
  var kept = List<Token>(), at = 0
  while at < words.size {
    if aside_end(words, at) is some(end) {
      at = end
      if pauses_at(words, end, text_at(kept, kept.size - 1)) { kept.push(words[end - 1]) }
    } else {
      kept.push(words[at])
      at += 1
    }
  }

  kept
}

fn aside_end(words: [Token], start: Int) -> Int? {
  if not is_pause(words[start].text) { return none }
  closer = start + 1 + try phrase_at(words, start + 1, remarks)
  if is_pause(text_at(words, closer)) { closer + 1 } else { none }
}

fn is_pause(mark: Str) -> Bool { mark is "," | "(" | ")" | "-" | "–" | "—" }

// There's no pause after a helping verb, as in "is, sadly, not".
fn pauses_at(words: [Token], at: Int, word_before: Str) -> Bool {
  next = (words.get(at) else return false).text
  clause_openers.has(next)
    or ((next == "not" or is_action(words, at)) and not denial_words.helping_verbs.has(word_before))
}
