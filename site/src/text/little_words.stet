// The words that name nothing by themselves, in a posting, a letter or a résumé.
import ./tokens { Token }
import ./word_lists { word_set }

// A skill's id leaves these out, so a change here changes how every skill is found.
const little = word_set("""
  a about across all also although am among an and and/or another any are around as at be been being
  between both but by can could do does each either for from had has have how i if in into is it its
  may more most must my no not of on one or other others our out over per should so some than that
  the their them then these they this those though through to two under up us via we well what when
  where which while who will with within without would you your
  """)

pub fn is_little(word: Token) -> Bool { little.has(word.text) }

pub fn is_little_or_mark(word: Token) -> Bool { word.kind == :mark or is_little(word) }
