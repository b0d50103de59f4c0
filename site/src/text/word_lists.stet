// These let a vocabulary be written as a paragraph, where it's easy to read and to add to.

pub fn word_set(words: Str) -> Set<Text> {
  var set = Set<Text>()
  for word in words.words() { set.add(word) }
  set
}

// Phrases are set apart by commas, and each becomes a list of its words.
pub fn phrase_list(phrases: Str) -> List<List<Text>> {
  phrases.split(',').list().map(phrase => phrase.words().list().map(word => "{word}"))
}
