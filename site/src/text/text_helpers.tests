import ./sentences { Layout }

pub fn split(text: Str, layout: Layout = :prose) -> List<Text> {
  sentences.sentences(text, layout).map(span => "{span.text_in(text)}")
}

// A text that's drawn from these pieces, with one for each of the generated `picks`.
pub fn jumble(pieces: [Str], picks: [u8], between: Str = "") -> Text {
  picks.map(n => "{pieces[Int(n) % pieces.size]}").join(between)
}
