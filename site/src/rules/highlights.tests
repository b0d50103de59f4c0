type Position = Int where 0 <= it <= 10

// If they didn't, the colors would slip out from under the words.
test "the pieces spell the text, however the marks overlap" (
  ends: List<(Position, Position, Ink)>,
) {
  marks = ends.map(((a, b, ink)) => Mark { span: Span { start: min(a, b), end: max(a, b) }, ink })
  expect pieces("0123456789", marks).map(piece => piece.text).join("") == "0123456789"
}
