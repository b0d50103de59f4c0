import ../rules/highlights { Mark }

// A textarea can't color its words, so it lies over an invisible copy of them that has the colors.
pub view MarkedField(text: Str, marks: [Mark], ...textarea) {
  <div class="marked">
    <div class="backdrop" aria-hidden="true">
      for i, piece in highlights.pieces(text, marks) key i {
        if piece.ink == :unmarked {
          {piece.text}
        } else {
          <mark class={piece.ink.name}>{piece.text}</mark>
        }
      }
      // This gives an empty last line its height.
      "\n"
    </div>
    <textarea value={text} ...></textarea>
  </div>
}
