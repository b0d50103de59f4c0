// A textarea can't color its words, so it lies over an unseen copy of them, in which the words are
// measured. The copy is one piece of text. If it had an element for each mark, the browser would
// round their widths, and now and then wrap a line in a different place from the textarea.
import browser
import ../rules/highlights { Mark, Piece }

// The part of a marked piece that's on one line, in pixels from the field's corner.
data Patch { piece: Piece, x: F64, y: F64, width: F64, height: F64 }

pub view MarkedField(text: Text, marks: List<Mark>, ...textarea) {
  var twin: HTMLElement? = none
  var width = 0.0
  var patches = List<Patch>()
  live pieces = highlights.pieces(text, marks)

  fn watch(element: HTMLElement) {
    @twin = element
    ResizeObserver(_ => @width = element.get_bounding_client_rect().width).observe(element)
  }

  task place_patches {
    restart on @pieces, @width

    await next_draw()
    if @twin is some(element) { @patches = measure(element, @pieces) }
  }

  <div class="marked">
    <div aria-hidden="true">
      // The extra line break gives an empty last line its height.
      <div class="twin" on.mount={watch(element)}>{text + "\n"}</div>
      for i, patch in @patches key i {
        <mark
          class={patch.piece.ink.name}
          style.left="{patch.x}px"
          style.top="{patch.y}px"
          style.width="{patch.width}px"
          style.height="{patch.height}px"
        >
          {patch.piece.text}
        </mark>
      }
    </div>
    <textarea value={text} ...></textarea>
  </div>
}

fn measure(twin: HTMLElement, pieces: [Piece]) -> List<Patch> {
  node = twin.first_child else return []
  corner = twin.get_bounding_client_rect()
  range = document.create_range()
  var patches = List<Patch>(), end = 0
  for piece in pieces {
    start = end
    end += piece.text.utf16_size()
    if piece.ink == :unmarked { continue }
    range.set_start(node, start)
    range.set_end(node, end)
    for box in range.get_client_rects() {
      patches.push(Patch {
        piece,
        x: box.x - corner.x,
        y: box.y - corner.y,
        width: box.width,
        height: box.height,
      })
    }
  }

  patches
}
