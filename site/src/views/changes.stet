// Her corrections, each with a button that takes it back.
import icons { Icon }
import ../analysis
import ../desk
import ../rules/corrections { Change }

fn undo(change: Change, position: Int) {
  desk.correct(hers => hers.undo(change))
  left = analysis.entries.size
  Window.focus(if left == 0 { "add-required" } else { "undo-{min(position, left - 1)}" })
}

pub view ChangeList() {
  <ul>
    for position, entry in analysis.entries key position {
      <li class="change">
        <div>
          <p>"{entry.deed}: "<b>{entry.need}</b></p>
          if entry.asked is some(asked) { <small>"The posting asked for: {asked}"</small> }
          if entry.is_gone {
            <small class="gone">
              "That need is no longer in the posting, so this has no effect."
            </small>
          }
        </div>
        <button
          id="undo-{position}"
          class="small"
          aria-label="Undo {entry.deed}: {entry.need}"
          on.click={undo(entry.change, position)}
        >
          <Icon name={icons.undo_2}/>"Undo"
        </button>
      </li>
    }
  </ul>
}
