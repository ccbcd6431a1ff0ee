// The tab on the window's right edge that takes back the last move.
import icons { Icon }
import ../play

pub view UndoButton(can_undo: Bool) {
  // A finger makes no click while another is dragging. If it does make one, the second undo does
  // nothing.
  <button
    class="undo"
    disabled={not can_undo}
    on.click={play.send(:undo)}
    on.pointerup={if event.touch { play.send(:undo) }}
  >
    <Icon name={icons.undo_2}/>
    "Undo"
  </button>
}
