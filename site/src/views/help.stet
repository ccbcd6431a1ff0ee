// How to play, and the keys.
import widgets/dialog { Dialog }
import widgets/shortcuts
import ../controls { Command }

pub const keys: List<shortcuts.Command<Command>> = [
  shortcuts.Command { id: :choose_next, label: "Choose the next garment", keys: "n" },
  shortcuts.Command { id: :choose_none, label: "Put its card away", keys: "escape" },
  shortcuts.Command { id: :handle(:peg_out), label: "Peg it in the best gap", keys: "o" },
  shortcuts.Command { id: :handle(:slide(-3)), label: "Slide it left", keys: "left" },
  shortcuts.Command { id: :handle(:slide(3)), label: "Slide it right", keys: "right" },
  shortcuts.Command { id: :handle(:slide(-1)), label: "Nudge it left", keys: "shift+left" },
  shortcuts.Command { id: :handle(:slide(1)), label: "Nudge it right", keys: "shift+right" },
  shortcuts.Command { id: :handle(:hang_on(:high)), label: "Hang it high", keys: "up" },
  shortcuts.Command { id: :handle(:hang_on(:low)), label: "Hang it low", keys: "down" },
  shortcuts.Command { id: :handle(:fold), label: "Fold it", keys: "f" },
  shortcuts.Command { id: :handle(:bring_in), label: "Bring it in", keys: "i" },
  shortcuts.Command { id: :handle(:put_in_wash), label: "Put it back with the wash", keys: "b" },
  shortcuts.Command { id: :bring_all_in, label: "Bring it all in", keys: "a" },
  shortcuts.Command { id: :gran, label: "Let Gran help", keys: "g" },
  shortcuts.Command { id: :show_water, label: "Show the water", keys: "w" },
  shortcuts.Command { id: :pause, label: "Pause", keys: "p" },
  shortcuts.Command { id: :hurry, label: "Hurry", keys: "h" },
  shortcuts.Command { id: :show_week, label: "The week", keys: "d" },
]

pub view Help(on.close) {
  <Dialog class="help" aria-label="How to play" on.close={on.close()}>
    // Otherwise the focus would start at the button, and scroll a short window down to it.
    <h2 tabindex="-1" autofocus>"Wash Day Wind"</h2>
    <p>
      "There's too much washing for the lines. Get it dry, and into the basket on the right, before the rain comes at four."
    </p>
    <ul>
      <li>"Drag a garment to hang it. Tap it to feel its layers, and tap again to fold it."</li>
      <li>"Folds and overlaps save room, but the hidden layers dry slowly."</li>
      <li>"Damp air drifts downwind, so the upwind end of the high line is the best place."</li>
      <li>
        "The high line drips on the low one, and pockets stay wet after the outside looks dry."
      </li>
    </ul>
    <shortcuts.Sheet commands={keys}/>
    <footer><button class="primary" on.click={on.close()}>"Back to the washing"</button></footer>
  </Dialog>
}
