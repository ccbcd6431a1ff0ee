// How to play, and the keys.
import widgets/dialog { Dialog }
import widgets/shortcuts
import ../controls { Command }

pub const keys: List<shortcuts.Command<Command>> = [
  shortcuts.Command { id: :choose_next, label: "Choose the next garment", keys: "n" },
  shortcuts.Command { id: :choose_none, label: "Put its card away", keys: "escape" },
  shortcuts.Command { id: :handle(:peg_out), label: "Peg it in the best gap", keys: "o" },
  shortcuts.Command { id: :handle(:slide(-3)), label: "Slide it left", keys: "left" },
  shortcuts.Command { id: :handle(:slide(3)), label: "Slide it right", keys: "right" },
  shortcuts.Command { id: :handle(:slide(-1)), label: "Nudge it left", keys: "shift+left" },
  shortcuts.Command { id: :handle(:slide(1)), label: "Nudge it right", keys: "shift+right" },
  shortcuts.Command { id: :handle(:hang_on(:high)), label: "Hang it high", keys: "up" },
  shortcuts.Command { id: :handle(:hang_on(:low)), label: "Hang it low", keys: "down" },
  shortcuts.Command { id: :handle(:fold), label: "Fold it", keys: "f" },
  shortcuts.Command { id: :handle(:bring_in), label: "Bring it in", keys: "i" },
  shortcuts.Command { id: :handle(:put_in_wash), label: "Put it back with the wash", keys: "b" },
  shortcuts.Command { id: :bring_all_in, label: "Bring it all in", keys: "a" },
  shortcuts.Command { id: :undo, label: "Undo your last move", keys: "z" },
  shortcuts.Command { id: :gran, label: "Let Gran help", keys: "g" },
  shortcuts.Command { id: :show_water, label: "Show the water", keys: "w" },
  shortcuts.Command { id: :pause, label: "Pause", keys: "p" },
  shortcuts.Command { id: :hurry, label: "Hurry", keys: "h" },
  shortcuts.Command { id: :show_week, label: "The week", keys: "d" },
]

pub view Help(on.close) {
  <Dialog class="help" aria-label="How to play" on.close={on.close()}>
    // Otherwise the focus would start at the button, and scroll a short window down to it.
    <h2 tabindex="-1" autofocus>"Wash Day Wind"</h2>
    <p>
      "There's too much washing for the lines. Get it dry, and into the basket on the right, before the rain comes at four."
    </p>
    <ul>
      <li>"Drag a garment to hang it. Tap it to feel its layers, and tap again to fold it."</li>
      <li>"Folds and overlaps save room, but the hidden layers dry slowly."</li>
      <li>"Damp air drifts downwind, so the upwind end of the high line is the best place."</li>
      <li>
        "The high line drips on the low one, and pockets stay wet after the outside looks dry."
      </li>
    </ul>
    <h3>"Undo"</h3>
    <p>
      "Undo, or Z, takes back your last move: one drag, or one key, tap or button that moved or folded something. The washing goes back just as it was arranged, but the clock goes on, and nothing gets wetter or drier. It goes back one step only, and during a drag it takes back that drag."
    </p>
    <p>
      "It sends Gran away, and it's too late once she has moved or folded anything. A garment that's been ticked off the list stays in its basket."
    </p>
    <h3>"The list"</h3>
    <p>
      "Three garments are wanted early, and each wears a yellow tag. Tap its entry to choose it. It's ticked as soon as it's dry and in the right-hand basket, and then it stays there. By 12:00 means until the clock says 12:01. An entry turns red for its last 30 minutes, and after that it's missed, though the garment still needs drying."
    </p>
    <h3>"Stars"</h3>
    <p>
      "There's one for having every garment dry at the inspection, one for all three ticks, and one for finishing by the target. Your finish time is when everything was dry and in the right-hand basket to stay, so lifting anything out loses it."
    </p>
    <p>
      "Gran ignores the list. If she moves or folds anything from 10:00 on, it's Gran's day, and its stars aren't kept."
    </p>
    <h3>"The week"</h3>
    <p>
      "This browser keeps your best for each day that you play to 4:20 and earn a star on: the most stars, and then the earliest finish. The calendar button or D shows them all, out of 15, and starts any day that you choose. The day in play waits meanwhile. The page opens on the first day with no star."
    </p>
    <h3>"Keys"</h3>
    <shortcuts.Sheet commands={keys}/>
    <footer><button class="primary" on.click={on.close()}>"Back to the washing"</button></footer>
  </Dialog>
}
