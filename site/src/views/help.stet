// How to play, and the keys.
import widgets/dialog { Dialog }
import widgets/shortcuts
import ../controls { Act, Shortcut }

pub const keys: List<shortcuts.Command<Shortcut>> = [
  act_key("n", "Choose the next garment", :choose_next),
  act_key("escape", "Put its card away", :choose_none),
  act_key("o", "Peg it in the best gap", :handle(:peg_out)),
  act_key("left", "Slide it left", :handle(:slide(-3))),
  act_key("right", "Slide it right", :handle(:slide(3))),
  act_key("shift+left", "Nudge it left", :handle(:slide(-1))),
  act_key("shift+right", "Nudge it right", :handle(:slide(1))),
  act_key("up", "Hang it high", :handle(:hang_on(:high))),
  act_key("down", "Hang it low", :handle(:hang_on(:low))),
  act_key("f", "Fold it", :handle(:fold)),
  act_key("i", "Bring it in", :handle(:bring_in)),
  act_key("b", "Put it back with the wash", :handle(:put_in_wash)),
  act_key("a", "Bring it all in", :bring_all_in),
  key("z", "Undo your last move", :send(:undo)),
  key("g", "Let Gran help", :send(:toggle(:gran))),
  key("w", "Show the water", :send(:toggle(:show_water))),
  key("p", "Pause", :send(:toggle(:pause))),
  key("h", "Hurry", :send(:toggle(:hurry))),
  key("d", "The week", :open(:week)),
]

fn key(name: shortcuts.Keys, label: Str, shortcut: Shortcut) -> shortcuts.Command<Shortcut> {
  shortcuts.Command { id: shortcut, label, keys: name }
}

fn act_key(name: shortcuts.Keys, label: Str, act: Act) -> shortcuts.Command<Shortcut> {
  key(name, label, :send(:act(act)))
}

pub view Help(on.close) {
  <Dialog class="help" aria-label="How to play" on.close={on.close()}>
    // Otherwise the focus would start at the button, and scroll a short window down to it.
    <h2 tabindex="-1" autofocus>"Wash Day Wind"</h2>
    <p>
      "There's too much washing for the lines. Get it dry, and into the basket on the right, before the rain comes at four."
    </p>
    <ul>
      <li>"Drag a garment to hang it. Tap it to feel its layers, and tap again to fold it."</li>
      <li>"Folds and overlaps save room, but the hidden layers dry slowly."</li>
      <li>"Damp air drifts downwind, so the upwind end of the high line is the best place."</li>
      <li>
        "The high line drips on the low one, and pockets stay wet after the outside looks dry."
      </li>
    </ul>
    <h3>"Undo"</h3>
    <p>
      "Undo, or Z, takes back your last move: one drag, or one key, tap or button that moved or folded something. The washing goes back just as it was arranged, but the clock goes on, and nothing gets wetter or drier. It goes back one step only, and during a drag it takes back that drag."
    </p>
    <p>
      "It sends Gran away, and it's too late once she has moved or folded anything. A garment that's been ticked off the list stays in its basket."
    </p>
    <h3>"The list"</h3>
    <p>
      "Three garments are wanted early, and each wears a yellow tag. Tap its entry to choose it. It's ticked as soon as it's dry and in the right-hand basket, and then it stays there. By 12:00 means until the clock says 12:01. An entry turns red for its last 30 minutes, and after that it's missed, though the garment still needs drying."
    </p>
    <h3>"Stars"</h3>
    <p>
      "There's one for having every garment dry at the inspection, one for all three ticks, and one for finishing by the target. Your finish time is when everything was dry and in the right-hand basket to stay, so lifting anything out loses it."
    </p>
    <p>
      "Gran ignores the list. If she moves or folds anything from 10:00 on, it's Gran's day, and its stars aren't kept."
    </p>
    <h3>"The week"</h3>
    <p>
      "This browser keeps your best for each day that you play to 4:20 and earn a star on: the most stars, and then the earliest finish. The calendar button or D shows them all, out of 15, and starts any day that you choose. The day in play waits meanwhile. The page opens on the first day with no star."
    </p>
    <h3>"Keys"</h3>
    <shortcuts.Sheet commands={keys}/>
    <footer><button class="primary" on.click={on.close()}>"Back to the washing"</button></footer>
  </Dialog>
}
