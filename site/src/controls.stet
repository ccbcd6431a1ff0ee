// What the player can tell the world, and the page around it.
import shading { Vec2 }
import ./handling { Handling }
import ./inspection { Plan }
import ./rules/wardrobe { Item }
import ./rules/week { Weekday }

pub type Input = act(Act) | undo | toggle(Setting) | start(Weekday) | lay_table(Plan)

// Whatever may choose, move or fold a garment. Points are in the garden's units, and so is `pixel`,
// which is the size of one of the page's.
pub type Act =
  | point(Vec2)
  | press(at: Vec2, pixel: F32)
  | release
  | cancel
  | choose(Item)
  | choose_next
  | choose_none
  | handle(Handling)
  | bring_all_in

pub type Setting = gran | pause | hurry | show_water

// Gran helps at first, so that there's something to watch.
pub data Settings {
  is_gran_helping: Bool = true,
  is_paused: Bool = false,
  is_hurrying: Bool = false,
  shows_water: Bool = false,
}

// She goes as soon as the player moves or folds anything, tries to, or takes a move back.
pub fn Settings.send_gran_away(edit self) { @is_gran_helping = false }

// A dialog over the garden. The day waits while one is open.
pub table Overlay | cancels_a_drag: Bool {
  help            | false
  week            | true
}

// What a key does.
pub type Shortcut = send(Input) | open(Overlay)

// Whether holding its key down does it again and again.
pub fn Shortcut.repeats(self) -> Bool { self is :send(:act(:choose_next | :handle(:slide(_)))) }

expect Shortcut.send(:act(:handle(:slide(3)))).repeats()
expect not Shortcut.send(:act(:handle(:fold))).repeats()
