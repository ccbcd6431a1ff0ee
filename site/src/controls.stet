// What the player can tell the world.
import shading { Vec2 }
import ./handling { Handling }
import ./inspection { Plan }
import ./rules/wardrobe { Item }
import ./rules/week { Weekday }

// Points are in the garden's units, and so is `pixel`, which is the size of one of the page's.
pub type Input =
  | point(Vec2)
  | press(at: Vec2, pixel: F32)
  | release
  | cancel
  | lay_table(Plan)
  | command(Command)

pub type Command =
  | gran
  | pause
  | hurry
  | show_water
  | choose(Item)
  | choose_next
  | choose_none
  | handle(Handling)
  | bring_all_in
  | undo
  | show_week
  | start(Weekday)

// Whether holding its key down does it again and again.
pub fn Command.repeats(self) -> Bool { self is :choose_next | :handle(:slide(_)) }

expect Command.handle(:slide(3)).repeats() and not Command.handle(:fold).repeats()

// Gran helps until the player picks something up, so that there's something to watch.
pub data Settings {
  is_gran_helping: Bool = true,
  is_paused: Bool = false,
  is_hurrying: Bool = false,
  shows_water: Bool = false,
}
