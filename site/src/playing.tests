// Helpers for the tests that play a World as a player would, by its keys and its pointer.
import shading { Vec2 }
import ./controls { Settings }
import ./handling { Handling }
import ./rules/garment { Garment }
import ./rules/wardrobe { Item }
import ./rules/week { Weekday }
import ./showing
import ./world { World }

// Paused at nine, with Gran sent away and her six garments back in the wash.
pub fn clear_start(weekday: Weekday) -> World {
  var world = World.new(weekday, Settings { is_gran_helping: false, is_paused: true })
  for item in weekday.washing() {
    if garment_of(world, item).is_hung() { handle(edit world, item, :put_in_wash) }
  }

  world
}

pub fn number_of(world: World, item: Item) -> Size {
  world.day.garments.find_where(it => it.item == item) else panic("it's in the wash")
}

pub fn garment_of(world: World, item: Item) -> Garment {
  world.day.garments[number_of(world, item)]
}

pub fn handle(edit world: World, item: Item, how: Handling) {
  while world.chosen != number_of(world, item) { world.hear(:command(:choose_next)) }
  world.hear(:command(:handle(how)))
}

// Lets the day run, and pauses as the clock comes to this time.
pub fn run_to(edit world: World, hour: Int, minute: Int) {
  if world.settings.is_paused { world.hear(:command(:pause)) }
  while world.day.minute() < hour * 60 + minute {
    // A racing day needs shorter frames, or it would skip a minute.
    world.step(if world.day.garments.all(it => it.place == :brought_in) { 1.0 / 32 } else { 0.25 })
  }

  world.hear(:command(:pause))
}

// Presses a part of the garment that shows, once it has settled, and pulls it to this point.
pub fn drag(edit world: World, item: Item, to: Vec2) {
  for _ in 0..8 { world.step(0.25) }
  number = number_of(world, item)
  at = List
    .filled_by(400, k => world.poses[number].at + shading.vec2(F32(k % 40) - 20, F32(k / 40)) / 4)
    .first_where(at => showing.garment_at(world, at) == number)
  world.hear(:press(at else panic("some of it shows"), 0.1))
  world.hear(:point(to))
}
