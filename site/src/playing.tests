// Helpers for the tests that play a World as a player would, by its keys and its pointer.
import shading { Vec2, vec2 }
import ./controls { Settings }
import ./handling { Handling }
import ./inspection { Plan }
import ./picture/table { Area }
import ./pointing
import ./rules/garment { Fold, Garment }
import ./rules/gran
import ./rules/shapes { Kind }
import ./rules/wanted { list_for }
import ./rules/wardrobe { Item }
import ./rules/week { Weekday }
import ./world { World }

// ## Finding a garment

pub fn number_of(world: World, item: Item) -> Size {
  world.day.garments.find_where(it => it.item == item) else panic("it's in the wash")
}

pub fn garment_of(world: World, item: Item) -> Garment {
  world.day.garments[number_of(world, item)]
}

pub fn is_chosen(world: World, item: Item) -> Bool { world.chosen == number_of(world, item) }

pub fn is_dry(world: World, item: Item) -> Bool { world.day.is_dry(number_of(world, item)) }

// ## Playing

pub fn handle(edit world: World, item: Item, how: Handling) {
  while not is_chosen(world, item) { world.hear(:act(:choose_next)) }
  world.hear(:act(:handle(how)))
}

pub fn handle_all(edit world: World, how: Handling) {
  for item in world.day.weekday.washing() { handle(edit world, item, how) }
}

// These are real seconds, at four frames to each.
pub fn run_for(edit world: World, seconds: Int) {
  for _ in 0..seconds * 4 { world.advance(0.25) }
}

// Waits for whatever has been moved to come to rest in the picture.
pub fn settle(edit world: World) { run_for(edit world, 2) }

// Lets the day run, and pauses as the clock comes to this time.
pub fn run_to(edit world: World, hour: Int, minute: Int) {
  if world.settings.is_paused { world.hear(:toggle(:pause)) }
  while world.day.minute() < hour * 60 + minute {
    // A racing day needs shorter frames, or it would skip a minute.
    world.advance(
      if world.day.garments.all(it => it.place == :brought_in) { 1.0 / 32 } else { 0.25 }
    )
  }

  world.hear(:toggle(:pause))
}

// Presses a part of the garment that shows, once it has settled, and pulls it to this point.
pub fn drag(edit world: World, item: Item, to: Vec2) {
  settle(edit world)
  number = number_of(world, item)
  at = List
    .filled_by(400, k => world.poses[number].at + vec2(F32(k % 40) - 20, F32(k / 40)) / 4)
    .first_where(at => pointing.garment_at(world, at) == number)
  world.hear(:act(:press(at else panic("some of it shows"), 0.1)))
  world.hear(:act(:point(to)))
}

// Goes on until every verdict has been given, and the washing has settled on the table.
pub fn finish(edit world: World) {
  world.advance(220)
  places =
    List.filled_by(18, k => Area { center: vec2(F32(k % 6), F32(k / 6)) * 22, size: vec2(20, 18) })
  world.hear(:lay_table(Plan { top: Area { center: vec2(55, 22), size: vec2(132, 66) }, places }))
  for _ in 0..12 { world.advance(1) }
}

// ## Days to start from

// Paused at nine, with Gran sent away and her six garments back in the wash.
fn clear_start(weekday: Weekday) -> World {
  var world = World.new(weekday, Settings { is_gran_helping: false, is_paused: true })
  for item in weekday.washing() {
    if garment_of(world, item).is_hung() { handle(edit world, item, :put_in_wash) }
  }

  world
}

pub fn red_shirt_alone_until(hour: Int, minute: Int) -> World {
  var world = clear_start(:monday)
  handle(edit world, :red_shirt, :peg_out)
  run_to(edit world, hour, minute)
  world
}

// Gran is sent away at nine, and the six garments that she hung are brought in at this time.
pub fn monday_brought_in_at(hour: Int, minute: Int) -> World {
  var world = World.new(:monday, Settings { is_gran_helping: false })
  run_to(edit world, hour, minute)
  world.hear(:toggle(:pause))
  world.hear(:act(:bring_all_in))
  finish(edit world)
  world
}

// ## Whole days, move by move

// One key for one garment, and the minute that it was pressed in.
pub data Move { minute: Int, item: Item, how: Handling }

const kinds: List<Kind> = [:jeans, :sock, :towel, :shirt, :dress, :sheet]

fn fits(world: World, item: Item, fold: Fold) -> Bool {
  gran.roomiest_spot(world.day, number_of(world, item), fold).overlap == 0
}

fn make(edit world: World, edit moves: List<Move>, item: Item, how: Handling) {
  handle(edit world, item, how)
  moves.push(Move { minute: world.day.minute(), item, how })
}

fn peg_out(edit world: World, edit moves: List<Move>, item: Item, fold: Fold) {
  if not fits(world, item, fold) { return }
  while garment_of(world, item).fold != fold { make(edit world, edit moves, item, :fold) }
  make(edit world, edit moves, item, :peg_out)
}

// The owner's way to three stars, from a clear start until everything is in. It returns the moves.
pub fn owners_moves(weekday: Weekday) -> List<Move> {
  var world = clear_start(weekday), moves = List<Move>()
  wanted = list_for(weekday).map(it => it.item)
  others = weekday.washing().filter(item => not wanted.has(item))
  order = wanted + others.sorted_by(item => kinds.find(item.kind) else panic("it's a kind"))
  for minute in 9 * 60..16 * 60 by 5 {
    run_to(edit world, 0, minute)
    for item in order {
      is_out = garment_of(world, item).place != :brought_in
      if is_out and is_dry(world, item) { make(edit world, edit moves, item, :bring_in) }
    }

    for item in order.filter(item => garment_of(world, item).place == :basket) {
      is_folded = item.kind is :shirt | :dress | :sheet and not wanted.has(item)
      peg_out(edit world, edit moves, item, if is_folded { :in_two } else { :open })
    }

    for item in order {
      garment = garment_of(world, item)
      if garment.is_hung() and garment.fold != :open {
        peg_out(edit world, edit moves, item, :open)
      }
    }

    if world.day.garments.all(it => it.place == :brought_in) { break }
  }

  moves
}

// The same moves, with the last garment held back until this time.
pub fn held_back(take moves: List<Move>, hour: Int, minute: Int) -> List<Move> {
  moves[moves.size - 1].minute = hour * 60 + minute
  moves
}

pub fn played(weekday: Weekday, moves: [Move]) -> World {
  var world = clear_start(weekday)
  for move in moves {
    run_to(edit world, 0, move.minute)
    handle(edit world, move.item, move.how)
  }

  world
}
