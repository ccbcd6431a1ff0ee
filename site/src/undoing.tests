// Taking a move back, by the same inputs as the page sends.
import shading { Vec2, vec2 }
import ./controls { Act, Settings }
import ./handling { Handling }
import ./playing {
  drag, garment_of, handle, number_of, owners_moves, played, red_shirt_alone_until, run_to,
}
import ./rules/wardrobe { Item }
import ./world { World }

// Paused at nine, with Gran sent away and her six garments hanging.
fn monday() -> World {
  World.new(:monday, Settings { is_gran_helping: false, is_paused: true })
}

fn undo(edit world: World) { world.hear(:undo) }

fn drop_at(edit world: World, item: Item, at: Vec2) {
  drag(edit world, item, at)
  world.hear(:act(:release))
}

fn has_nothing_to_undo(world: World) -> Bool {
  var after = world
  undo(edit after)
  not world.can_undo() and after == world
}

test "a dragged shirt goes back exactly where it was, and there's no second step" {
  var world = monday()
  expect has_nothing_to_undo(world)
  handle(edit world, :left_sock, :fold)
  was = copy world.day
  drop_at(edit world, :sailor_shirt, vec2(90, 42))
  expect garment_of(world, :sailor_shirt).place is :hung(:low, _) and world.can_undo()
  undo(edit world)
  expect world.day == was and has_nothing_to_undo(world)
}

test "a sheet that slid left as it was spread out goes back against the post, folded in three" {
  var world = monday()
  for _ in 0..2 { handle(edit world, :white_sheet, :fold) }
  for _ in 0..20 { handle(edit world, :white_sheet, :slide(3)) }
  handle(edit world, :white_sheet, :fold)
  expect garment_of(world, :white_sheet).place == :hung(:high, 82)
  undo(edit world)
  sheet = garment_of(world, :white_sheet)
  expect sheet.place == :hung(:high, 102) and sheet.fold == :in_three
}

test "a shirt goes back behind the one that overlapped it, and the day ends with the same water" {
  set_time_limit(1m)
  var world = monday()
  drop_at(edit world, :green_shirt, vec2(52, 18))
  expect garment_of(world, :green_shirt).place == :hung(:high, 43)
  var untouched = copy world
  drop_at(edit world, :sailor_shirt, vec2(110, 70))
  expect garment_of(world, :sailor_shirt).place == :brought_in
  undo(edit world)
  expect world.day.order[0] == number_of(world, :green_shirt)

  run_to(edit world, 16, 20)
  run_to(edit untouched, 16, 20)
  expect world.day.water == untouched.day.water
}

test "Bring it all in is taken back half an hour later, with the clock and the water as they are" {
  var world = monday()
  run_to(edit world, 10, 0)
  at_ten = copy world.day
  world.hear(:act(:bring_all_in))
  run_to(edit world, 10, 30)
  water = copy world.day.water
  undo(edit world)
  expect world.day.garments == at_ten.garments and world.day.order == at_ten.order
  expect world.day.water == water and water.cloth == at_ten.water.cloth
  expect world.day.minute() == 10 * 60 + 30
}

test "a running day goes on, and a garment keeps the drying that it did meanwhile" {
  var world = monday()
  handle(edit world, :green_shirt, :peg_out)
  run_to(edit world, 11, 0)
  world.hear(:toggle(:pause))
  water = copy world.day.water
  undo(edit world)
  expect garment_of(world, :green_shirt).place == :basket and world.day.water == water
  world.advance(1)
  expect world.day.minute() == 11 * 60 + 2
}

test "a drag and the folding done in it are one move, however it ends" {
  var world = monday()
  handle(edit world, :sailor_shirt, :fold)
  was = copy world.day
  drag(edit world, :white_sheet, vec2(80, 42))
  world.hear(:act(:handle(:fold)))
  ending =
    each(Act.release, Act.cancel, Act.point(vec2(90, 50)), Act.handle(:bring_in), Act.bring_all_in)
  world.hear(:act(ending))
  expect garment_of(world, :white_sheet).fold == :in_two
  undo(edit world)
  expect world.day == was and world.hand.held() is none and has_nothing_to_undo(world)

  // If the pointer was still down, moving it and letting go do nothing.
  world.hear(:act(:point(vec2(60, 50))))
  world.hear(:act(:release))
  expect world.day == was and has_nothing_to_undo(world)
}

test "a drag out of the wash can be taken back before it has changed anything" {
  var world = monday()
  handle(edit world, :sailor_shirt, :fold)
  was = copy world.day
  drag(edit world, :green_shirt, vec2(80, 42))
  undo(edit world)
  world.hear(:act(:release))
  expect world.day == was
}

test "a drag that changes nothing is still the last move, so the one before it stands" {
  var world = monday()
  handle(edit world, :sailor_shirt, :fold)
  drop_at(edit world, :green_shirt, vec2(40, 70))
  expect has_nothing_to_undo(world)
}

test "a tap that folds is a move, and a press that's under way can't fold it again" {
  var world = monday()
  was = copy world.day
  for _ in 0..2 {
    expect has_nothing_to_undo(world)
    world.hear(:act(:press(vec2(72, 25), 0.1)))
    world.hear(:act(:release))
  }

  expect garment_of(world, :white_sheet).fold == :in_two
  world.hear(:act(:press(vec2(66, 25), 0.1)))
  expect world.hand.held() == number_of(world, :white_sheet)
  undo(edit world)
  world.hear(:act(:release))
  expect world.day == was
}

test "choosing a garment isn't a move, and nor is a key that does nothing" {
  var world = monday()
  handle(edit world, :left_sock, :bring_in)
  for _ in 0..2 { handle(edit world, :blue_jeans, :slide(-3)) }
  was = copy world.day
  handle(edit world, :green_shirt, :peg_out)
  (item, how) = each(
    (Item.yellow_shirt, Handling.slide(-3)),
    (Item.yellow_shirt, Handling.put_in_wash),
    (Item.left_sock, Handling.bring_in),
    (Item.blue_jeans, Handling.slide(-3)),
    (Item.white_sheet, Handling.hang_on(:high)),
  )
  handle(edit world, item, how)
  undo(edit world)
  expect world.day == was and garment_of(world, :green_shirt).place == :basket
}

test "a key that only brings a garment in front of another is a move" {
  var world = monday()
  drop_at(edit world, :green_shirt, vec2(52, 18))
  was = copy world.day
  handle(edit world, :sailor_shirt, :hang_on(:high))
  expect world.day.garments == was.garments and world.day.order != was.order
  undo(edit world)
  expect world.day == was
}

fn with_a_fold_and_gran() -> World {
  var world = monday()
  handle(edit world, :sailor_shirt, :fold)
  world.hear(:toggle(:gran))
  world
}

test "until Gran has done something, a move can be taken back, and that sends her away" {
  var world = with_a_fold_and_gran()
  run_to(edit world, 9, each(0, 3))
  undo(edit world)
  expect garment_of(world, :sailor_shirt).fold == :open and not world.settings.is_gran_helping
}

test "once she has pegged out the Faded jeans, the shirt stays folded and she goes on helping" {
  var world = with_a_fold_and_gran()
  run_to(edit world, 9, 4)
  expect garment_of(world, :faded_jeans).is_hung() and has_nothing_to_undo(world)
  expect garment_of(world, :sailor_shirt).fold == :in_two and world.settings.is_gran_helping
}

test "a new day and the inspection both start with nothing to take back" {
  set_time_limit(1m)
  var world = monday()
  handle(edit world, :sailor_shirt, :fold)
  world.hear(:start(:tuesday))
  expect has_nothing_to_undo(world)

  world.hear(:toggle(:gran))
  run_to(edit world, 16, 19)
  handle(edit world, :sailor_shirt, :fold)
  expect world.can_undo()
  run_to(edit world, 16, 20)
  expect world.inspection is not none and has_nothing_to_undo(world)
}

test "a move that ticks its only garment can't be taken back, and nor can the one before it" {
  var world = red_shirt_alone_until(12, 0)
  handle(edit world, :pink_towel, :peg_out)
  if each(true, false) {
    handle(edit world, :red_shirt, :bring_in)
  } else {
    drop_at(edit world, :red_shirt, vec2(110, 70))
  }

  expect garment_of(world, :red_shirt).is_ticked and has_nothing_to_undo(world)
}

test "when Bring it all in is taken back, the shirt that it ticked stays in" {
  var world = red_shirt_alone_until(12, 0)
  handle(edit world, :pink_towel, :peg_out)
  towel = garment_of(world, :pink_towel)
  world.hear(:act(:bring_all_in))
  shirt = garment_of(world, :red_shirt)
  undo(edit world)
  expect shirt.is_ticked and garment_of(world, :red_shirt) == shirt
  expect garment_of(world, :pink_towel) == towel
}

test "a dry shirt that Undo puts back in the right-hand basket is ticked, if it's in time" {
  var world = red_shirt_alone_until(11, 0)
  for how in [Handling.bring_in, Handling.peg_out] { handle(edit world, :red_shirt, how) }
  (minute, is_ticked) = each((0, true), (1, false))
  run_to(edit world, 12, minute)
  undo(edit world)
  shirt = garment_of(world, :red_shirt)
  expect shirt.place == :brought_in and shirt.is_ticked == is_ticked
}

test "taking back a fold keeps the finish time, and taking back a lift doesn't mend the break" {
  set_time_limit(2m)
  var world = played(:monday, owners_moves(:monday))
  run_to(edit world, 15, 20)
  handle(edit world, :white_sheet, :fold)
  undo(edit world)
  expect world.day.finished_at == 14 * 60 + 55

  handle(edit world, :white_sheet, :peg_out)
  undo(edit world)
  expect world.day.finished_at == 15 * 60 + 20

  // Nor is the day still finished once the last garment has gone back out.
  for how in [Handling.peg_out, Handling.bring_in] { handle(edit world, :white_sheet, how) }
  undo(edit world)
  expect world.day.finished_at is none
}

test "all eighteen of Friday's garments go back, however they were folded and overlapped" {
  var world = World.new(:friday, Settings { is_paused: true })
  for number, item in Item.all {
    for _ in 0..number % 3 { handle(edit world, item, :fold) }
    handle(edit world, item, :peg_out)
  }

  was = copy world.day
  world.hear(:act(:bring_all_in))
  undo(edit world)
  expect world.day == was and was.garments.count(garment => garment.is_hung()) == 18
}
