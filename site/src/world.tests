import shading { vec2 }
import ./picture/table { Area }
import ./playing { clear_start, drag, garment_of, handle, number_of, run_to }
import ./review { Plan }

fn World.run(edit self, seconds: Int) {
  for _ in 0..seconds * 4 { @step(0.25) }
}

test "left alone, Gran dries Monday's washing and goes on to Tuesday" {
  set_time_limit(1m)
  var world = World.new(:monday)
  while world.review is none { world.run(1) }
  expect world.day.order.all(number => world.day.is_dry(number))
  world.run(20)
  expect world.day.weekday == :tuesday and world.review is none
}

test "the inspection takes what's in the hand, and then nothing can be touched" {
  set_time_limit(1m)
  var world = World.new(:monday)
  world.hear(:press(vec2(70, 25), 0.1))
  world.hear(:point(vec2(60, 50)))
  world.run(225)
  expect world.review is not none and world.hand.carried() is none
  expect world.review?.findings.any(it => it.item == :white_sheet and it.verdict == :wet_all_over)
    == true

  garments = copy world.day.garments
  inputs: List<Input> = [
    :release, :press(vec2(24, 16), 0.1), :point(vec2(60, 50)), :release, :command(:choose_next),
    :command(:handle(:bring_in)),
  ]
  for input in inputs { world.hear(input) }
  world.run(30)
  expect world.day.garments == garments and world.day.weekday == :monday
}

test "a garment in the hand stays as it is, and Gran can't be called until it's put down" {
  var world = World.new(:monday)
  world.run(5)
  world.hear(:press(vec2(70, 25), 0.1))
  world.hear(:point(vec2(60, 50)))
  number = world.hand.carried() else panic("the sheet hangs there")
  held = copy world.day.garments[number].patches(world.day.water.cloth)
  world.hear(:command(:gran))
  world.run(5)
  expect not world.settings.is_gran_helping and world.day.tick == 120
  expect world.day.garments[number].patches(world.day.water.cloth) == held

  world.hear(:release)
  world.hear(:command(:gran))
  world.run(1)
  expect world.settings.is_gran_helping
  expect world.day.garments[number].patches(world.day.water.cloth) != held
}

test "the day races to the rain once everything is in and dry" {
  set_time_limit(1m)
  var world = World.new(:monday)
  while world.day.garments.any(garment => garment.place != :brought_in) { world.step(0.25) }
  all_in = world.day.minute()
  world.run(1)
  expect world.day.minute() == all_in + 24

  while world.day.minute() < weather.rain_starts { world.step(0.25) }
  raining = world.day.minute()
  world.run(1)
  expect world.day.minute() == raining + 2 < weather.day_ends
}

// Goes on until every verdict has been given, and the washing has settled on the table.
pub fn finish(edit world: World) {
  world.step(220)
  places =
    List.filled_by(18, k => Area { center: vec2(F32(k % 6), F32(k / 6)) * 22, size: vec2(20, 18) })
  world.hear(:lay_table(Plan { top: Area { center: vec2(55, 22), size: vec2(132, 66) }, places }))
  for _ in 0..12 { world.step(1) }
}

// Gran is sent away at nine, and the six garments that she hung are brought in at this time.
pub fn monday_brought_in_at(hour: Int, minute: Int) -> World {
  var world = World.new(:monday, Settings { is_gran_helping: false })
  while world.day.minute() < hour * 60 + minute { world.day.step() }
  world.hear(:command(:bring_all_in))
  finish(edit world)
  world
}

test "the clock keeps its usual pace when everything is brought in wet" {
  var world = World.new(:monday, Settings { is_gran_helping: false })
  world.hear(:command(:pause))
  for _ in 0..13 {
    world.hear(:command(:choose_next))
    world.hear(:command(:handle(:bring_in)))
  }

  world.hear(:command(:pause))
  world.run(5)
  expect world.day.minute() == 9 * 60 + 10

  world.hear(:command(:hurry))
  world.run(2)
  expect world.day.minute() == 9 * 60 + 30
}

// The Sailor shirt is chosen, and the White sheet is being dragged.
fn dragging_the_sheet() -> World {
  var world = World.new(:monday)
  world.hear(:command(:choose_next))
  world.hear(:press(vec2(72, 25), 0.1))
  world.hear(:point(vec2(76, 30)))
  world
}

const sheet = 11

test "F folds the sheet that's being dragged, and the drag goes on" {
  var world = dragging_the_sheet()
  shirt = copy world.day.garments[0]
  world.hear(:command(:handle(:fold)))
  expect world.hand.carried() == sheet and world.day.garments[sheet].item == :white_sheet

  world.hear(:point(vec2(90.5, 50)))
  world.hear(:release)
  expect world.day.garments[sheet].place == :hung(:low, 83)
  expect world.day.garments[sheet].fold == :in_two and world.chosen == sheet
  expect world.day.garments[0] == shirt
}

test "F folds what's in the hand when nothing is chosen, and letting go doesn't fold it again" {
  var world = World.new(:monday)
  world.hear(:press(vec2(85, 25), 0.1))
  world.hear(:command(:handle(:fold)))
  world.hear(:release)
  expect world.day.garments[sheet].fold == :in_two and world.chosen == sheet
  expect not world.settings.is_gran_helping

  // It was held near its right edge, which is still under the hand.
  expect world.day.garments[sheet].place == :hung(:high, 71)
}

test "a key that puts a garment somewhere puts the one that's being dragged" {
  var world = dragging_the_sheet()
  world.hear(:command(:handle(:bring_in)))
  world.hear(:release)
  expect world.day.garments[sheet].place == :brought_in and world.chosen == sheet
  expect world.day.garments[0].is_hung()
}

test "a tap that slips on a phone chooses the sheet, and neither moves it nor brings it forward" {
  var world = World.new(:monday)
  (garments, order) = (copy world.day.garments, copy world.day.order)
  pixel: F32 = 128.0 / 390
  world.hear(:press(vec2(72, 25), pixel))
  world.hear(:point(vec2(72 + 8 * pixel, 25)))
  world.hear(:release)
  expect world.chosen == sheet and world.day.garments == garments and world.day.order == order
}

pub fn red_shirt_alone_until(hour: Int, minute: Int) -> World {
  var world = clear_start(:monday)
  handle(edit world, :red_shirt, :peg_out)
  run_to(edit world, hour, minute)
  world
}

const red_shirt = 1

test "the Red shirt alone is dry at 11:13" {
  var world = red_shirt_alone_until(11, 12)
  expect not world.day.is_dry(red_shirt)
  run_to(edit world, 11, 13)
  world.hear(:command(:pause))
  world.step(0.45)
  expect world.day.minute() == 11 * 60 + 13 and world.day.is_dry(red_shirt)
}

test "brought in at eleven the Red shirt isn't ticked, and can be pegged out again" {
  var world = red_shirt_alone_until(11, 0)
  handle(edit world, :red_shirt, :bring_in)
  expect not garment_of(world, :red_shirt).is_ticked
  handle(edit world, :red_shirt, :peg_out)
  expect garment_of(world, :red_shirt).is_hung()
}

type Way = key | drag | key_in_a_drag | all_in | from_the_wash

test "paused at noon, the dry Red shirt is ticked at once, however it's brought in" {
  var world = red_shirt_alone_until(12, 0)
  way = each(Way.all)
  if way == :from_the_wash { handle(edit world, :red_shirt, :put_in_wash) }
  if way is :drag | :key_in_a_drag { drag(edit world, :red_shirt, vec2(110, 70)) }
  expect not garment_of(world, :red_shirt).is_ticked
  world.hear(match way {
    :drag => :release
    :all_in => :command(:bring_all_in)
    else => :command(:handle(:bring_in))
  })

  expect garment_of(world, :red_shirt).is_ticked
}

test "a ticked shirt can be chosen, but no drag, tap or key moves or folds it" {
  var world = red_shirt_alone_until(12, 0)
  handle(edit world, :red_shirt, :bring_in)
  world.hear(:command(:choose_none))
  (garments, order) = (copy world.day.garments, copy world.day.order)

  // The second time it's already chosen, so letting go would fold any other.
  for _ in 0..2 {
    drag(edit world, :red_shirt, vec2(60, 25))
    world.hear(:command(:handle(:fold)))
    expect world.hand.carried() is none
    world.hear(:release)
    expect world.chosen == red_shirt
  }

  handlings: List<Handling> = [:peg_out, :put_in_wash, :fold, :hang_on(:high), :slide(3), :bring_in]
  for how in handlings {
    handle(edit world, :red_shirt, how)
    expect world.day.garments == garments and world.day.order == order
  }
}

test "a shirt that Gran brings in while it's pressed is ticked, and then can't be pulled out" {
  var world = red_shirt_alone_until(11, 30)
  for _ in 0..8 { world.step(0.25) }
  world.hear(:press(vec2(25, 22), 0.1))
  for command in [Command.gran, Command.pause] { world.hear(:command(command)) }
  world.run(2)
  expect world.hand.held() == red_shirt and garment_of(world, :red_shirt).is_ticked

  // Trying to move it sends her away, as trying to move anything does.
  world.hear(:point(vec2(60, 25)))
  world.hear(:release)
  expect garment_of(world, :red_shirt).place == :brought_in and not world.settings.is_gran_helping
}
