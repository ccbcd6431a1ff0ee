import shading { vec2 }
import ./playing {
  drag, garment_of, handle, handle_all, is_chosen, is_dry, number_of, red_shirt_alone_until,
  run_for, run_to, settle,
}

test "left alone, Gran dries Monday's washing and goes on to Tuesday" {
  set_time_limit(1m)
  var world = World.new(:monday)
  while world.inspection is none { run_for(edit world, 1) }
  expect world.day.order.all(number => world.day.is_dry(number))
  run_for(edit world, 20)
  expect world.day.weekday == :tuesday and world.inspection is none
}

test "the inspection takes what's in the hand, and then nothing can be touched" {
  set_time_limit(1m)
  var world = World.new(:monday)
  world.hear(:act(:press(vec2(70, 25), 0.1)))
  world.hear(:act(:point(vec2(60, 50))))
  run_for(edit world, 225)
  expect world.inspection is not none and world.hand.carried() is none
  expect world.inspection?.findings.any(
    it => it.item == :white_sheet and it.verdict == :wet_all_over
  ) == true

  garments = copy world.day.garments
  acts: List<Act> = [
    :release, :press(vec2(24, 16), 0.1), :point(vec2(60, 50)), :release, :choose_next,
    :handle(:bring_in),
  ]
  for act in acts { world.hear(:act(act)) }
  run_for(edit world, 30)
  expect world.day.garments == garments and world.day.weekday == :monday
}

test "a garment in the hand stays as it is, and Gran can't be called until it's put down" {
  var world = World.new(:monday)
  run_for(edit world, 5)
  world.hear(:act(:press(vec2(70, 25), 0.1)))
  world.hear(:act(:point(vec2(60, 50))))
  number = world.hand.carried() else panic("the sheet hangs there")
  held = copy world.day.garments[number].patches(world.day.water.cloth)
  world.hear(:toggle(:gran))
  run_for(edit world, 5)
  expect not world.settings.is_gran_helping and world.day.steps == 120
  expect world.day.garments[number].patches(world.day.water.cloth) == held

  world.hear(:act(:release))
  world.hear(:toggle(:gran))
  run_for(edit world, 1)
  expect world.settings.is_gran_helping
  expect world.day.garments[number].patches(world.day.water.cloth) != held
}

test "the day races to the rain once everything is in and dry" {
  set_time_limit(1m)
  var world = World.new(:monday)
  while world.day.garments.any(garment => garment.place != :brought_in) { world.advance(0.25) }
  all_in = world.day.minute()
  run_for(edit world, 1)
  expect world.day.minute() == all_in + 24

  while world.day.minute() < weather.rain_starts { world.advance(0.25) }
  raining = world.day.minute()
  run_for(edit world, 1)
  expect world.day.minute() == raining + 2 < weather.day_ends
}

test "the clock keeps its usual pace when everything is brought in wet" {
  var world = World.new(:monday, Settings { is_gran_helping: false })
  world.hear(:toggle(:pause))
  handle_all(edit world, :bring_in)
  world.hear(:toggle(:pause))
  run_for(edit world, 5)
  expect world.day.minute() == 9 * 60 + 10

  world.hear(:toggle(:hurry))
  run_for(edit world, 2)
  expect world.day.minute() == 9 * 60 + 30
}

// The Sailor shirt is chosen, and the White sheet is being dragged.
fn dragging_the_sheet() -> World {
  var world = World.new(:monday)
  world.hear(:act(:choose_next))
  world.hear(:act(:press(vec2(72, 25), 0.1)))
  world.hear(:act(:point(vec2(76, 30))))
  world
}

test "F folds the sheet that's being dragged, and the drag goes on" {
  var world = dragging_the_sheet()
  shirt = garment_of(world, :sailor_shirt)
  world.hear(:act(:handle(:fold)))
  expect world.hand.carried() == number_of(world, :white_sheet)

  world.hear(:act(:point(vec2(90.5, 50))))
  world.hear(:act(:release))
  expect garment_of(world, :white_sheet).place == :hung(:low, 83)
  expect garment_of(world, :white_sheet).fold == :in_two and is_chosen(world, :white_sheet)
  expect garment_of(world, :sailor_shirt) == shirt
}

test "F folds what's in the hand when nothing is chosen, and letting go doesn't fold it again" {
  var world = World.new(:monday)
  world.hear(:act(:press(vec2(85, 25), 0.1)))
  world.hear(:act(:handle(:fold)))
  world.hear(:act(:release))
  expect garment_of(world, :white_sheet).fold == :in_two and is_chosen(world, :white_sheet)
  expect not world.settings.is_gran_helping

  // It was held near its right edge, which is still under the hand.
  expect garment_of(world, :white_sheet).place == :hung(:high, 71)
}

test "a key that puts a garment somewhere puts the one that's being dragged" {
  var world = dragging_the_sheet()
  world.hear(:act(:handle(:bring_in)))
  world.hear(:act(:release))
  expect garment_of(world, :white_sheet).place == :brought_in and is_chosen(world, :white_sheet)
  expect garment_of(world, :sailor_shirt).is_hung()
}

test "a tap that slips on a phone chooses the sheet, and neither moves it nor brings it forward" {
  var world = World.new(:monday)
  (garments, order) = (copy world.day.garments, copy world.day.order)
  pixel: F32 = 128.0 / 390
  world.hear(:act(:press(vec2(72, 25), pixel)))
  world.hear(:act(:point(vec2(72 + 8 * pixel, 25))))
  world.hear(:act(:release))
  expect is_chosen(world, :white_sheet)
    and world.day.garments == garments
    and world.day.order == order
}

test "the Red shirt alone is dry at 11:13" {
  var world = red_shirt_alone_until(11, 12)
  expect not is_dry(world, :red_shirt)
  run_to(edit world, 11, 13)
  world.hear(:toggle(:pause))
  world.advance(0.45)
  expect world.day.minute() == 11 * 60 + 13 and is_dry(world, :red_shirt)
}

test "brought in at eleven the Red shirt isn't ticked, and can be pegged out again" {
  var world = red_shirt_alone_until(11, 0)
  handle(edit world, :red_shirt, :bring_in)
  expect not garment_of(world, :red_shirt).is_ticked
  handle(edit world, :red_shirt, :peg_out)
  expect garment_of(world, :red_shirt).is_hung()
}

type Way = key | drag | key_in_a_drag | all_in | from_the_wash

test "paused at noon, the dry Red shirt is ticked at once, however it's brought in" {
  var world = red_shirt_alone_until(12, 0)
  way = each(Way.all)
  if way == :from_the_wash { handle(edit world, :red_shirt, :put_in_wash) }
  if way is :drag | :key_in_a_drag { drag(edit world, :red_shirt, vec2(110, 70)) }
  expect not garment_of(world, :red_shirt).is_ticked
  world.hear(:act(match way {
    :drag => :release
    :all_in => :bring_all_in
    else => :handle(:bring_in)
  }))

  expect garment_of(world, :red_shirt).is_ticked
}

test "a ticked shirt can be chosen, but no drag, tap or key moves or folds it" {
  var world = red_shirt_alone_until(12, 0)
  handle(edit world, :red_shirt, :bring_in)
  world.hear(:act(:choose_none))
  (garments, order) = (copy world.day.garments, copy world.day.order)

  // The second time it's already chosen, so letting go would fold any other.
  for _ in 0..2 {
    drag(edit world, :red_shirt, vec2(60, 25))
    world.hear(:act(:handle(:fold)))
    expect world.hand.carried() is none
    world.hear(:act(:release))
    expect is_chosen(world, :red_shirt)
  }

  handlings: List<Handling> = [:peg_out, :put_in_wash, :fold, :hang_on(:high), :slide(3), :bring_in]
  for how in handlings {
    handle(edit world, :red_shirt, how)
    expect world.day.garments == garments and world.day.order == order
  }
}

test "a shirt that Gran brings in while it's pressed is ticked, and then can't be pulled out" {
  var world = red_shirt_alone_until(11, 30)
  settle(edit world)
  world.hear(:act(:press(vec2(25, 22), 0.1)))
  for setting in [Setting.gran, Setting.pause] { world.hear(:toggle(setting)) }
  run_for(edit world, 2)
  expect world.hand.held() == number_of(world, :red_shirt)
    and garment_of(world, :red_shirt).is_ticked

  // Trying to move it sends her away, as trying to move anything does.
  world.hear(:act(:point(vec2(60, 25))))
  world.hear(:act(:release))
  expect garment_of(world, :red_shirt).place == :brought_in and not world.settings.is_gran_helping
}

test "from a basket, the Red shirt and the Pink towel are hung right against the posts" {
  var world = World.new(:monday)
  handle(edit world, :red_shirt, :hang_on(:high))
  for how in [Handling.bring_in, Handling.hang_on(:low)] { handle(edit world, :pink_towel, how) }
  expect garment_of(world, :red_shirt).place == :hung(:high, 16)
  expect garment_of(world, :pink_towel).place == :hung(:low, 112 - 12)
}
