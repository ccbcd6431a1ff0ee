// These play whole days, by the same keys and frames as the page does.
import shading { vec2 }
import ../controls { Settings }
import ../playing { drag, handle, handle_all, held_back, owners_moves, played, run_to }
import ../world { World }

fn at_the_end(take world: World) -> Outcome {
  run_to(edit world, 16, 20)
  Outcome.of(world.day)
}

test "every day can earn three stars, at the times that the owner found" {
  set_time_limit(2m)
  (weekday, hour, minute) = each(
    (Weekday.monday, 14, 55),
    (Weekday.tuesday, 15, 15),
    (Weekday.wednesday, 15, 25),
    (Weekday.thursday, 14, 20),
    (Weekday.friday, 15, 25),
  )
  outcome = at_the_end(played(weekday, owners_moves(weekday)))
  expect outcome.earned == Star.all and outcome.finished_at == hour * 60 + minute
  expect not outcome.is_grans
}

test "holding the last garment back until 3:15 gives three stars, and until 3:16 gives two" {
  set_time_limit(2m)
  (minute, stars) = each((15, 3), (16, 2))
  outcome = at_the_end(played(:monday, held_back(owners_moves(:monday), 15, minute)))
  expect outcome.earned == Star.all[..stars] and outcome.finished_at == 15 * 60 + minute
}

test "lifting a garment out breaks the finish, and bringing in or folding one that's in doesn't" {
  set_time_limit(2m)
  var world = played(:monday, owners_moves(:monday))
  run_to(edit world, 15, 20)
  handle(edit world, :white_sheet, :bring_in)
  handle(edit world, :white_sheet, :fold)
  expect at_the_end(world).finished_at == 14 * 60 + 55

  // If it's never dropped, the washing is all dry but the day has no finish time.
  drag(edit world, :white_sheet, vec2(105, 66))
  expect at_the_end(world) is Outcome { earned: [:all_dry, :all_ticked], finished_at: none, .. }

  world.hear(:act(:release))
  outcome = at_the_end(world)
  expect outcome.earned == [:all_dry, :all_ticked] and outcome.finished_at == 15 * 60 + 20
}

test "each star is earned without the others" {
  set_time_limit(2m)
  moves = owners_moves(:monday)
  until_two = moves.filter(move => move.minute < 14 * 60)
  expect at_the_end(played(:monday, until_two)).earned == [:all_ticked]

  // The Red shirt goes back in the wash once it's dry, and is only brought in at the end.
  shirt_in =
    moves.find_where(it => it.item == :red_shirt and it.how == :bring_in) else panic("it dries")
  var late = moves + [moves[shirt_in]]
  late[shirt_in].how = :put_in_wash
  expect at_the_end(played(:monday, held_back(late, 15, 0))).earned == [:all_dry, :on_target]
}

test "wet washing that's all brought in has no finish time, and no star" {
  var world = World.new(:monday)
  handle_all(edit world, :bring_in)
  expect at_the_end(world) is Outcome { earned: [], finished_at: none, .. }
}

test "Gran's Monday is hers from 11:44, with one tick and one star, at any speed or frame rate" {
  set_time_limit(2m)
  var world = World.new(:monday, Settings { is_hurrying: each(false, true) })
  seconds: F32 = each(0.016, 0.25)
  while world.inspection is none {
    world.advance(seconds)
    expect world.day.is_grans == (world.day.minute() >= 11 * 60 + 44)
    expect world.day.is_ticked(:right_sock) == (world.day.minute() >= 13 * 60 + 8)
  }

  expect world.day.garments.count(garment => garment.is_ticked) == 1
  expect Outcome.of(world.day)
    == Outcome { weekday: :monday, earned: [:all_dry], finished_at: 15 * 60 + 24, is_grans: true }
}

test "the day is the player's if Gran is sent away at 10:30, and hers if she's called back" {
  set_time_limit(2m)
  var world = World.new(:monday)
  run_to(edit world, 10, 30)
  world.hear(:toggle(:gran))
  expect not at_the_end(world).is_grans

  // By then all that she does is to bring things in, dry or not.
  run_to(edit world, 16, 10)
  world.hear(:toggle(:gran))
  expect at_the_end(world).is_grans
}
