import shading { vec2 }
import ./controls { Act }
import ./playing { drag, finish, garment_of, handle, red_shirt_alone_until, run_to }
import ./rules/water { Patch }

expect clock_time(9 * 60 + 5) == "9:05" and clock_time(12 * 60) == "12:00"
expect clock_time(16 * 60 + 20) == "4:20"

expect rain_warning(14 * 60 + 59) == "Rain at four"
expect rain_warning(15 * 60 + 59) == "Rain in 1 min"
expect rain_warning(16 * 60) == "It's raining!"

test "each place's water is given in liters" {
  var water = Water.new(List.filled(600, Patch { water: 1_000_000, capacity: 1_000_000 }), 600, 1)
  for k in 0..600 { water.evaporate(k, k, 50_000) }
  for k in 0..200 { water.blow_away(k, 1000) }
  for k in 0..100 { water.drip(k, 0, 700_000) }
  expect accounts_of(water) == Accounts { cloth: 5.0, air: 0.2, ground: 0.7, blown_away: 0.1 }
}

test "the card is the chosen garment's, and what's in either basket isn't counted as hanging" {
  var world = World.new(:monday, Settings { is_gran_helping: false })
  expect Status.of(world).hung_garments == 6 and Status.of(world).chosen is none

  acts: List<Act> = [:choose_next, :handle(:bring_in), :choose_next, :handle(:fold)]
  for act in acts { world.hear(:act(act)) }
  status = Status.of(world)
  expect status.hung_garments == 5 and status.dry_garments == 0
  expect status.chosen is some(Chosen { item: :red_shirt, fold: :in_two, is_hung: false, .. })
}

fn standing_of_red_shirt(world: World) -> Standing { Status.of(world).entries[0].standing }

test "the Red shirt's entry is plain, then urgent for thirty minutes, and then missed" {
  var world = red_shirt_alone_until(11, 29)
  expect standing_of_red_shirt(world) == :waiting
  times: List<(Int, Int, Standing)> = [
    (11, 30, :waiting), (11, 31, :urgent), (12, 0, :urgent), (12, 1, :missed),
  ]
  for (hour, minute, standing) in times {
    run_to(edit world, hour, minute)
    expect standing_of_red_shirt(world) == standing
  }
}

type Whereabouts = line | hand | wash

test "a dry shirt that isn't in at 12:01 is missed for good, though its verdict is Dry" {
  var world = red_shirt_alone_until(11, 29)
  whereabouts = each(Whereabouts.all)
  if whereabouts == :hand { drag(edit world, :red_shirt, vec2(110, 70)) }
  if whereabouts == :wash { handle(edit world, :red_shirt, :put_in_wash) }
  run_to(edit world, 12, 1)
  expect standing_of_red_shirt(world) == :missed

  world.hear(:act(if whereabouts == :hand { :release } else { :handle(:bring_in) }))
  expect garment_of(world, :red_shirt).place == :brought_in
  expect standing_of_red_shirt(world) == :missed
  world.hear(:toggle(:pause))
  finish(edit world)
  expect Status.of(world).findings is some([_, Finding { item: :red_shirt, verdict: :dry, .. }, ..])
}

test "a ticked garment's water still counts under Cloth" {
  var world = red_shirt_alone_until(11, 15)
  before = Status.of(world).accounts
  handle(edit world, :red_shirt, :bring_in)
  expect standing_of_red_shirt(world) == :ticked and Status.of(world).accounts == before
}

test "each day has the list and the target that the owner gave" {
  lists = Weekday.all.map(weekday => {
    entries = Status.of(World.new(weekday)).entries
    wanted = entries.map(it => "{it.wanted.item.label} {clock_time(it.wanted.by)}").join(", ")
    "{wanted} | {clock_time(weekday.target())}"
  })

  expect lists == [
    "Red shirt 12:00, Right sock 1:15, Pink towel 1:30 | 3:15",
    "Lilac dress 11:45, Teal towel 1:30, Work jeans 2:45 | 3:30",
    "Checked shirt 11:45, Odd sock 1:00, Faded jeans 2:40 | 3:30",
    "Flowered sheet 11:20, Green shirt 11:40, Work jeans 2:00 | 2:30",
    "Yellow shirt 11:30, Teal towel 1:10, Work jeans 2:15 | 3:35",
  ]
}
