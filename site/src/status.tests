import ./controls { Command }
import ./rules/water { Patch }

expect clock_time(9 * 60 + 5) == "9:05" and clock_time(12 * 60) == "12:00"
expect clock_time(16 * 60 + 20) == "4:20"

expect rain_warning(14 * 60 + 59) == "Rain at four"
expect rain_warning(15 * 60 + 59) == "Rain in 1 min"
expect rain_warning(16 * 60) == "It's raining!"

test "each place's water is given in liters" {
  var water = Water.new(List.filled(600, Patch { water: 1_000_000, capacity: 1_000_000 }), 600, 1)
  for k in 0..600 { water.evaporate(k, k, 50_000) }
  for k in 0..200 { water.blow_away(k, 1000) }
  for k in 0..100 { water.drip(k, 0, 700_000) }
  expect accounts_of(water) == Accounts { cloth: 5.0, air: 0.2, ground: 0.7, blown_away: 0.1 }
}

test "the card is the chosen garment's, and what's in either basket isn't counted as hanging" {
  var world = World.new(:monday, Settings { is_gran_helping: false })
  expect Status.of(world).hung_garments == 6 and Status.of(world).chosen is none

  commands: List<Command> = [:choose_next, :handle(:bring_in), :choose_next, :handle(:fold)]
  for command in commands { world.hear(:command(command)) }
  status = Status.of(world)
  expect status.hung_garments == 5 and status.dry_garments == 0
  expect status.chosen is some(Chosen { item: :red_shirt, fold: :in_two, is_hung: false, .. })
}
