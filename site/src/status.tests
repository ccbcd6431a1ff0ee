import ./rules/water { Patch }

expect clock_time(9 * 60 + 5) == "9:05" and clock_time(12 * 60) == "12:00"
expect clock_time(16 * 60 + 20) == "4:20"

expect rain_warning(14 * 60 + 59) == "Rain at four"
expect rain_warning(15 * 60 + 59) == "Rain in 1 min"
expect rain_warning(16 * 60) == "It's raining!"

test "each place's water is given in liters" {
  var water = Water.new(List.filled(600, Patch { water: 1_000_000, capacity: 1_000_000 }), 600, 1)
  for k in 0..600 { water.evaporate(k, k, 50_000) }
  for k in 0..200 { water.blow_away(k, 1000) }
  for k in 0..100 { water.drip(k, 0, 700_000) }
  expect accounts_of(water) == Accounts { cloth: 5.0, air: 0.2, ground: 0.7, blown_away: 0.1 }
}
