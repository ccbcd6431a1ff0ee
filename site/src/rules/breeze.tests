import ./water { Patch, saturation }

// One saturated cell of air halfway across the garden, after the wind has blown for a while.
fn puff_after(steps: Int, wind: F32, y: Size = 30) -> Water {
  var water =
    Water.new([Patch { water: saturation, capacity: saturation }], air_columns * air_rows, 1)
  water.evaporate(0, garden.air_cell_at(64, y), saturation)
  for _ in 0..steps { blow(edit water, Weather { ..Weather(:monday, 600), wind }) }
  water
}

fn mean_column(water: Water) -> Int {
  var moment = 0
  for cell, vapor in water.air { moment += cell % air_columns * vapor }
  moment / water.air.sum()
}

test "a puff of damp air drifts downwind, and farther in a stronger wind" {
  expect 38 <= mean_column(puff_after(20, 0.5)) <= 41
  expect 45 <= mean_column(puff_after(20, 1)) <= 48
  expect 22 <= mean_column(puff_after(20, -0.5)) <= 25
}

test "the hedge slows the air near the ground" {
  expect mean_column(puff_after(20, 1, y: 60)) < mean_column(puff_after(20, 1, y: 14)) - 3
}

test "damp air mixes upward and downward, and escapes from the top but not into the lawn" {
  air = puff_after(1, 0).air
  middle = garden.air_cell_at(64, 30)
  expect air[middle - air_columns] > 0 and air[middle + air_columns] > 0
  expect puff_after(1, 0, y: 0).blown_away > 0
  expect puff_after(1, 0, y: garden.lawn - 1).blown_away == 0
}

test "in the end, all of it is blown away" {
  expect puff_after(20, 0.8).blown_away < saturation / 100
  expect puff_after(200, 0.8).blown_away == saturation
}
