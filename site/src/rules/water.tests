// A thin patch and one that's three times as thick, with two cells of air and one puddle.
fn two_patches(thin: Amount, thick: Amount) -> Water {
  Water.new(
    [Patch { water: thin, capacity: 100_000 }, Patch { water: thick, capacity: 300_000 }],
    2,
    1,
  )
}

fn amounts(water: Water) -> List<Int> { water.cloth.map(patch => Int(patch.water)) }

test "water wicks toward the drier patch, even if that one holds more" {
  var water = two_patches(80_000, 120_000)
  water.wick(1, 0, 500)
  expect amounts(water) == [65_000, 135_000]
  water.wick(0, 1, 1000)
  expect amounts(water) == [50_000, 150_000]
}

test "a trickle stops when the patch below is full" {
  var water = two_patches(90_000, 200_000)
  water.trickle(1, 0, 50_000)
  expect amounts(water) == [100_000, 190_000]
}

test "air takes less as it gets damper, and nothing once it's saturated" {
  var water = two_patches(100_000, 0)
  water.evaporate(0, 0, 25_000)
  water.evaporate(0, 0, 10_000)
  expect water.air[0] == 30_000
  water.evaporate(0, 0, saturation)
  water.evaporate(0, 0, saturation)
  expect water.air[0] == saturation and amounts(water) == [50_000, 0]
}

test "vapor drifts from cell to cell, and is then blown away" {
  var water = two_patches(100_000, 0)
  water.evaporate(0, 0, 40_000)
  water.drift(0, 1, 250)
  water.blow_away(1, 500)
  expect water.air == [30_000, 5000] and water.blown_away == 5000
}

test "drips and the rain that runs off end up on the ground, which dries too" {
  var water = two_patches(95_000, 1000)
  water.drip(1, 0, 3000)
  water.rain_on_cloth(0, 0, 8000)
  water.evaporate_puddle(0, 1, 500)
  expect amounts(water) == [100_000, 0] and water.ground == [3500] and water.rained == 8000
}

expect Patch { water: 5000, capacity: 100_000 }.is_dry()
expect not Patch { water: 5001, capacity: 100_000 }.is_dry()
