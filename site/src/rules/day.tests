import ./cut { Cell, Layer }
import ./water { saturation }

// A day on which each item hangs on the high line, with its left edge at the point given.
fn pegged(weekday: Weekday, pegging: List<(Item, Int)>) -> Day {
  var day = Day.new(weekday, pegging.map(it => it.0))
  for number, (_, left) in pegging { day.move(number, :hung(:high, left)) }
  day
}

fn Day.pass(edit self, minutes: Int) {
  for _ in 0..minutes * steps_per_minute { @step() }
}

fn minutes_to_dry(take day: Day, number: Size) -> Int {
  while not day.is_dry(number) and not day.is_over() { day.pass(1) }
  day.minute() - weather.day_starts
}

// How wet some of a garment's cells are, in thousandths.
fn Day.wetness(self, number: Size, counts: fn(Cell) -> Bool) -> Int {
  garment = @garments[number]
  var held = 0, capacity = 0
  for k, patch in garment.patches(@water.cloth) {
    if counts(garment.cells[k]) {
      (held, capacity) = (held + patch.water, capacity + patch.capacity)
    }
  }

  held * 1000 / capacity
}

test "water sinks to the hem, and drips on the lawn below it" {
  var day = pegged(:monday, [(:pink_towel, 40)])
  day.pass(40)
  expect day.wetness(0, cell => cell.row == 19) > 800
  expect day.wetness(0, cell => cell.row == 4) < 500
  for x, puddle in day.water.ground { expect (puddle > 0) == (40 <= x < 52) }
}

test "the cloth under a peg and along a seam stays damp after the cloth around it" {
  var day = pegged(:monday, [(:white_sheet, 20), (:lilac_dress, 80)])
  day.pass(60)
  expect day.wetness(0, cell => cell.row == 1 and cell.column == 1)
    > day.wetness(0, cell => cell.row == 1 and cell.column == 15) + 100
  expect day.wetness(1, cell => cell.row == 7 and cell.part == :seam)
    > day.wetness(1, cell => cell.row is 5 | 9) + 50
}

test "a garment slows the drying of one that's downwind, and not of one that's upwind" {
  alone = minutes_to_dry(pegged(:monday, [(:red_shirt, 55)]), 0)
  expect minutes_to_dry(pegged(:monday, [(:red_shirt, 55), (:white_sheet, 24)]), 0) > alone + 10
  expect minutes_to_dry(pegged(:monday, [(:red_shirt, 55), (:white_sheet, 74)]), 0) == alone
}

test "when the wind is from the right, the garment on the right dries first" {
  day = pegged(:thursday, [(:red_shirt, 40), (:yellow_shirt, 58)])
  expect minutes_to_dry(day, 1) < minutes_to_dry(day, 0)
}

test "the damp air turns around with Wednesday's wind" {
  (hour, is_blown_right) = each((10, true), (14, false))
  var day = pegged(:wednesday, [(:red_shirt, 55)])
  day.steps = (hour - 9) * 60 * steps_per_minute
  day.pass(5)
  (left, right) =
    (day.water.air[garden.air_cell_at(45, 22)], day.water.air[garden.air_cell_at(83, 22)])
  expect (right > 0) == is_blown_right and (left > 0) != is_blown_right
}

test "folding or overlapping a garment slows it" {
  var day = pegged(:monday, [(:red_shirt, 55)])
  spread_out = minutes_to_dry(day, 0)
  day.fold(0, :in_two)
  expect minutes_to_dry(day, 0) > spread_out + 40
  expect minutes_to_dry(pegged(:monday, [(:red_shirt, 55), (:pink_towel, 64)]), 0) > spread_out + 40
}

test "a wet garment soaks a dry one that it overlaps" {
  var day = Day.new(:monday, [:red_shirt, :pink_towel])
  day.move(0, :hung(:high, 30))
  day.pass(180)
  expect day.is_dry(0)
  day.move(1, :hung(:high, 33))
  day.pass(15)
  expect not day.is_dry(0)
}

test "a wet towel on the high line drips on a dry sheet below it, and not on the lawn" {
  var day = Day.new(:monday, [:white_sheet, :pink_towel])
  day.move(0, :hung(:low, 30))
  day.pass(240)
  expect day.is_dry(0) and day.water.ground.sum() == 0
  day.move(1, :hung(:high, 40))
  day.pass(10)
  expect not day.is_dry(0) and day.water.ground.sum() == 0
}

test "a step dries the washing by that day's weather at that minute" (weekday: Weekday) {
  hour = each(9, 12, 15)
  var day = pegged(weekday, [(:white_sheet, 40)])
  day.steps = (hour - 9) * 60 * steps_per_minute

  // It's too dry to drip, so all that it loses goes into the air.
  cloth = day.water.cloth.map(patch => Patch { ..patch, water: patch.capacity / 2 })
  day.water = Water.new(cloth, day.water.air.size, day.water.ground.size)
  var expected = copy day.water
  drying.evaporate(edit expected, day.layout, Weather(weekday, F32(hour * 60)))
  day.step()
  expect day.water.air.sum() + day.water.blown_away == expected.air.sum()
}

// A bone-dry sock and shirt on either side of jeans that have one cell just too wet to pass.
pub fn with_one_wet_cell(
  layer: Layer,
  weekday: Weekday = :monday,
  pair: Item = :blue_jeans,
) -> Day {
  var day = Day.new(weekday, [:odd_sock, pair, :red_shirt])
  var cloth = day.water.cloth.map(patch => Patch { ..patch, water: 0 })
  jeans = day.garments[1]
  k = jeans.cells.find_last_where(cell => cell.layer == layer) else panic("jeans have every layer")
  edit patch = cloth[jeans.first_patch + k]
  patch.water = patch.capacity / 20 + 1
  day.water = Water.new(cloth, day.water.air.size, day.water.ground.size)
  day
}

test "one wet cell in any layer keeps its own garment from being dry, and no other" {
  day = with_one_wet_cell(each(Layer.front, Layer.pocket, Layer.back))
  expect day.is_dry(0) and not day.is_dry(1) and day.is_dry(2)
}

// Which garment has the sun at this point of the high line.
fn Day.in_front_at(self, x: Int) -> Int? {
  lit = try @layout.exposures.first_where(it => it.x == x and it.y == 25 and it.is_in_front)
  @garments.find_last_where(garment => garment.first_patch <= lit.patch)
}

test "whatever was moved last is in front, and folding doesn't bring it forward" {
  var day = pegged(:monday, [(:white_sheet, 20), (:pink_towel, 30), (:teal_towel, 34)])
  expect day.order == [2, 1, 0]
  expect [25, 32, 35].map(x => day.in_front_at(x)) == [0, 1, 2]
  day.move(0, :hung(:high, 21))
  expect day.order == [0, 2, 1] and day.in_front_at(35) == 0
  day.fold(2, :in_two)
  expect day.order == [0, 2, 1] and day.in_front_at(35) == 0
}

test "nothing dries in the basket" {
  var day = Day.new(:tuesday, [:red_shirt])
  washed = copy day.water.cloth
  day.pass(60)
  expect day.water.cloth == washed
}

test "a half-dry garment stays just as it is in either basket, in sun and in rain" {
  var day = pegged(:monday, [(:odd_sock, 20), (:red_shirt, 30), (:pink_towel, 40)])
  day.pass(30)
  day.move(1, each(Place.basket, Place.brought_in))
  half_dry = copy day.garments[1].patches(day.water.cloth)
  day.pass(5)
  day.fold(1, :in_two)
  day.steps = last_step - 25 * steps_per_minute
  day.pass(25)
  expect day.water.rained > 0 and day.garments[1].patches(day.water.cloth) == half_dry
}

test "the rain wets what's left out, and not what was brought in" {
  var day = pegged(:monday, [(:red_shirt, 20), (:green_shirt, 60)])
  day.pass(7 * 60)
  expect day.is_dry(0) and day.is_dry(1) and day.water.rained == 0
  day.move(1, :brought_in)
  day.pass(30)
  expect not day.is_dry(0) and day.is_dry(1)
  expect day.is_over() and day.minute() == 16 * 60 + 20
}

type Number = Int where 0 <= it < 3
type Move = put(Number, Place) | fold(Number, Fold) | wait

test "whatever is moved or folded, the water adds up" (moves: List<Move>, is_raining: Bool) {
  var day = Day.new(:wednesday, [:blue_jeans, :odd_sock, :red_shirt])
  if is_raining { day.steps = last_step - 90 }
  for move in moves[..min(moves.size, 12)] {
    match move {
      :put(number, place) => day.move(number, place)
      :fold(number, fold) => day.fold(number, fold)
      :wait => day.pass(1)
    }
  }

  day.pass(1)
  Water { cloth, air, ground, blown_away, washed, rained } = day.water
  expect cloth.sum(it => it.water) + air.sum() + ground.sum() + blown_away == washed + rained
  expect air.all(vapor => vapor <= saturation)
  expect day.order.sorted() == [0, 1, 2]
}

test "a wanted garment is ticked up to the last step of its minute, and not a step later" {
  (steps_past_noon, is_ticked) = each((0, true), (5, true), (6, false))
  var day = pegged(:monday, [(:red_shirt, 16), (:green_shirt, 70)])
  day.pass(180)
  for _ in 0..steps_past_noon { day.step() }
  for number in 0..2 { day.move(number, :brought_in) }
  expect day.is_dry(0) and day.garments[0].is_ticked == is_ticked
  expect day.is_dry(1) and not day.garments[1].is_ticked
}

test "one wet cell in any layer keeps a wanted garment from being ticked" {
  layer = each(Layer.front, Layer.pocket, Layer.back)
  var day = with_one_wet_cell(layer, weekday: :wednesday, pair: :faded_jeans)
  for number in 0..2 { day.move(number, :brought_in) }
  expect day.garments[0].is_ticked and not day.garments[1].is_ticked
}
