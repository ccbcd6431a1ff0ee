import ./cut { Layer }
import ./day { with_one_wet_cell }
import ./wardrobe { Item }
import ./week { Weekday }

fn as_it_opens(weekday: Weekday) -> Day {
  var day = Day.new(weekday, weekday.washing())
  make_a_start(edit day)
  day
}

fn left_wet(take day: Day) -> Int {
  while not day.is_over() {
    day.step()
    _ = potter(edit day)
  }

  expect day.garments.all(garment => not garment.is_hung())
  day.order.count(number => not day.is_dry(number))
}

test "Gran gets everything dry and in from Monday to Thursday" {
  set_time_limit(1m)
  weekday = each(Weekday.monday, Weekday.tuesday, Weekday.wednesday, Weekday.thursday)
  expect left_wet(as_it_opens(weekday)) == 0
}

fn hang_with_thin_things_folded(edit day: Day) {
  for number in day.order.sorted().sorted_by(number => -bulk(day.garments[number])) {
    is_thin = day.garments[number].item.kind is :shirt | :dress | :sheet
    _ = try_to_hang(edit day, number, if is_thin { :in_two } else { :open })
  }
}

test "Friday is too much for her, unless the thin things are folded from the start" {
  set_time_limit(1m)
  expect left_wet(as_it_opens(:friday)) > 0

  var day = Day.new(:friday, Weekday.friday.washing())
  hang_with_thin_things_folded(edit day)
  expect left_wet(day) == 0
}

test "Friday can still be won by someone who takes over from her at ten past nine" {
  set_time_limit(1m)
  var day = as_it_opens(:friday)
  while day.minute() < 9 * 60 + 10 {
    day.step()
    _ = potter(edit day)
  }

  for number in 0..day.garments.size { day.move(number, :basket) }
  hang_with_thin_things_folded(edit day)
  expect left_wet(day) == 0
}

test "she brings in what's dry, and leaves out jeans that have one wet cell" {
  var day = with_one_wet_cell(each(Layer.front, Layer.pocket, Layer.back))
  for number in 0..3 { day.move(number, :hung(:high, 20 + number * 20)) }
  for _ in 0..3 { _ = potter(edit day) }
  expect day.garments.map(garment => garment.place) == [:brought_in, :hung(:high, 40), :brought_in]
}

test "the roomiest spot is the first gap from the upwind end that's wide enough" {
  var day = Day.new(:monday, [:white_sheet, :red_shirt])
  day.move(0, :hung(:high, 26))
  expect roomiest_spot(day, 1, :open) == Spot { place: :hung(:high, 56), overlap: 0 }
  expect roomiest_spot(day, 1, :in_two) == Spot { place: :hung(:high, 16), overlap: 0 }
  expect roomiest_spot(Day.new(:thursday, [:red_shirt]), 0, :open).place == :hung(:high, 94)
}

test "on full lines, the roomiest spot overlaps as little as it can" {
  var day = Day.new(:monday, List.filled(7, Item.white_sheet))
  for number in 0..6 { expect try_to_hang(edit day, number, :open) }
  expect roomiest_spot(day, 6, :in_three).overlap == 4
}

// Gran's Friday has folds, drips, both baskets and, once she's sent away, rain on the cloth.
test "the same moves at the same times move the same water, to the unit" {
  set_time_limit(1m)
  var day = as_it_opens(:friday)
  while not day.is_over() {
    day.step()
    if day.minute() < 15 * 60 { _ = potter(edit day) }
  }

  water = day.water
  expect (water.air.sum(), water.ground.sum()) == (15_450_636, 270_053_754)
  expect (water.blown_away, water.rained) == (794_583_384, 299_475_000)
  expect day.garments.map(garment => garment.patches(water.cloth).sum(patch => patch.water)) == [
    26425, 9662, 32795, 16637, 34630, 83770, 74653, 10587393, 10835599, 10926752, 37518, 10050308,
    12355759, 28288, 13715, 1896934, 6614, 24413795,
  ]
}

test "what she does at 9:56 leaves the day the player's, and what she does at 10:00 doesn't" {
  (minute, is_hers) = each((56, false), (60, true))
  var day = Day.new(:monday, [:red_shirt])
  for _ in 0..minute * 6 { day.step() }
  _ = potter(edit day)
  expect day.garments[0].is_hung() and day.is_grans == is_hers
}
