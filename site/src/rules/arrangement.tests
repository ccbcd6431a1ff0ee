import ./garden { Line }

// The towel is in front of the sheet, the shirt hangs just clear of both, and the sock is in the
// wash.
fn pegged() -> Day {
  var day = Day.new(:monday, [:white_sheet, :pink_towel, :red_shirt, :left_sock])
  for number, left in [20, 30, 50] { day.move(number, :hung(:high, left)) }
  day
}

test "a garment has changed if it's somewhere else, or folded another way" {
  var day = pegged()
  before = Arrangement.of(day)
  expect before.changed(day).is_empty()
  day.fold(3, :in_two)
  expect before.changed(day) == [3]
  day.move(2, :hung(:high, 51))
  expect before.changed(day) == [2, 3]
}

test "coming to the front is only a change for a garment that was behind another" {
  var day = pegged()
  day.move(1, :hung(:high, 30))
  before = Arrangement.of(day)
  for number in [3, 2] { day.move(number, day.garments[number].place) }
  expect before.changed(day).is_empty()
  day.move(0, :hung(:high, 20))
  expect before.changed(day) == [0]
}

test "garments that only touch, or are on different lines, don't hide each other" {
  var day = pegged()
  day.move(1, :hung(:low, 30))
  before = Arrangement.of(day)
  day.move(0, :hung(:high, 20))
  expect before.changed(day).is_empty()
}

type Number = Int where 0 <= it < 4
type Left = Int where 10 <= it < 120
type Change = hang(Number, Line, Left) | put(Number, Place) | fold(Number, Fold)

fn apply(edit day: Day, changes: [Change]) {
  for change in changes {
    match change {
      :hang(number, line, left) => day.move(number, :hung(line, left))
      :put(number, place) => day.move(number, place)
      :fold(number, fold) => day.fold(number, fold)
    }
  }
}

test "whatever is moved or folded, restoring gives the same day" (
  first: [Change; 4],
  then: [Change; 4],
) {
  var day = pegged()
  apply(edit day, first)
  was = copy day
  apply(edit day, then)
  Arrangement.of(was).restore(edit day)
  expect day == was
}
