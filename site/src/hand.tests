import ./picture/staging

// A red shirt on the high line, held by its middle.
fn holding() -> (Hand, Day) {
  var day = Day.new(:monday, [:red_shirt]), hand = Hand {}
  day.move(0, :hung(:high, 30))
  hand.move(edit day, vec2(39, 23))
  hand.grasp(day, 0, staging.resting_pose(day, 0), 0.1)
  (hand, day)
}

fn dropped_at(x: F32, y: F32) -> Place {
  var (hand, day) = holding()
  hand.move(edit day, vec2(x, y))
  _ = hand.release(edit day)
  day.garments[0].place
}

test "a garment is pegged on the line nearest its top, where it was let go" {
  expect dropped_at(70, 30) == :hung(:high, 61)
  expect dropped_at(70, 45) == :hung(:low, 61)
  expect dropped_at(-400, -900) == :hung(:high, 16) and dropped_at(900, 50) == :hung(:low, 94)
}

test "a garment that's let go near the ground lands in the nearer basket" {
  expect dropped_at(30, 70) == :basket and dropped_at(100, 70) == :brought_in
}

test "a press that hardly moves is a tap, and leaves the garment hanging" {
  var (hand, day) = holding()
  hand.move(edit day, vec2(40, 23))
  expect hand.carried() is none and hand.release(edit day) == 0
  expect day.garments[0].place == :hung(:high, 30)
}

test "a drag that's canceled puts the garment back" {
  var (hand, day) = holding()
  hand.move(edit day, vec2(90, 50))
  expect hand.carried() == 0 and not day.garments[0].is_hung()
  hand.put_back(edit day)
  expect hand.carried() is none and day.garments[0].place == :hung(:high, 30)
}

test "a canceled drag doesn't hang out a garment that Gran brought in after the press" {
  var (hand, day) = holding()
  day.move(0, :brought_in)
  hand.move(edit day, vec2(90, 50))
  hand.put_back(edit day)
  expect day.garments[0].place == :brought_in
}
