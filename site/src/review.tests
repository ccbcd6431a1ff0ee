test "each garment has a place of its own on the table" {
  for count in [13, 15, 18] {
    slots = List.filled_by(count, number => slot_of(number, count))
    expect slots.all(slot => 12 < slot.x < 116 and 15 < slot.y < 58)
    expect slots.all(slot => slots.count(other => (other - slot).length() < 19) == 1)
  }
}

test "the verdicts come one at a time" {
  var review = Review.of(Day.new(:monday, [:red_shirt, :odd_sock, :blue_jeans]))
  expect review.checked() == 0
  review.step(2.2)
  expect review.checked() == 2 and review.seconds_since_done() < 0
  review.step(60)
  expect review.checked() == 3 and review.seconds_since_done() > 0
}
