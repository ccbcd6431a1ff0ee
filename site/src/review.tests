import ./rules/cut { Layer }
import ./rules/day { with_one_wet_cell }

test "the verdict names the one wet cell, whichever layer it's in" {
  (layer, verdict) = each(
    (Layer.front, "Wet at the hem"),
    (Layer.pocket, "Wet in a pocket"),
    (Layer.back, "Wet at the hem"),
  )
  findings = Review.of(with_one_wet_cell(layer)).findings
  expect findings.map(finding => finding.verdict()) == ["Dry", verdict, "Dry"]
  expect findings[1].rings.map(cell => cell.layer) == [layer]
}

test "each garment has a place of its own on the table" {
  for count in [13, 15, 18] {
    slots = List.filled_by(count, number => slot_of(number, count))
    expect slots.all(slot => 12 < slot.x < 116 and 15 < slot.y < 58)
    expect slots.all(slot => slots.count(other => (other - slot).length() < 19) == 1)
  }
}

test "the verdicts come one at a time" {
  var review = Review.of(Day.new(:monday, [:red_shirt, :odd_sock, :blue_jeans]))
  expect review.checked() == 0
  review.step(2.2)
  expect review.checked() == 2 and review.seconds_since_done() < 0
  review.step(60)
  expect review.checked() == 3 and review.seconds_since_done() > 0
}
