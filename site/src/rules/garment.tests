test "folding takes less of the line, and moves the pegs in" {
  var shirt = Garment.new(:red_shirt, 0)
  expect shirt.span() == 18 and shirt.fold.pegs(:shirt) == (5.0, 13.0)
  shirt.refold(:in_two)
  expect shirt.span() == 9 and shirt.fold.pegs(:shirt) == (5.0, 8.0)
  shirt.refold(:in_three)
  expect shirt.span() == 6 and shirt.fold.pegs(:shirt) == (1.0, 5.0)
}

test "a garment that's opened out by the post slides back along the line" {
  var sheet = Garment.new(:white_sheet, 0)
  sheet.refold(:in_three)
  sheet.move_to(:hung(:low, 500))
  expect sheet.place == :hung(:low, 102)
  sheet.refold(:open)
  expect sheet.place == :hung(:low, 82)
}

test "every cell comes out of the wash wet" (item: Item) {
  expect Garment.new(item, 0).washed_patches().all(patch => patch.wetness() > 950)
}

test "a garment overlaps only the stretch of its own line that it hangs over" {
  var towel = Garment.new(:pink_towel, 0)
  expect towel.overlap_with(:high, 16, 96) == 0
  towel.move_to(:hung(:high, 40))
  expect [30, 31, 41, 51, 52].map(left => towel.overlap_with(:high, left, 10)) == [0, 1, 10, 1, 0]
  expect towel.overlap_with(:high, 16, 96) == 12 and towel.overlap_with(:low, 16, 96) == 0
}
