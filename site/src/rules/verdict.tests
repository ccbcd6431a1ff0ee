import ./cut { Layer }
import ./dryness { dry_cloth }
import ./garment { Place }
import ./wardrobe { Item }

// The verdict on a garment that's bone dry, except for the water that this gives each cell.
fn words_for(item: Item, place: Place, water_in: fn(Int, Cell) -> Int) -> Text {
  var garment = Garment.new(item, 0)
  garment.move_to(place)
  cloth = List.filled_by(garment.cells.size, k => Patch {
    water: water_in(k, garment.cells[k]),
    capacity: 1000,
  })

  Verdict.of(garment, cloth).words()
}

test "a garment that's left out passes if it stays dry, and fails by a single cell" {
  expect words_for(:red_shirt, :hung(:low, 30), (_, _) => 50) == "Dry"
  expect words_for(:red_shirt, :hung(:low, 30), (k, _) => if k == 9 { 51 } else { 0 })
    == "Left out in the rain"
}

test "a towel that's wet on just one side isn't wet all over, but one more cell makes it so" {
  expect words_for(:pink_towel, :basket, (k, _) => if k < 240 { 900 } else { 0 })
    == "Wet along a seam"
  expect words_for(:pink_towel, :basket, (k, _) => if k < 241 { 900 } else { 0 }) == "Wet all over"
}

test "the wettest part is named, unless a pocket is wet" {
  (part, words) = each(
    (Part.middle, "Wet in places"),
    (Part.top, "Wet where the pegs go"),
    (Part.seam, "Wet along a seam"),
    (Part.hem, "Wet at the hem"),
  )
  in_pockets = each(50, 51)
  verdict = words_for(:blue_jeans, :brought_in, (_, cell) => match cell.layer {
    :front => if cell.part == part { 900 } else { 0 }
    :pocket => in_pockets
    :back => 0
  })

  expect verdict == if in_pockets == 50 { words } else { "Wet in a pocket" }
}

test "the wettest spot gets no second ring when it's in a pocket" {
  dress = Garment.new(:lilac_dress, 3)
  var cloth = dry_cloth(dress)
  for k, cell in dress.cells {
    if cell.layer == :pocket { cloth[3 + k].water = 100 + cell.column * 10 + cell.row }
  }

  expect rings(dress, cloth).map(cell => (cell.column, cell.row)) == [(13, 14), (5, 13)]
}

test "a pocket's ring goes under the wettest spot, when that's right in front of it" {
  dress = Garment.new(:lilac_dress, 3)
  var cloth = dry_cloth(dress)
  for k, cell in dress.cells {
    if cell.layer == :pocket { cloth[3 + k].water = 100 }
    if cell.layer == :front and (cell.column, cell.row) == (4, 13) { cloth[3 + k].water = 500 }
  }

  expect rings(dress, cloth).map(cell => (cell.column, cell.row)) == [(4, 13), (4, 13), (12, 13)]
}
