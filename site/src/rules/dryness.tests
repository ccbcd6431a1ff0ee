// Cloth that's bone dry, after three wet patches that belong to some other garment.
pub fn dry_cloth(garment: Garment) -> List<Patch> {
  List.filled(3, Patch { water: 1000, capacity: 1000 })
    + List.filled(garment.cells.size, Patch { water: 0, capacity: 1000 })
}

test "one wet cell in a pocket fails jeans that feel dry on both sides" {
  jeans = Garment.new(:blue_jeans, 3)
  var cloth = dry_cloth(jeans)
  expect is_dry(jeans, cloth)

  in_pocket = jeans.cells.find_where(cell => cell.layer == :pocket) else panic("no pocket")
  cloth[3 + in_pocket].water = 51
  expect wet_spot(jeans, cloth) == in_pocket
  expect feel(jeans, cloth).map(it => (it.layer, it.is_dry))
    == [(Layer.front, true), (Layer.pocket, false), (Layer.back, true)]
}

test "the wet spot is the wettest of several wet cells" {
  towel = Garment.new(:pink_towel, 3)
  var cloth = dry_cloth(towel)
  cloth[3 + 10].water = 200
  cloth[3 + 300].water = 700
  cloth[3 + 400].water = 400
  expect wet_spot(towel, cloth) == 300
}

test "a sheet has one layer to feel, which gives its average" {
  sheet = Garment.new(:white_sheet, 0)
  cloth = List.filled_by(sheet.cells.size, k => Patch { water: k % 2 * 600, capacity: 1000 })
  expect feel(sheet, cloth) == [Feel { layer: :front, wetness: 300, is_dry: false }]
}
