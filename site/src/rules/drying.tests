import ./garment { Place }
import ./layout { Exposure }

fn sky(wind: F32 = 0, sun: F32 = 0, rain: F32 = 0) -> Weather {
  Weather { ..Weather(:monday, 600), wind, sun, rain }
}

fn under_dry_air(cloth: List<Patch>) -> Water {
  Water.new(cloth, garden.air_columns * garden.air_rows, garden.width)
}

// What one step lifts from a wet patch that gets this much of the breeze and of the sun.
fn lifted(weather: Weather, breeze: F32 = 2, sun: F32 = 1, y: Size = 0) -> Int {
  var water = under_dry_air([Patch { water: 9000, capacity: 9000 }])
  exposure = Exposure { patch: 0, x: 41, y, breeze, sun, is_in_front: true }
  evaporate(edit water, Layout { exposures: [exposure] }, weather)

  // It all goes to the cell of air that the patch is in.
  loss = 9000 - water.cloth[0].water
  expect water.air[y / 2 * 64 + 20] == loss
  loss
}

test "the breeze lifts moisture with no sun, and more the harder it blows from either side" {
  expect lifted(sky()) == 88
  expect lifted(sky(wind: 0.5)) == 208 and lifted(sky(wind: -0.5)) == 208
  expect lifted(sky(wind: 1)) == 328 and lifted(sky(wind: -1)) == 328
}

test "the sun lifts moisture with no breeze, and more the brighter it is" {
  expect lifted(sky(sun: 0.5)) == 88 + 44 and lifted(sky(sun: 1)) == 88 + 88
}

test "shade keeps off only the sun, and shelter only the breeze" {
  fair = sky(wind: 1, sun: 1)
  expect lifted(fair) == 328 + 88
  expect lifted(fair, sun: 0) == 328 and lifted(fair, breeze: 0) == 88
}

test "the hedge takes some of the wind from the low line, but none of the sun" {
  expect lifted(sky(wind: 1), y: 40) == 264 and lifted(sky(sun: 1), y: 40) == 88 + 88
}

test "a puddle dries into the air just above it, and faster in the sun" {
  (sun, loss) = each((F32(0), 44), (F32(1), 308))
  var water = under_dry_air([])
  water.rain_on_ground(41, 9000)
  evaporate(edit water, Layout {}, sky(sun: sun))
  expect water.ground[41] == 9000 - loss and water.air[33 * 64 + 20] == loss
}

test "rain spots the cloth that's in front and the whole lawn, and nothing that's covered" {
  var sheet = Garment.new(:white_sheet, 0), towel = Garment.new(:pink_towel, sheet.cells.size)
  sheet.move_to(Place.hung(:high, 20))
  towel.move_to(Place.hung(:high, 44))
  layout = Layout.of([sheet, towel], [1, 0])
  cloth = List.filled(sheet.cells.size + towel.cells.size, Patch { water: 0, capacity: 100_000 })
  var water = under_dry_air(cloth)
  for step in 0..1500 { rain(edit water, layout, sky(rain: 1), step) }

  // The towel covers the sheet's last six columns, and its own back.
  for k, patch in sheet.patches(water.cloth) {
    expect (patch.water > 0) == (sheet.cells[k].column < 24)
  }

  for k, patch in towel.patches(water.cloth) {
    expect (patch.water > 0) == (towel.cells[k].layer == :front)
  }

  expect water.ground.all(puddle => puddle > 0)
}

test "rain runs off soaked cloth onto the ground straight below" {
  layout = Layout {
    exposures: [Exposure { patch: 0, x: 41, y: 20, breeze: 2, sun: 1, is_in_front: true }],
  }

  var under_cloth = under_dry_air([Patch { water: 9000, capacity: 9000 }]), bare = under_dry_air([])
  for step in 0..1500 {
    rain(edit under_cloth, layout, sky(rain: 1), step)
    rain(edit bare, Layout {}, sky(rain: 1), step)
  }

  for x, puddle in under_cloth.ground { expect (puddle > bare.ground[x]) == (x == 41) }
}

test "a hem goes on dripping when the cloth below is soaked, and the rest runs off to the ground" {
  (room, soaked_up, run_off) = each((5000, 1000, 0), (300, 300, 700), (0, 0, 1000))
  hem = Patch { water: 100_000, capacity: 100_000 }
  var water = under_dry_air([hem, Patch { water: 9000 - room, capacity: 9000 }])
  drip(edit water, Layout {
    edges: [Edge { patch: 0, x: 41, y: 34, lands_at: 40, runs_down: [1] }],
  })

  expect water.cloth[0].water == 99_000 and water.cloth[1].water == 9000 - room + soaked_up
  expect water.ground[41] == run_off
}

test "a drip runs on down soaked cloth, into the first cells that have room" {
  hem = Patch { water: 100_000, capacity: 100_000 }
  rooms: List<Amount> = [0, 300, 5000, 5000]
  var water = under_dry_air([hem] + rooms.map(room => Patch { water: 9000 - room, capacity: 9000 }))
  edge = Edge { patch: 0, x: 41, y: 34, lands_at: 40, runs_down: [1, 2, 3, 4] }
  drip(edit water, Layout { edges: [edge] })
  expect water.cloth.map(patch => Int(patch.water)) == [99_000, 9000, 9000, 4700, 4000]
  expect water.ground.sum() == 0
}

test "a damp spot wicks into the four cells beside it, and stays in its own layer" {
  towel = Garment.new(:pink_towel, 0)
  cloth = towel.cells.map(cell => {
    is_spot = (cell.layer, cell.column, cell.row) == (:front, 5, 10)

    // This is too little to sink.
    Patch { water: if is_spot { 2000 } else { 0 }, capacity: 100_000 }
  })

  var water = under_dry_air(cloth)
  spread(edit water, towel)
  damp = List.filled_by(cloth.size, k => k).filter(k => water.cloth[k].water > 0)
  expect damp.map(k => (towel.cells[k].column, towel.cells[k].row))
    == [(5, 9), (4, 10), (5, 10), (6, 10), (5, 11)]
  expect damp.all(k => towel.cells[k].layer == :front)
}
