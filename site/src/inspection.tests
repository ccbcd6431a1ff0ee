import ./controls { Settings }
import ./playing { finish, monday_brought_in_at }
import ./rules/cut { Layer }
import ./rules/day { with_one_wet_cell }
import ./world { World }

test "the verdict names the one wet cell, whichever layer it's in" {
  (layer, verdict) = each(
    (Layer.front, "Wet at the hem"),
    (Layer.pocket, "Wet in a pocket"),
    (Layer.back, "Wet at the hem"),
  )
  findings = Inspection.of(with_one_wet_cell(layer)).findings
  expect findings.map(finding => finding.verdict.words()) == ["Dry", verdict, "Dry"]
  expect findings[1].rings.map(cell => cell.layer) == [layer]
}

test columns_for {
  18, vec2(1260, 640) => 6
  18, vec2(660, 250)  => 9
  18, vec2(474, 209)  => 9
  18, vec2(350, 520)  => 4
  13, vec2(350, 520)  => 4
}

type Side = Int where 1 <= it <= 200

test "a garment keeps within its place, and so does a ring on any cell" (
  item: Item,
  width: Side,
  height: Side,
) {
  place = Area { center: vec2(40, -7), size: vec2(F32(width), F32(height)) }
  finding = Finding { item, verdict: :wet_all_over, rings: cut.cells_of(item.kind) }
  pose = finding.pose_in(place)
  for cell in finding.rings {
    spare =
      place.size / 2 - (finding.focus(cell, pose) - place.center).abs() - ring_reach * pose.scale
    expect min(spare.x, spare.y) > -0.001
  }
}

test "any garment is twelve pixels tall in a place that's thirty or more each way" (
  item: Item,
  wider: u8,
  taller: u8,
) {
  place = Area { center: vec2(40, -7), size: vec2(F32(wider), F32(taller)) + 30 }
  pose = Finding { item, verdict: :dry, rings: [] }.pose_in(place)
  expect F32(item.kind.height) * pose.scale >= 12
}

test "the verdicts come one at a time" {
  var inspection = Inspection.of(Day.new(:monday, [:red_shirt, :odd_sock, :blue_jeans]))
  expect inspection.checked() == 0
  inspection.advance(2.2)
  expect inspection.checked() == 2 and inspection.seconds_since_done() < 0
  inspection.advance(60)
  expect inspection.checked() == 3 and inspection.seconds_since_done() > 0
}

// A garment's verdict, and the parts of it that are ringed.
fn found(world: World, item: Item) -> (Text, Text) {
  finding =
    world.inspection?.findings.first_where(it => it.item == item) else panic("it's on the table")
  (finding.verdict.words(), finding.rings.map(cell => cell.part.name).join(" "))
}

test "Monday's first six garments are brought in at eleven" {
  set_time_limit(1m)
  world = monday_brought_in_at(11, 0)
  expect found(world, :sailor_shirt) == ("Wet in a pocket", "hem pocket")
  expect found(world, :spotted_dress) == ("Wet in a pocket", "hem pocket pocket")
  expect found(world, :blue_jeans) == ("Wet all over", "hem pocket pocket")
  expect found(world, :red_shirt) == ("Wet all over", "seam pocket")
}

test "they're brought in at five to twelve" {
  set_time_limit(1m)
  world = monday_brought_in_at(11, 55)
  expect found(world, :sailor_shirt) == ("Dry", "") and found(world, :spotted_dress) == ("Dry", "")
  expect found(world, :blue_jeans) == ("Wet in a pocket", "hem pocket")
  expect found(world, :white_sheet) == ("Wet at the hem", "hem")
}

test "they're left out, and the other seven are never hung" {
  set_time_limit(1m)
  var world = World.new(:monday, Settings { is_gran_helping: false })
  finish(edit world)
  six: List<Item> = [
    :sailor_shirt, :spotted_dress, :beach_towel, :blue_jeans, :left_sock, :white_sheet,
  ]
  for item in world.day.weekday.washing() {
    expect found(world, item).0
      == if six.has(item) { "Left out in the rain" } else { "Wet all over" }
  }
}

test "Gran's Friday ends with all but the Beach towel and the Work jeans dry" {
  set_time_limit(1m)
  var world = World.new(:friday)
  while world.inspection is none { world.advance(0.25) }
  expect world.day.weekday.washing().count(item => found(world, item).0 == "Dry") == 16
  expect found(world, :beach_towel).0 == "Wet along a seam"
  expect found(world, :work_jeans).0 == "Wet at the hem"
}
