// Tests of what the picture is made from, and that a press finds the same garments in it.
import random { Rng }
import shading { vec2 }
import ./controls { Settings }
import ./picture/baskets { is_umbrella_at }
import ./picture/cloth { is_painted_at }
import ./picture/robin { is_robin_at }
import ./picture/tag { is_tag_at }
import ./picture/twinkles
import ./picture/washing { is_peg_at }
import ./playing {
  handle, handle_all, is_dry, monday_brought_in_at, number_of, red_shirt_alone_until, run_to,
  settle,
}
import ./pointing { garment_at }
import ./rules/garden { Line }
import ./rules/garment { Fold }
import ./rules/wardrobe { Item }
import ./rules/week { Weekday }

test "the garment that was moved last is drawn last, and is the one that's picked up" {
  var world = World.new(:monday)
  shirts = each([Item.sailor_shirt, Item.red_shirt], [Item.red_shirt, Item.sailor_shirt])
  world.hear(:toggle(:pause))
  for shirt in shirts {
    handle(edit world, shirt, :hang_on(:low))
    for _ in 0..30 { handle(edit world, shirt, :slide(3)) }
  }

  settle(edit world)
  hung = back_to_front(world).filter(number => world.day.garments[number].is_hung())
  expect hung[hung.size - 2..] == shirts.map(shirt => number_of(world, shirt))
  expect garment_at(world, vec2(103, 48)) == number_of(world, shirts[1])
}

// Points of a garment that can be seen over the rims of the baskets. Sixteen make a square unit.
fn seen_in_baskets(world: World) -> List<List<Vec2>> {
  order = back_to_front(world).filter(number => not world.day.garments[number].is_hung())
  cloths = order.map(number => cloth_of(world, number))
  wind = wind_of(world)
  var seen = List.filled(world.day.garments.size, List<Vec2>())
  for rim in [baskets.wet_rim, baskets.dry_rim] {
    for across in -60..=60 {
      for up in 0..26 {
        at = rim + vec2(F32(across), F32(-up)) / 4
        front = cloths.find_last_where(cloth => cloth.distance_to(wind, at) < 0) else continue
        seen[order[front]].push(at)
      }
    }
  }

  seen
}

test "Thursday's odd sock can be seen in the basket, and picked out of it" {
  world = World.new(:thursday)
  sock = number_of(world, :odd_sock)
  expect seen_in_baskets(world)[sock].any(at => garment_at(world, at) == sock)
}

data Packing { fold: Fold, is_brought_in: Bool }

fn expect_all_to_show(weekday: Weekday, packings: [Packing]) {
  var world = World.new(weekday, Settings { is_paused: true })
  for packing in packings[..world.day.garments.size] {
    world.hear(:act(:choose_next))
    if packing.is_brought_in { world.hear(:act(:handle(:bring_in))) }
    for _ in 1..packing.fold.panels { world.hear(:act(:handle(:fold))) }
  }

  settle(edit world)
  for number, points in seen_in_baskets(world) {
    if world.day.garments[number].is_hung() { continue }
    expect points.size >= 16 and points.any(at => garment_at(world, at) == number)
  }

  // Each tag is pinned to a part of its own garment that isn't hidden, and can be pressed itself.
  for number in tagged(world) {
    tag = tag_on(world, number)
    under_pin = back_to_front(world)
      .last_where(it => cloth_of(world, it).distance_to(wind_of(world), tag.pin) < 0)
    expect under_pin == number
    around = List.filled_by(400, k => tag.eye + vec2(F32(k % 20) - 10, F32(k / 20) - 10) / 2)
    expect around.any(at => tag.distance_to(at) < 0 and garment_at(world, at) == number)
  }
}

test "every garment in a basket can be seen and picked out" (
  weekday: Weekday,
  packings: [Packing; 18],
) {
  expect_all_to_show(weekday, packings)
}

test "the fullest basket shows everything, whichever garment is folded" {
  var packings = [Packing { fold: :open, is_brought_in: true }; 18]
  packings[each(0..18)].fold = each(Fold.open, Fold.in_two, Fold.in_three)
  expect_all_to_show(:friday, packings)
}

// The rings that are drawn on a garment, in cells from the top left corner of its picture.
fn rings_on(world: World, item: Item) -> List<Vec2> {
  number = number_of(world, item)
  table = table_for(world) else panic("the day is over")
  cloth = cloth_of(world, number)
  table.rings
    .filter(ring => cloth.distance_to(wind_of(world), ring.at) < 0.5)
    .map(ring => cloth.pose.to_cloth(ring.at))
}

test "jeans that are brought in at eleven have a ring on each pocket, and one on a hem" {
  set_time_limit(1m)
  rings = rings_on(monday_brought_in_at(11, 0), :blue_jeans)
  expect rings.size == 3
  expect rings.count(at => 1.4 < at.x < 4.8 and 2.9 < at.y < 6.7) == 1
  expect rings.count(at => 7.4 < at.x < 10.8 and 2.9 < at.y < 6.7) == 1
  expect rings.count(at => at.y > 22) == 1
}

test "at five to twelve, the rings are on the right of the jeans and of the sheet" {
  set_time_limit(1m)
  world = monday_brought_in_at(11, 55)
  expect rings_on(world, :sailor_shirt).is_empty() and rings_on(world, :spotted_dress).is_empty()
  expect rings_on(world, :blue_jeans) is [hem, pocket]
    and 7 < hem.x < 12
    and 22 < hem.y < 23
    and 7.4 < pocket.x < 10.8
    and 2.9 < pocket.y < 6.7
  expect rings_on(world, :white_sheet) is [corner] and (corner - vec2(29.5, 18.5)).length() < 0.05
}

// This goes back from the ring to the cloth as the shader does, and shares nothing with `focus`.
test "every ring is drawn on the cell that it stands for" {
  set_time_limit(1m)
  world = monday_brought_in_at(each(9, 10, 11, 12), 55)
  for finding in world.inspection?.findings else panic("the day is over") {
    drawn = rings_on(world, finding.item)
    expect drawn.size == finding.rings.size
    for k, cell in finding.rings {
      expect (drawn[k] - vec2(F32(cell.column) + 0.5, F32(cell.row) + 0.5)).length() < 0.05
    }
  }
}

fn tagged_items(world: World) -> List<Item> {
  tagged(world).sorted().map(number => world.day.garments[number].item)
}

test "a wanted garment wears a tag until it's ticked or missed" {
  var world = red_shirt_alone_until(12, 0)
  expect tagged_items(world) == [:red_shirt, :pink_towel, :right_sock]
  if each(true, false) {
    handle(edit world, :red_shirt, :bring_in)
  } else {
    run_to(edit world, 12, 1)
  }

  expect tagged_items(world) == [:pink_towel, :right_sock]
}

test "a wanted sock that hangs behind a sheet can be picked out by its tag" {
  var world = World.new(:monday, Settings { is_paused: true })
  for item in [Item.right_sock, Item.flowered_sheet] { handle(edit world, item, :hang_on(:low)) }
  settle(edit world)
  expect garment_at(world, vec2(18.5, 46.5)) == number_of(world, :right_sock)
  expect garment_at(world, vec2(19.5, 41.5)) == number_of(world, :flowered_sheet)
}

// A point of the garden, from above the high line down to the rims of the baskets.
fn anywhere(edit rng: Rng) -> Vec2 {
  (x, y) = rng.float32_pair()
  vec2(x * 128, 12 + y * 60)
}

// The whole wash is pegged out, and then there's a move at random every few minutes until the
// inspection. Each glimpse comes a little after one, so some catch a garment on its way.
fn glimpse_a_muddled_day(weekday: Weekday, glimpse: fn(World, edit Rng)) {
  var world = World.new(weekday, Settings { is_gran_helping: false })
  var rng = random.new(Int(weekday))
  items = weekday.washing()
  handle_all(edit world, :peg_out)
  while world.inspection is none {
    item = items[rng.below(items.size)]
    match rng.below(5) {
      0 => handle(edit world, item, :fold)
      1 => handle(edit world, item, :hang_on(Line.all[rng.below(2)]))
      2 => handle(edit world, item, :slide(i8(rng.between(-30, 30))))
      3 => handle(edit world, item, if rng.chance(0.3) { :put_in_wash } else { :peg_out })
      else => {
        world.hear(:act(:press(anywhere(edit rng), 0.1)))
        world.hear(:act(:point(anywhere(edit rng))))
      }
    }

    world.advance(F32(rng.float()) * 0.6)
    if world.inspection is none { glimpse(world, edit rng) }
    world.hear(:act(:release))
    world.advance(2)
  }
}

// The garments from back to front, and the wind that blows them, as `draw` hands them to the GPU.
data Sight { scene: Scene, numbers: List<Size>, cloths: List<Cloth> }

fn Sight.of(world: World) -> Sight {
  numbers = back_to_front(world)
  Sight {
    scene: scene_of(world, vec2(1024, 640)),
    numbers,
    cloths: numbers.map(number => cloth_of(world, number)),
  }
}

// The garment that's painted last at a point, unless that's at an edge. The margin is two pixels in
// a window that's 2560 across.
fn Sight.garment_clearly_at(self, at: Vec2) -> Size? {
  painted = [vec2(0, 0), vec2(0.1, 0), vec2(-0.1, 0), vec2(0, 0.1), vec2(0, -0.1)].map(
    nudge => @cloths.find_last_where(cloth => is_painted_at(cloth, @scene, at + nudge))
  )
  if painted.all(it => it == painted[0]) { @numbers[try painted[0]] } else { none }
}

test "in any wind, a press on cloth takes the garment that's seen there, unless a tag is in front" {
  set_time_limit(2m)
  var presses = 0
  glimpse_a_muddled_day(each(Weekday.all), (world, edit rng) => {
    sight = Sight.of(world)
    for _ in 0..150 {
      at = anywhere(edit rng)
      seen = sight.garment_clearly_at(at) else continue
      if tagged(world).any(number => tag_on(world, number).distance_to(at) < 0.3) { continue }
      expect garment_at(world, at) == seen
      presses += 1
    }
  })

  expect presses > 2000
}

test "a press beside a garment takes it from two units away, and not from three, as it's blown" {
  var world = World.new(:thursday, Settings { is_gran_helping: false })
  handle_all(edit world, :put_in_wash)
  handle(edit world, :beach_towel, :hang_on(:high))
  for _ in 0..each(8, 20, 200, 500) { world.advance(0.25) }
  sight = Sight.of(world)
  across = List
    .filled_by(400, k => F32(k) / 10)
    .filter(x => is_painted_at(sight.cloths[0], sight.scene, vec2(x, 29)))
  for (edge, way) in [(across[0], F32(-1)), (across[across.size - 1], F32(1))] {
    expect garment_at(world, vec2(edge + way * 2, 29)) == number_of(world, :beach_towel)
    expect garment_at(world, vec2(edge + way * 3, 29)) is none
  }
}

// The garment under the middle of each twinkle. That has to be cloth, with nothing in front of it.
fn under_twinkles(world: World) -> List<Size> {
  (sight, cast) = (Sight.of(world), cast_of(world))
  twinkles.quads(sight.scene, cast).map(twinkle => {
    (now, at) = (sight.scene, twinkle.center)
    expect not is_tag_at(cast.tags, now, at) and not is_peg_at(cast.cloths, now, at)
    expect not is_umbrella_at(now, at) and not is_robin_at(cast.robin, now, at)
    if cast.carrying is some(carried) { expect not is_painted_at(carried.cloth, now, at) }
    sight.garment_clearly_at(at) else panic("a twinkle isn't on any garment's cloth")
  })
}

test "the middle of every twinkle is on cloth that shows, of a garment that's dry" {
  set_time_limit(2m)
  var count = 0
  glimpse_a_muddled_day(each(Weekday.all), (world, edit _) => {
    for number in under_twinkles(world) {
      expect world.day.is_dry(number)
      count += 1
    }
  })

  expect count > 300
}

test "a dry shirt in front of a damp sheet twinkles all the time, and the sheet never does" {
  var world = World.new(:monday, Settings { is_gran_helping: false })
  run_to(edit world, 11, 55)
  world.hear(:act(:press(vec2(44, 24), 0.125)))
  world.hear(:act(:point(vec2(72, 24))))
  world.hear(:act(:release))
  settle(edit world)
  world.hear(:toggle(:pause))

  // The sheet has only a few minutes' drying to do.
  while not is_dry(world, :white_sheet) {
    seen = under_twinkles(world)
    expect not seen.has(number_of(world, :white_sheet))
    expect seen.count(number => number == number_of(world, :sailor_shirt)) >= 3
    world.advance(0.05)
  }

  expect world.day.minute() >= 12 * 60
}
