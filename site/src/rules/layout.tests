import ./garden { Line }
import ./garment { Fold, Place }
import ./wardrobe { Item }

fn hung(item: Item, first_patch: Size, place: Place, fold: Fold = :open) -> Garment {
  var garment = Garment.new(item, first_patch)
  garment.refold(fold)
  garment.move_to(place)
  garment
}

fn Layout.stack_at(self, x: Int, y: Int) -> List<Exposure> {
  @exposures.filter(exposure => exposure.x == x and exposure.y == y)
}

test "every cell hangs once, within the garment's span" (item: Item, fold: Fold) {
  garment = hung(item, 0, :hung(:low, 50), fold)
  exposures = Layout.of([garment], [0]).exposures
  expect exposures.map(it => Int(it.patch)).sorted()
    == List.filled_by(garment.cells.size, k => Int(k))
  expect exposures.all(it => 50 <= it.x < 50 + garment.span() and it.y >= 40)
}

test "folding in three lays the right flap's back on top, and hides the inside from the air" {
  towel = hung(:pink_towel, 0, :hung(:high, 20), :in_three)
  stack = Layout.of([towel], [0]).stack_at(20, 25)
  expect stack.map(it => "{towel.cells[it.patch].layer.name} {towel.cells[it.patch].column}")
    == ["back 11", "front 11", "back 3", "front 3", "front 4", "back 4"]
  expect stack[0].breeze > 1 and stack[5].breeze > 1 and stack[2].breeze < 0.2
  expect stack[0].sun == 1 and stack[5].sun < 0.1
}

test "where garments overlap, the one in front has the sun and touches the other" {
  garments = [
    hung(:white_sheet, 0, :hung(:high, 20)),
    hung(:flowered_sheet, 1000, :hung(:high, 40)),
  ]
  layout = Layout.of(garments, [1, 0])
  [front, back] = layout.stack_at(45, 25) else panic("two sheets overlap here")
  expect front.patch >= 1000 and back.patch < 1000 and front.sun > back.sun
  expect layout.contacts.has(Contact { front: front.patch, back: back.patch })
  expect layout.contacts.size == 10 * 19
}

test "a peg keeps three quarters of the air off the cloth under it" {
  layout = Layout.of([hung(:white_sheet, 0, :hung(:high, 20))], [0])
  expect layout.stack_at(20, 15)[0].breeze == 0.48 and layout.stack_at(35, 15)[0].breeze == 2
  expect layout.stack_at(49, 15)[0].breeze == 0.48
}

test "the high line drips on whatever hangs below it, and otherwise on the lawn" {
  garments = [hung(:white_sheet, 0, :hung(:high, 20)), hung(:flowered_sheet, 1000, :hung(:low, 40))]
  edges = Layout.of(garments, [0, 1]).edges
  expect edges.has(Edge { patch: 18 * 30, x: 20, y: 33, lands_at: garden.lawn, runs_down: [] })
  runs_down: List<Size> = List.filled_by(19, row => 1005 + row * 30)
  expect edges.has(Edge { patch: 18 * 30 + 25, x: 45, y: 33, lands_at: 40, runs_down })
}

expect Layout.of([Garment.new(:red_shirt, 0)], [0]) == Layout {}

// ## Against a plain model, which looks through the washing at one point at a time

// The patches at one point of a garment that's spread out, from front to back.
fn through_flat(garment: Garment, column: Int, row: Int) -> List<Int> {
  cut.Layer.all.filter_map(layer => {
    k = try garment.cells.find_where(
      it => it.layer == layer and it.column == column and it.row == row
    )
    garment.first_patch + k
  })
}

// A flap that's turned over is mirrored, and seen from its back.
fn through_folded(garment: Garment, across: Int, row: Int) -> List<Int> {
  width = garment.item.kind.width
  right_flap = through_flat(garment, width - 1 - across, row).reversed()
  match garment.fold {
    :open => through_flat(garment, across, row)
    :in_two => right_flap + through_flat(garment, across, row)
    :in_three => right_flap
      + through_flat(garment, width / 3 - 1 - across, row).reversed()
      + through_flat(garment, width / 3 + across, row)
  }
}

fn through_all(front_to_back: [Garment], x: Int, y: Int) -> List<Int> {
  front_to_back.flat_map(garment => {
    :hung(line, left) = garment.place else return List<Int>()
    is_over = left <= x < left + garment.span() and line.y <= y < line.y + garment.item.kind.height
    if is_over { through_folded(garment, x - left, y - line.y) } else { List<Int>() }
  })
}

// The places are close together, so that garments often overlap.
type Left = Int where 40 <= it <= 48
data Pegging { item: Item, fold: Fold, line: Line, left: Left, is_in_basket: Bool }

test "the stacks, contacts and drips agree with the model" (a: Pegging, b: Pegging, c: Pegging) {
  garments = List.filled_by(3, number => {
    Pegging { item, fold, line, left, is_in_basket } = [a, b, c][number]
    hung(
      item,
      number * 1000,
      if number == 1 and is_in_basket { :basket } else { :hung(line, left) },
      fold,
    )
  })

  layout = Layout.of(garments, [2, 0, 1])
  front_to_back = [garments[2], garments[0], garments[1]]
  var seen = List<(Int, Int, Int, Bool)>(), touching = List<(Int, Int)>()
  for y in 0..garden.lawn {
    for x in 0..garden.width {
      stack = through_all(front_to_back, x, y)
      for depth, patch in stack { seen.push((patch, x, y, depth == 0)) }
      for depth in 1..stack.size { touching.push((stack[depth - 1], stack[depth])) }
    }
  }

  expect layout.exposures.map(it => (Int(it.patch), Int(it.x), Int(it.y), it.is_in_front)).sorted()
    == seen.sorted()
  expect layout.contacts.map(it => (Int(it.front), Int(it.back))).sorted() == touching.sorted()

  // A pocket's bottom is inside the garment, so it doesn't drip.
  bottoms = seen.filter(it => {
    cell = garments[it.0 / 1000].cells[it.0 % 1000]
    cell.below is none and cell.layer != :pocket
  })

  expect layout.edges.map(it => (Int(it.patch), Int(it.x), Int(it.y))).sorted()
    == bottoms.map(it => (it.0, it.1, it.2)).sorted()
  for edge in layout.edges {
    below = seen.filter(it => it.1 == edge.x and it.2 > edge.y and it.3)
    expect edge.runs_down.map(patch => Int(patch)) == below.map(it => it.0)
    expect edge.lands_at == (below.first().map(it => it.2) else garden.lawn)
  }
}

test "each layer keeps off more sun from the front, and more breeze from either side" {
  sheets = List.filled_by(5, number => hung(:white_sheet, number * 1000, :hung(:high, 20)))
  stack = Layout.of(sheets, [0, 1, 2, 3, 4]).stack_at(35, 25)
  for depth in 1..5 { expect 0 < stack[depth].sun < stack[depth - 1].sun / 2 }
  expect stack[0].breeze > stack[1].breeze > stack[2].breeze > 0
  expect stack[0].breeze == stack[4].breeze and stack[1].breeze == stack[3].breeze
}
