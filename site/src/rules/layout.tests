import ./garment { Fold, Place }
import ./wardrobe { Item }

fn hung(item: Item, first_patch: Size, place: Place, fold: Fold = :open) -> Garment {
  var garment = Garment.new(item, first_patch)
  garment.refold(fold)
  garment.move_to(place)
  garment
}

fn Layout.stack_at(self, x: Int, y: Int) -> List<Exposure> {
  @exposures.filter(exposure => exposure.x == x and exposure.y == y)
}

test "every cell hangs once, within the garment's span" (item: Item, fold: Fold) {
  garment = hung(item, 0, :hung(:low, 50), fold)
  exposures = Layout.of([garment], [0]).exposures
  expect exposures.map(it => Int(it.patch)).sorted()
    == List.filled_by(garment.cells.size, k => Int(k))
  expect exposures.all(it => 50 <= it.x < 50 + garment.span() and it.y >= 40)
}

test "folding in three lays the right flap's back on top, and hides the inside from the air" {
  towel = hung(:pink_towel, 0, :hung(:high, 20), :in_three)
  stack = Layout.of([towel], [0]).stack_at(20, 25)
  expect stack.map(it => "{towel.cells[it.patch].layer.name} {towel.cells[it.patch].column}")
    == ["back 11", "front 11", "back 3", "front 3", "front 4", "back 4"]
  expect stack[0].breeze > 1 and stack[5].breeze > 1 and stack[2].breeze < 0.2
  expect stack[0].sun == 1 and stack[5].sun < 0.1
}

test "where garments overlap, the one in front has the sun and touches the other" {
  garments = [
    hung(:white_sheet, 0, :hung(:high, 20)),
    hung(:flowered_sheet, 1000, :hung(:high, 40)),
  ]
  layout = Layout.of(garments, [1, 0])
  [front, back] = layout.stack_at(45, 25) else panic("two sheets overlap here")
  expect front.patch >= 1000 and back.patch < 1000 and front.sun > back.sun
  expect layout.contacts.has(Contact { front: front.patch, back: back.patch })
  expect layout.contacts.size == 10 * 19
}

test "a peg keeps three quarters of the air off the cloth under it" {
  layout = Layout.of([hung(:white_sheet, 0, :hung(:high, 20))], [0])
  expect layout.stack_at(20, 15)[0].breeze == 0.48 and layout.stack_at(35, 15)[0].breeze == 2
}

test "the high line drips on whatever hangs below it, and otherwise on the lawn" {
  garments = [hung(:white_sheet, 0, :hung(:high, 20)), hung(:flowered_sheet, 1000, :hung(:low, 40))]
  edges = Layout.of(garments, [0, 1]).edges
  expect edges.has(Edge { patch: 18 * 30, x: 20, y: 33, lands_at: garden.lawn, lands_on: none })
  expect edges.has(Edge { patch: 18 * 30 + 25, x: 45, y: 33, lands_at: 40, lands_on: 1005 })
}

expect Layout.of([Garment.new(:red_shirt, 0)], [0]) == Layout {}
