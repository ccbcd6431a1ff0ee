fn layers_at(kind: Kind, column: Int, row: Int) -> List<Layer> {
  cells_of(kind).filter(cell => cell.column == column and cell.row == row).map(cell => cell.layer)
}

test "a pocket is a layer between the front and the back" {
  expect layers_at(:jeans, 2, 4) == [Layer.front, Layer.pocket, Layer.back]
  expect layers_at(:jeans, 2, 14) == [Layer.front, Layer.back]
  expect layers_at(:sheet, 2, 4) == [Layer.front]
}

test "shirts, dresses and jeans have pockets, and everything but a sheet has a back" (kind: Kind) {
  cells = cells_of(kind)
  expect cells.any(cell => cell.layer == :pocket) == (kind is :shirt | :dress | :jeans)
  backs = cells.count(cell => cell.layer == :back)
  expect backs == if kind == :sheet { 0 } else { cells.count(cell => cell.layer == :front) }
}

test "there's no cloth between the legs of jeans, or under the sleeves of a shirt" {
  expect layers_at(:jeans, 5, 21).is_empty() and layers_at(:shirt, 1, 12).is_empty()
}

test "threads join each cell to the ones beside and below it" (kind: Kind) {
  cells = cells_of(kind)
  for cell in cells {
    if cell.right is some(next) {
      expect (cells[next].column, cells[next].row) == (cell.column + 1, cell.row)
      expect cells[next].layer == cell.layer
    }

    if cell.below is some(next) {
      expect (cells[next].column, cells[next].row) == (cell.column, cell.row + 1)
      expect cells[next].layer == cell.layer
    }
  }

  expect cells.count(cell => cell.below is not none) > cells.size * 3 / 4
  expect cells.any(cell => cell.part == :hem) and cells.any(cell => cell.part == :seam)
}

expect Kind.all.all(kind => kind.width % 6 == 0)

// The cells that a cell's threads lead to, however far.
fn joined_to(cells: [Cell], first: Size) -> Set<Size> {
  var joined = Set.of([first]), known = 0
  while joined.size > known {
    known = joined.size
    for k, cell in cells {
      for next in [cell.right else k, cell.below else k] {
        if joined.has(k) or joined.has(next) {
          joined.add(k)
          joined.add(next)
        }
      }
    }
  }

  joined
}

test "each pocket is one whole piece of cloth" {
  (kind, pocket) = (Kind.all[each(0..Kind.all.size)], each(Pocket.left, Pocket.right))
  cells = cells_of(kind)
  first = cells.find_where(cell => cell.pocket(kind) == pocket) else return
  piece = joined_to(cells, first)
  for k, cell in cells { expect piece.has(k) == (cell.pocket(kind) == pocket) }
}
