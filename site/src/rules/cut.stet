// Cuts a garment into cells, layer by layer.
import shading { Vec2, vec2 }
import ./shapes { Kind }

// The layers are listed from the front of the garment to the back.
pub table Layer | label: Str {
  front         | "Front"
  pocket        | "Pockets"
  back          | "Back"
}

// `percent` is how much water the part holds, compared with plain cloth. Its fibers cling to the
// first `clinging` thousandths of that, and only the rest can sink.
pub table Part | words: Str          | percent: Size | clinging: Size {
  middle       | "in places"         | 100           | 200
  top          | "where the pegs go" | 105           | 200
  seam         | "along a seam"      | 145           | 560
  hem          | "at the hem"        | 130           | 200
  pocket       | "in a pocket"       | 190           | 800
}

// `right` and `below` are the cells that this one's threads run on into, if there are any.
pub data Cell {
  column: Size,
  row: Size,
  layer: Layer,
  part: Part,
  right: Size? = none,
  below: Size? = none,
}

pub fn Cell.center(self) -> Vec2 { vec2(F32(@column) + 0.5, F32(@row) + 0.5) }

// A garment has at most one pocket on each side, as the viewer sees it.
pub type Pocket = left | right

// Which pocket a cell is part of, if any. The cloth in front of a pocket or behind it isn't.
pub fn Cell.pocket(self, kind: Kind) -> Pocket? {
  claim (result is none) == (@layer != :pocket)

  if @layer != :pocket { return none }
  if @column < kind.width / 2 { Pocket.left } else { Pocket.right }
}

// No thread runs out of one garment and into another's cells.
pub spec fn is_self_contained(cells: [Cell]) -> Bool {
  every cell in cells { stays_within(cell, cells.size) }
}

spec fn stays_within(cell: Cell, count: Int) -> Bool {
  (cell.right else 0) < count and (cell.below else 0) < count
}

pub fn cells_of(kind: Kind) -> List<Cell> {
  claim is_self_contained(result)

  var cells = List<Cell>()
  for layer in Layer.all {
    for row in 0..kind.height {
      for column in 0..kind.width {
        at = vec2(F32(column) + 0.5, F32(row) + 0.5)
        if has_cloth(kind, layer, at) {
          cells.push(Cell { column, row, layer, part: part_at(kind, layer, at) })
        }
      }
    }
  }

  weave(edit cells)
  cells
}

fn has_cloth(kind: Kind, layer: Layer, at: Vec2) -> Bool {
  kind.to_outline(at) < 0.2 and match layer {
    :front => true
    :pocket => kind.to_pocket(at) < 0
    :back => kind.plies > 1
  }
}

fn part_at(kind: Kind, layer: Layer, at: Vec2) -> Part {
  if layer == :pocket { return :pocket }
  if kind.above_hem(at) < 1 { return :hem }
  if kind.to_seam(at) < 0.55 { return :seam }
  if at.y < 3 { :top } else { :middle }
}

// Joins each cell to its neighbors in the same layer.
fn weave(edit cells: List<Cell>) {
  claim is_self_contained(cells)

  var numbers = Map<(Layer, Int, Int), Size>()
  for number, cell in cells {
    invariant every _, found in numbers { found < cells.size }

    numbers[(cell.layer, cell.column, cell.row)] = number
  }

  for k, edit cell in cells {
    invariant every done in 0..k { stays_within(cells[done], cells.size) }

    cell.right = numbers.get((cell.layer, cell.column + 1, cell.row))
    cell.below = numbers.get((cell.layer, cell.column, cell.row + 1))
  }
}
