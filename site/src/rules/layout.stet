// What covers what on the lines. A garment's own layers, its folds and the garments that overlap it
// all make one stack of cloth at each point, so the drying needn't tell them apart. This is only
// worked out again when something is moved.
import shading { smoothstep, vec2 }
import ./cut { Cell }
import ./garden
import ./garment { Garment }

// How much of the breeze and the sun reach a patch, where 1.0 is all that reach one bare side.
pub data Exposure { patch: Size, x: Size, y: Size, breeze: F32, sun: F32, is_in_front: Bool }

// Two patches that are pressed together.
pub data Contact { front: Size, back: Size }

// A bottom edge, whose drips fall to `lands_at`. `runs_down` has the front patches that are between
// it and the lawn, from the top.
pub data Edge { patch: Size, x: Size, y: Size, lands_at: Size, runs_down: List<Size> }
  where not runs_down.has(patch)

pub data Layout {
  exposures: List<Exposure> = [],
  contacts: List<Contact> = [],
  edges: List<Edge> = [],
}

pub spec fn is_on_a_line(garments: [Garment], patch: Int) -> Bool {
  any garment in garments { garment.is_hung() and garment.owns(patch) }
}

// Whether the drying could reach this patch in any way.
pub spec fn Layout.names(self, patch: Int) -> Bool {
  (any exposure in @exposures { exposure.patch == patch })
    or (any contact in @contacts { contact.front == patch or contact.back == patch })
    or (any edge in @edges { edge.patch == patch or edge.runs_down.has(patch) })
}

pub spec fn Layout.has_in_front(self, patch: Int) -> Bool {
  any exposure in @exposures { exposure.patch == patch and exposure.is_in_front }
}

pub spec fn Layout.has_only_hanging_cloth(self, garments: [Garment]) -> Bool {
  (every exposure in @exposures { is_on_a_line(garments, exposure.patch) })
    and (every contact in @contacts {
      is_on_a_line(garments, contact.front) and is_on_a_line(garments, contact.back)
    })
    and (every edge in @edges {
      is_on_a_line(garments, edge.patch)
        and every below in edge.runs_down { is_on_a_line(garments, below) }
    })
}

spec fn are_all_hanging(stacks: [List<Ply>], garments: [Garment]) -> Bool {
  every stack in stacks {
    every ply in stack { is_on_a_line(garments, ply.patch) }
  }
}

// One cell in a stack. `unpegged` falls from 1.0 to about a quarter under a peg.
data Ply { patch: Size, unpegged: F32, is_edge: Bool }

// The garments come in order from front to back.
pub fn Layout.of(garments: [Garment], order: [Size]) -> Layout {
  claim result.has_only_hanging_cloth(garments)

  var stacks = List.filled(garden.width * garden.lawn, List<Ply>())
  for number in order {
    invariant are_all_hanging(stacks, garments)

    add_plies(edit stacks, garments[number])
  }

  var layout = Layout {}
  for at, stack in stacks {
    invariant layout.has_only_hanging_cloth(garments)

    (x, y) = (at % garden.width, at / garden.width)
    for depth, ply in stack {
      layout.exposures.push(exposure_of(ply, x, y, depth, stack.size - 1 - depth))
      if depth > 0 {
        layout.contacts.push(Contact { front: stack[depth - 1].patch, back: ply.patch })
      }

      if ply.is_edge { layout.edges.push(edge_of(stacks, ply.patch, x, y)) }
    }
  }

  layout
}

spec fn adds_only_its_own(now: [List<Ply>], was: [List<Ply>], garment: Garment) -> Bool {
  now.size == was.size and every at, stack in now {
    every depth, ply in stack {
      (depth < was[at].size and ply.patch == was[at][depth].patch)
        or (garment.is_hung() and garment.owns(ply.patch))
    }
  }
}

fn add_plies(edit stacks: List<List<Ply>>, garment: Garment) {
  claim adds_only_its_own(stacks, old stacks, garment)

  :hung(line, left) = garment.place else return
  (first_peg, last_peg) = garment.fold.pegs(garment.item.kind)
  front_to_back = List
    .filled_by(garment.cells.size, k => k)
    .sorted_by(k => folded(garment, garment.cells[k]).depth)
  for k in front_to_back {
    cell = garment.cells[k]
    across = folded(garment, cell).across
    at = vec2(F32(across) + 0.5, F32(cell.row) + 0.5)
    to_peg = min((at - vec2(first_peg, 0.6)).length(), (at - vec2(last_peg, 0.6)).length())
    stacks[(line.y + cell.row) * garden.width + left + across].push(Ply {
      patch: garment.first_patch + k,
      unpegged: 0.24 + 0.76 * smoothstep(0.8, 3.2, to_peg),
      is_edge: cell.below is none and cell.layer != :pocket,
    })
  }
}

// `across` counts from the folded garment's left edge, and a lower `depth` is nearer the front.
data Folded { across: Int, depth: Int }

// A flap that's turned over shows its back, and the right flap lies on top of the left one.
fn folded(garment: Garment, cell: Cell) -> Folded {
  (left, right) = garment.fold.creases(garment.item.kind)
  layer = Int(cell.layer)
  if cell.column >= right {
    Folded { across: 2 * right - 1 - cell.column - left, depth: -20 - layer }
  } else if cell.column < left {
    Folded { across: left - 1 - cell.column, depth: -10 - layer }
  } else {
    Folded { across: cell.column - left, depth: layer }
  }
}

fn exposure_of(ply: Ply, x: Size, y: Size, in_front: Size, behind: Size) -> Exposure {
  Exposure {
    patch: ply.patch,
    x,
    y,
    breeze: (let_through(in_front) + let_through(behind)) * ply.unpegged,
    sun: let_through(in_front) * ply.unpegged,
    is_in_front: in_front == 0,
  }
}

// How much air and warmth get through this many layers of cloth.
table let_through(layers: Size) -> F32 {
  0    => 1
  1    => 0.24
  2    => 0.1
  3    => 0.04
  else => 0.015
}

fn edge_of(stacks: [List<Ply>], patch: Size, x: Size, y: Size) -> Edge {
  claim result.patch == patch
  claim every below in result.runs_down {
    any stack in stacks { stack.size > 0 and stack[0].patch == below }
  }

  var lands_at: Size = garden.lawn, runs_down = List<Size>()
  for row in y + 1..garden.lawn {
    if stacks[row * garden.width + x].first() is some(ply) {
      lands_at = min(lands_at, row)
      runs_down.push(ply.patch)
    }
  }

  Edge { patch, x, y, lands_at, runs_down }
}
