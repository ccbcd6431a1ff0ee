// Decides whether a garment is dry, at any time of day, and finds the place where it isn't.
import ./cut { Cell, Layer, Pocket }
import ./garment { Garment }
import ./water { Patch, Share }

// What a dry garment is, for the claims here and wherever one is counted, shown or brought in: no
// cell of any layer is more than a twentieth full. It shares no helper with the code that it
// judges.
pub spec fn is_dry_through(garment: Garment, cloth: [Patch]) -> Bool {
  every k in 0..garment.cells.size { not is_wet_at(garment, cloth, k) }
}

pub spec fn is_wet_at(garment: Garment, cloth: [Patch], k: Int) -> Bool {
  cloth.get(garment.first_patch + k) is some(patch) and patch.water * 20 > patch.capacity
}

// A pocket is wet if any of its cells is.
pub spec fn is_pocket_wet(garment: Garment, cloth: [Patch], pocket: Pocket) -> Bool {
  any k, cell in garment.cells {
    cell.pocket(garment.item.kind) == pocket and is_wet_at(garment, cloth, k)
  }
}

pub fn is_layer_dry(cells: [Cell], patches: [Patch], layer: Layer) -> Bool {
  require cells.size == patches.size
  claim result == every k in 0..cells.size {
    if cells[k].layer == layer { patches[k].is_dry() }
  }

  for k, cell in cells {
    if cell.layer == layer and not patches[k].is_dry() { return false }
  }

  true
}

// The cell that's the wettest for its thickness, unless the whole garment is dry.
pub fn wet_spot(garment: Garment, cloth: [Patch]) -> Size? {
  spec patches = garment.patches(cloth)

  // A garment counts as dry only when all its layers are dry.
  claim (result is none) == every layer: Layer { is_layer_dry(garment.cells, patches, layer) }
  claim (result is none) == is_dry_through(garment, cloth)

  // The cell that's reported is one of its own and is wet, and no wet cell is wetter.
  claim if result is some(k) {
    k < patches.size
      and is_wet_at(garment, cloth, k)
      and every patch in patches { patch.is_dry() or patch.wetness() <= patches[k].wetness() }
  }

  var found: Size? = none, worst = -1
  for k, patch in garment.patches(cloth) {
    invariant if found is none {
      worst == -1 and every earlier in 0..k { patches[earlier].is_dry() }
    }

    invariant if found is some(spot) { spot < k and worst == patches[spot].wetness() }
    invariant every earlier in 0..k {
      patches[earlier].is_dry() or patches[earlier].wetness() <= worst
    }

    if not patch.is_dry() and patch.wetness() > worst { (found, worst) = (k, patch.wetness()) }
  }

  found
}

pub fn wet_cells_in(pocket: Pocket, garment: Garment, cloth: [Patch]) -> List<Int> {
  claim result.is_empty() == not is_pocket_wet(garment, cloth, pocket)
  claim every k in result {
    0 <= k < garment.cells.size
      and garment.cells[k].pocket(garment.item.kind) == pocket
      and is_wet_at(garment, cloth, k)
  }

  patches = garment.patches(cloth)
  List
    .filled_by(garment.cells.size, k => k)
    .filter(k => garment.cells[k].pocket(garment.item.kind) == pocket and not patches[k].is_dry())
}

pub fn is_dry(garment: Garment, cloth: [Patch]) -> Bool {
  claim result == every layer: Layer { is_layer_dry(garment.cells, garment.patches(cloth), layer) }
  claim result == is_dry_through(garment, cloth)

  wet_spot(garment, cloth) is none
}

// What a hand finds in one layer. `wetness` is an average, so it can be low while a spot is wet.
pub data Feel { layer: Layer, wetness: Share, is_dry: Bool }

pub fn feel(garment: Garment, cloth: [Patch]) -> List<Feel> {
  // The card calls a layer dry only if it is, and never leaves out one that's wet.
  claim every feel in result {
    feel.is_dry == is_layer_dry(garment.cells, garment.patches(cloth), feel.layer)
  }

  claim result.all(feel => feel.is_dry) == is_dry_through(garment, cloth)

  Layer.all.filter_map(layer => feel_layer(garment.cells, garment.patches(cloth), layer))
}

fn feel_layer(cells: [Cell], patches: [Patch], layer: Layer) -> Feel? {
  require cells.size == patches.size
  claim (result is none) == every cell in cells { cell.layer != layer }
  claim if result is some(feel) {
    feel.layer == layer and feel.is_dry == is_layer_dry(cells, patches, layer)
  }

  var held = 0, capacity = 0
  for k, cell in cells {
    if cell.layer == layer {
      held += patches[k].water
      capacity += patches[k].capacity
    }
  }

  if capacity == 0 { return none }
  Feel { layer, wetness: held * 1000 / capacity, is_dry: is_layer_dry(cells, patches, layer) }
}
