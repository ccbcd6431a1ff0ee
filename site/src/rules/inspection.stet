// Decides whether a garment is dry, and finds the place where it isn't.
import ./cut { Cell, Layer }
import ./garment { Garment }
import ./water { Patch, Share }

pub fn is_layer_dry(cells: [Cell], patches: [Patch], layer: Layer) -> Bool {
  require cells.size == patches.size
  claim result == every k in 0..cells.size {
    if cells[k].layer == layer { patches[k].is_dry() }
  }

  for k, cell in cells {
    if cell.layer == layer and not patches[k].is_dry() { return false }
  }

  true
}

// The cell that's the wettest for its thickness, unless the whole garment is dry.
pub fn wet_spot(garment: Garment, cloth: [Patch]) -> Size? {
  spec patches = garment.patches(cloth)

  // A garment counts as dry only when all its layers are dry.
  claim (result is none) == every layer: Layer { is_layer_dry(garment.cells, patches, layer) }

  // Nothing is passed that has a cell more than a twentieth full, and nothing is failed unfairly.
  claim if result is none {
    every patch in patches { patch.water * 20 <= patch.capacity }
  }

  claim if result is some(k) {
    k < patches.size and patches[k].water * 20 > patches[k].capacity
  }

  var found: Size? = none, worst = -1
  for k, patch in garment.patches(cloth) {
    invariant if found is none {
      worst == -1 and every earlier in 0..k { patches[earlier].is_dry() }
    }

    if not patch.is_dry() and patch.wetness() > worst { (found, worst) = (k, patch.wetness()) }
  }

  found
}

pub fn is_dry(garment: Garment, cloth: [Patch]) -> Bool {
  claim result == every layer: Layer { is_layer_dry(garment.cells, garment.patches(cloth), layer) }

  wet_spot(garment, cloth) is none
}

// What a hand finds in one layer. `wetness` is an average, so it can be low while a spot is wet.
pub data Feel { layer: Layer, wetness: Share, is_dry: Bool }

pub fn feel(garment: Garment, cloth: [Patch]) -> List<Feel> {
  patches = garment.patches(cloth)
  Layer.all.filter_map(layer => {
    var held = 0, capacity = 0
    for k, cell in garment.cells {
      if cell.layer == layer {
        held += patches[k].water
        capacity += patches[k].capacity
      }
    }

    if capacity == 0 { return none }
    Feel {
      layer,
      wetness: held * 1000 / capacity,
      is_dry: is_layer_dry(garment.cells, patches, layer),
    }
  })
}
