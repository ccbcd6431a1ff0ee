// What the inspection says of a garment at the end of the day, and which of its cells it rings.
import ./cut { Cell, Part, Pocket }
import ./dryness { is_dry_through, is_pocket_wet, is_wet_at }
import ./garment { Garment }
import ./water { Patch }

pub type Verdict = dry | left_out | wet_all_over | wet(Part)

// Each verdict is true of its garment, and is only given where none above it would be.
pub spec fn Verdict.is_true_of(self, garment: Garment, cloth: [Patch]) -> Bool {
  is_dry = is_dry_through(garment, cloth)
  wet_cells = garment.patches(cloth).count(patch => patch.water * 20 > patch.capacity)
  is_mostly_wet = wet_cells * 2 > garment.cells.size
  has_wet_pocket = any pocket: Pocket { is_pocket_wet(garment, cloth, pocket) }
  match self {
    :dry => is_dry
    :left_out => not is_dry and garment.is_hung()
    :wet_all_over => not is_dry and not garment.is_hung() and is_mostly_wet
    :wet(part) => not is_dry
      and not garment.is_hung()
      and not is_mostly_wet
      and if has_wet_pocket { part == :pocket } else { is_wettest_in(part, garment, cloth) }
  }
}

spec fn is_wettest_in(part: Part, garment: Garment, cloth: [Patch]) -> Bool {
  dryness.wet_spot(garment, cloth) is some(k)
    and is_wet_at(garment, cloth, k)
    and garment.cells[k].part == part
}

pub fn Verdict.of(garment: Garment, cloth: [Patch]) -> Verdict {
  claim result.is_true_of(garment, cloth)

  wettest = dryness.wet_spot(garment, cloth) else return :dry
  if garment.is_hung() { return :left_out }
  if garment.patches(cloth).count(patch => not patch.is_dry()) * 2 > garment.cells.size {
    return :wet_all_over
  }

  has_wet_pocket =
    Pocket.all.any(pocket => not dryness.wet_cells_in(pocket, garment, cloth).is_empty())
  :wet(if has_wet_pocket { :pocket } else { garment.cells[wettest].part })
}

pub fn Verdict.words(self) -> Text {
  claim (result == "Dry") == (self == :dry)

  match self {
    :dry => "Dry"
    :left_out => "Left out in the rain"
    :wet_all_over => "Wet all over"
    :wet(part) => "Wet {part.words}"
  }
}

// No ring marks dry cloth, a garment that isn't dry has a ring, and each wet pocket has just one.
// The first ring is on the wettest cell, and the rest are on pockets.
pub spec fn are_ringed_rightly(rings: [Cell], garment: Garment, cloth: [Patch]) -> Bool {
  (every ring in rings {
    any k, cell in garment.cells { cell == ring and is_wet_at(garment, cloth, k) }
  })
    and rings.is_empty() == is_dry_through(garment, cloth)
    and (if dryness.wet_spot(garment, cloth) is some(k) { rings.first() == garment.cells.get(k) })
    and (every later in 1..rings.size { rings[later].layer == :pocket })
    and every pocket: Pocket {
      rings.count(ring => ring.pocket(garment.item.kind) == pocket)
        == if is_pocket_wet(garment, cloth, pocket) { 1 } else { 0 }
    }
}

// The cells that the inspection rings: the wettest, and then one in each other pocket that's wet.
pub fn rings(garment: Garment, cloth: [Patch]) -> List<Cell> {
  claim are_ringed_rightly(result, garment, cloth)

  wettest = garment.cells[dryness.wet_spot(garment, cloth) else return []]
  kind = garment.item.kind
  var rings: List<Cell> = [wettest]
  for pocket in Pocket.all {
    if wettest.pocket(kind) == pocket { continue }

    // The furthest in is plainly on that pocket. But one that's right under the wettest is better,
    // since the two rings are then drawn as one.
    best = dryness.wet_cells_in(pocket, garment, cloth).min_by(k => {
      at = garment.cells[k].center()
      (at != wettest.center(), kind.to_pocket(at))
    })

    if best is some(k) { rings.push(garment.cells[k]) }
  }

  rings
}
