// What the inspection says of a garment at the end of the day.
import ./cut { Part, Pocket }
import ./garment { Garment }
import ./inspection { is_dry_through, is_pocket_wet, is_wet_at }
import ./water { Patch }

pub type Verdict = dry | left_out | wet_all_over | wet(Part)

// Each verdict is true of its garment, and is only given where none above it would be.
pub spec fn Verdict.is_true_of(self, garment: Garment, cloth: [Patch]) -> Bool {
  is_dry = is_dry_through(garment, cloth)
  wet_cells = garment.patches(cloth).count(patch => patch.water * 20 > patch.capacity)
  is_mostly_wet = wet_cells * 2 > garment.cells.size
  has_wet_pocket = any pocket: Pocket { is_pocket_wet(garment, cloth, pocket) }
  match self {
    :dry => is_dry
    :left_out => not is_dry and garment.is_hung()
    :wet_all_over => not is_dry and not garment.is_hung() and is_mostly_wet
    :wet(part) => not is_dry
      and not garment.is_hung()
      and not is_mostly_wet
      and if has_wet_pocket { part == :pocket } else { is_wettest_in(part, garment, cloth) }
  }
}

spec fn is_wettest_in(part: Part, garment: Garment, cloth: [Patch]) -> Bool {
  inspection.wet_spot(garment, cloth) is some(k)
    and is_wet_at(garment, cloth, k)
    and garment.cells[k].part == part
}

pub fn Verdict.of(garment: Garment, cloth: [Patch]) -> Verdict {
  claim result.is_true_of(garment, cloth)

  wettest = inspection.wet_spot(garment, cloth) else return :dry
  if garment.is_hung() { return :left_out }
  if garment.patches(cloth).count(patch => not patch.is_dry()) * 2 > garment.cells.size {
    return :wet_all_over
  }

  has_wet_pocket =
    Pocket.all.any(pocket => not inspection.wet_cells_in(pocket, garment, cloth).is_empty())
  :wet(if has_wet_pocket { :pocket } else { garment.cells[wettest].part })
}

pub fn Verdict.words(self) -> Text {
  claim (result == "Dry") == (self == :dry)

  match self {
    :dry => "Dry"
    :left_out => "Left out in the rain"
    :wet_all_over => "Wet all over"
    :wet(part) => "Wet {part.words}"
  }
}
