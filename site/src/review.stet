// The final inspection as it's shown: the washing is laid out on a table, and a glass goes over it
// one garment at a time. The verdicts themselves come from rules/inspection.
import shading { Vec2, vec2 }
import ./picture/pose { Pose }
import ./rules/cut { Cell }
import ./rules/day { Day }
import ./rules/garden
import ./rules/garment { Garment }
import ./rules/inspection { are_ringed_rightly }
import ./rules/verdict { Verdict }
import ./rules/wardrobe { Item }
import ./rules/water { Patch }

const seconds_to_lay_out: F32 = 1
const seconds_for_each: F32 = 0.55

const rows = 3
const slot_size = vec2(20, 19.5)
const scale: F32 = 0.62

// `slot` is the middle of the garment's place on the table.
pub data Finding { item: Item, slot: Vec2, verdict: Verdict, rings: List<Cell> }

pub type Review {
  pub readonly findings: List<Finding>,
  pub readonly seconds: F32 = 0,
  pub readonly glass: Vec2,
}
  // A verdict is never changed once it's been reached.
  claim every method { identical(@findings, old @findings) }

pub spec fn Finding.is_true_of(self, garment: Garment, cloth: [Patch]) -> Bool {
  @item == garment.item
    and @verdict.is_true_of(garment, cloth)
    and are_ringed_rightly(@rings, garment, cloth)
}

pub spec fn are_true(findings: [Finding], day: Day) -> Bool {
  findings.size == day.garments.size and every number, finding in findings {
    finding.is_true_of(day.garments[number], day.water.cloth)
  }
}

pub fn Review.of(day: Day) -> Review {
  claim are_true(result.findings, day)

  findings = List.filled_by(day.garments.size, number => {
    garment = day.garments[number]
    Finding {
      item: garment.item,
      slot: slot_of(number, day.garments.size),
      verdict: Verdict.of(garment, day.water.cloth),
      rings: inspection.rings(garment, day.water.cloth),
    }
  })

  Review { findings, glass: vec2(-40, 20) }
}

// A short last row is centered.
fn slot_of(number: Int, count: Int) -> Vec2 {
  columns = count.ceil_div(rows)
  (row, column) = (number / columns, number % columns)
  in_row = min(columns, count - row * columns)
  vec2(garden.width / 2, 16.5) + vec2(F32(column) - F32(in_row - 1) / 2, F32(row)) * slot_size
}

pub fn Review.step(edit self, seconds: F32) {
  @seconds += seconds
  goal = match @findings.get(@checked()) {
    some(next) => next.rings.first().map(cell => next.focus(cell)) else next.slot
    none => vec2(garden.width + 90, 50)
  }

  @glass = @glass.mix(goal, 1 - (-seconds * 10).exp())
}

// How many garments have had their verdict.
pub fn Review.checked(self) -> Size {
  ((@seconds - seconds_to_lay_out) / seconds_for_each).to_int_clamped(0, Int(@findings.size))
}

// This is negative until the last verdict has been given.
pub fn Review.seconds_since_done(self) -> F32 {
  @seconds - seconds_to_lay_out - F32(@findings.size) * seconds_for_each
}

pub fn Finding.pose(self) -> Pose {
  top = @slot - vec2(0, F32(@item.kind.height) * scale / 2)
  Pose { ..Pose.of(@item.kind, :open, top), scale }
}

// Where on the table one of the garment's cells is.
pub fn Finding.focus(self, cell: Cell) -> Vec2 {
  @slot + (cell.center() - @item.kind.size() / 2) * scale
}
