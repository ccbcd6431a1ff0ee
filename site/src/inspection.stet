// The final inspection as it's shown: the washing is laid out on a table, and a glass goes over it
// one garment at a time. The verdicts themselves come from rules/verdict.
import shading { Vec2, direction, vec2 }
import ./picture/pose { Pose }
import ./picture/table { Area, ring_reach }
import ./rules/cut { Cell }
import ./rules/day { Day }
import ./rules/garden
import ./rules/garment { Garment }
import ./rules/verdict { Verdict, are_ringed_rightly }
import ./rules/wardrobe { Item }
import ./rules/water { Patch }

const seconds_to_lay_out: F32 = 1
const seconds_for_each: F32 = 0.55

// Garments are fitted as if they were at least this large, so that a sock stays small.
const usual_size = vec2(18, 18)

// Where the page has left room for the table, and for each garment above its label. If the places
// don't all fit, they run on past the bottom of the table, and are `scrolled` up by some way.
pub data Plan { top: Area, places: List<Area>, scrolled: F32? = none }

pub data Finding { item: Item, verdict: Verdict, rings: List<Cell> }

// There's no `plan` for the first frame or two, until the page has laid out the labels.
pub type Inspection {
  pub readonly findings: List<Finding>,
  pub readonly plan: Plan? = none,
  pub readonly seconds: F32 = 0,
  pub readonly glass: Vec2,
}
  // A verdict is never changed once it's been reached.
  claim every method { identical(@findings, old @findings) }

pub spec fn Finding.is_true_of(self, garment: Garment, cloth: [Patch]) -> Bool {
  @item == garment.item
    and @verdict.is_true_of(garment, cloth)
    and are_ringed_rightly(@rings, garment, cloth)
}

pub spec fn are_true(findings: [Finding], day: Day) -> Bool {
  findings.size == day.garments.size and every number, finding in findings {
    finding.is_true_of(day.garments[number], day.water.cloth)
  }
}

pub fn Inspection.of(day: Day) -> Inspection {
  claim are_true(result.findings, day)

  findings = List.filled_by(day.garments.size, number => {
    garment = day.garments[number]
    Finding {
      item: garment.item,
      verdict: Verdict.of(garment, day.water.cloth),
      rings: verdict.rings(garment, day.water.cloth),
    }
  })

  Inspection { findings, glass: vec2(-40, 20) }
}

// How many garments go in each row of a table of this shape, for places a little taller than wide.
pub fn columns_for(count: Int, size: Vec2) -> Int {
  rows = (F32(count) * size.y / size.x * 0.77).sqrt().round().to_int_clamped(1, count)
  count.ceil_div(rows)
}

pub fn Inspection.follow(edit self, take plan: Plan) { @plan = plan }

pub fn Inspection.advance(edit self, seconds: F32) {
  @seconds += seconds
  goal = @next_stop() else vec2(garden.width + 90, 50)
  @glass = @glass.mix(goal, 1 - (-seconds * 10).exp())
}

// The glass goes to the next garment's wettest spot, or to the middle of one that has none.
fn Inspection.next_stop(self) -> Vec2? {
  next = try @findings.get(@checked())
  place = (try @plan).places[@checked()]
  next.rings.first().map(cell => next.focus(cell, next.pose_in(place))) else place.center
}

// How many garments have had their verdict.
pub fn Inspection.checked(self) -> Size {
  ((@seconds - seconds_to_lay_out) / seconds_for_each).to_int_clamped(0, Int(@findings.size))
}

// This is negative until the last verdict has been given.
pub fn Inspection.seconds_since_done(self) -> F32 {
  @seconds - seconds_to_lay_out - F32(@findings.size) * seconds_for_each
}

// The garment is spread out as large as it can be, with room for a ring on any of its cells.
pub fn Finding.pose_in(self, place: Area) -> Pose {
  fit = place.size / (@item.kind.size().max(usual_size) + (ring_reach - 0.5) * 2)
  scale = min(fit.x, fit.y)
  top = place.center - vec2(0, F32(@item.kind.height) * scale / 2)
  Pose { ..Pose.of(@item.kind, :open, top), scale }
}

// Where one of the garment's cells is, when it's spread out in this pose.
pub fn Finding.focus(self, cell: Cell, pose: Pose) -> Vec2 {
  Pose { at, scale, tilt, .. } = pose
  at + ((cell.center() - vec2(F32(@item.kind.width) / 2, 0)) * scale).rotate(direction(tilt))
}
