// How a garment is held in the picture.
import shading { Vec2, direction, vec2 }
import ../rules/garment { Garment }

// `at` is the middle of the top edge. `creases` and `pegs` each hold a left and a right one, as in
// a Fold. `hanging` is 1.0 on a line and 0.0 off it, and `lightness` grows as the garment dries.
pub data Pose {
  at: Vec2,
  creases: Vec2,
  pegs: Vec2,
  scale: F32 = 1,
  tilt: F32 = 0,
  hanging: F32 = 0,
  lightness: F32 = 0.4,
}

pub fn Pose.of(garment: Garment, at: Vec2) -> Pose {
  (left, right) = garment.fold.creases(garment.item.kind)
  (first_peg, last_peg) = garment.fold.pegs(garment.item.kind)
  Pose { at, creases: vec2(F32(left), F32(right)), pegs: vec2(first_peg, last_peg) }
}

pub fn Pose.span(self) -> F32 { @creases.y - @creases.x }

// Measures a point of the garden in cells from the folded garment's top left corner.
pub fn Pose.to_cloth(self, point: Vec2) -> Vec2 {
  (point - @at).rotate(direction(-@tilt)) / @scale + vec2(@span() / 2, 0)
}
