// How a garment is held in the picture.
import shading { Vec2, direction, exp, mix, vec2 }
import ../rules/garment { Fold }
import ../rules/shapes { Kind }

// `at` is the middle of the top edge. `creases` and `pegs` each hold a left and a right one, as in
// a Fold. `hanging` is 1.0 on a line and 0.0 off it, and `lightness` grows as the garment dries.
pub data Pose {
  at: Vec2,
  creases: Vec2,
  pegs: Vec2,
  scale: F32 = 1,
  tilt: F32 = 0,
  hanging: F32 = 0,
  lightness: F32 = 0.4,
}

pub fn Pose.of(kind: Kind, fold: Fold, at: Vec2) -> Pose {
  (left, right) = fold.creases(kind)
  (first_peg, last_peg) = fold.pegs(kind)
  Pose { at, creases: vec2(F32(left), F32(right)), pegs: vec2(first_peg, last_peg) }
}

pub fn Pose.span(self) -> F32 { @creases.y - @creases.x }

// Measures a point of the garden in cells from the folded garment's top left corner.
pub fn Pose.to_cloth(self, point: Vec2) -> Vec2 {
  (point - @at).rotate(direction(-@tilt)) / @scale + vec2(@span() / 2, 0)
}

// Moves part of the way to another pose. The hem trails behind, so a moving garment leans.
pub fn Pose.ease_toward(edit self, goal: Pose, seconds: F32) {
  part = 1 - exp(-seconds * 9)
  lean = ((goal.at.x - @at.x) * 0.035).clamp(-0.5, 0.5)
  is_near = (goal.at - @at).length() < 3
  @at = @at.mix(goal.at, part)
  @creases = @creases.mix(goal.creases, part * 0.7)
  @pegs = @pegs.mix(goal.pegs, part * 0.7)
  @scale = mix(@scale, goal.scale, part)
  @tilt = mix(@tilt, goal.tilt + lean, part)
  @hanging = mix(@hanging, if is_near { goal.hanging } else { 0 }, part)
  @lightness = mix(@lightness, goal.lightness, part)
}
