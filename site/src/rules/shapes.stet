// The outline, seams and pockets of each kind of garment. Both the cells that hold the water and
// the picture are cut from these, so they agree. A point is measured in cells from the top left
// corner, and a distance is negative inside a shape.
import shading { Vec2, abs, saturate, vec2 }

// Every width is a multiple of six, so that a garment folds evenly in two or in three. `thickness`
// is the water that a cell of plain cloth can hold, and `shoulder` is how far in the pegs go.
pub table Kind | width: Size | height: Size | plies: Size | thickness: Size | shoulder: Size {
  shirt        | 18          | 16           | 2           | 72_000          | 5
  dress        | 18          | 21           | 2           | 68_000          | 6
  towel        | 12          | 20           | 2           | 144_000         | 1
  jeans        | 12          | 23           | 2           | 155_000         | 1
  sock         | 6           | 10           | 2           | 125_000         | 3
  sheet        | 30          | 19           | 1           | 112_000         | 1
}

const nowhere: F32 = 99

pub fn Kind.size(self) -> Vec2 { vec2(F32(@width), F32(@height)) }

// Most garments are the same on both sides, so they're described from the middle outward.
fn Kind.mirrored(self, at: Vec2) -> Vec2 { vec2(abs(at.x - F32(@width) / 2), at.y) }

pub fn Kind.to_outline(self, at: Vec2) -> F32 {
  half = @mirrored(at)
  match self {
    :shirt => to_shirt(half)
    :dress => to_dress(half)
    :jeans => to_jeans(half)
    :sock => to_sock(at)
    :towel | :sheet => to_box(at - @size() / 2, @size() / 2 - vec2(0.2, 0.0), 0.3)
  }
}

fn to_shirt(at: Vec2) -> F32 {
  body = to_box(at - vec2(0, 8), vec2(5.3, 8), 0.4)
  sleeve = to_box((at - vec2(5.9, 3.0)).rotate(vec2(0.85, -0.53)), vec2(2.6, 1.9), 0.3)
  neck = (at - vec2(0, -0.7)).length() - 2.6
  max(min(body, sleeve), -neck)
}

fn to_dress(at: Vec2) -> F32 {
  side = at.x - max(4.2 - at.y * 0.12, 3.3 + (at.y - 7.5) * 0.46)
  hem = (at - vec2(0, -4)).length() - 25
  neck = (at - vec2(0, 0.4)).length() - 2.1
  armhole = ((at - vec2(5.6, 1.4)) * vec2(1, 0.65)).length() - 1.9
  max(max(max(side, hem), -at.y), -min(neck, armhole))
}

fn to_jeans(at: Vec2) -> F32 {
  side = at.x - min(5.1 + at.y * 0.14, 5.8)
  between_legs = max(at.x - (at.y - 7.5) * 0.09, 7.5 - at.y)
  max(max(side, abs(at.y - 11.5) - 11.5), -between_legs)
}

fn to_sock(at: Vec2) -> F32 {
  leg = to_line(at, vec2(3.5, -2), vec2(3.5, 6.6))
  foot = to_line(at, vec2(3.5, 6.6), vec2(1.7, 8.3))
  max(min(leg, foot) - 1.65, -at.y)
}

// How far a point is from the nearest seam, where the cloth is doubled and stitched.
pub fn Kind.to_seam(self, at: Vec2) -> F32 {
  half = @mirrored(at)
  match self {
    :shirt =>
      min(to_line(half, vec2(4.9, 0), vec2(5.0, 5.2)), abs((half - vec2(0, -0.7)).length() - 3.2))
    :dress => abs(at.y - 7.5)
    :jeans => min(
      min(abs(at.y - 1.5), to_line(half, vec2(0, 1.5), vec2(0, 7))),
      to_line(half, vec2(0.5, 7.5), vec2(1.9, 23)),
    )
    :sock => abs(at.y - 1.6)
    :towel | :sheet => abs(at.y - 0.9)
  }
}

// How far a point is above the bottom edge.
pub fn Kind.above_hem(self, at: Vec2) -> F32 {
  if self == :dress { 25 - (@mirrored(at) - vec2(0, -4)).length() } else { F32(@height) - at.y }
}

pub fn Kind.to_pocket(self, at: Vec2) -> F32 {
  match self {
    :shirt => to_box(at - vec2(11.5, 6.5), vec2(1.5, 1.6), 0.5)
    :dress => to_box(@mirrored(at) - vec2(3.5, 13.5), vec2(1.5, 1.6), 0.9)
    :jeans => to_box(@mirrored(at) - vec2(3.1, 4.8), vec2(1.7, 1.9), 0.7)
    :towel | :sock | :sheet => nowhere
  }
}

// The distance to a box that's centered on the origin, and has rounded corners.
pub fn to_box(at: Vec2, half_size: Vec2, rounding: F32) -> F32 {
  beyond = at.abs() - half_size + rounding
  beyond.max(Vec2.zero()).length() + min(max(beyond.x, beyond.y), 0) - rounding
}

pub fn to_line(at: Vec2, from: Vec2, to: Vec2) -> F32 {
  along = saturate((at - from).dot(to - from) / (to - from).length_squared())
  (at - from.mix(to, along)).length()
}
