// Where in the picture a garment belongs, for each place that the rules can put it.
import shading { modulo, vec2 }
import ../rules/day { Day }
import ../rules/dryness
import ../rules/garment { Fold }
import ../rules/shapes { Kind }
import ./baskets
import ./pose { Pose }

const basket_scale: F32 = 0.46

pub fn resting_pose(day: Day, number: Size) -> Pose {
  garment = day.garments[number]
  :hung(line, left) = garment.place else return in_basket(day, number)

  // Wet cloth hangs heavily, and only flies once it's dry.
  wetness = F32(dryness.feel(garment, day.water.cloth)[0].wetness) / 1000
  at = vec2(F32(left) + F32(garment.span()) / 2, F32(line.y))
  Pose {
    ..Pose.of(garment.item.kind, garment.fold, at),
    hanging: 1,
    lightness: 1.2 - wetness.sqrt() * 0.75,
  }
}

// How wide each kind is across the part that shows over the rim of a basket, in cells.
table breadth(kind: Kind) -> F32 {
  :shirt => 16.5
  :towel => 12
  :jeans => 11
  :sheet => 10
  :dress => 8
  :sock  => 3.3
}

// How far that part is from the left edge of a garment that's folded at this crease.
pub fn margin(kind: Kind, left_crease: F32) -> F32 {
  max((F32(kind.width) - breadth(kind)) / 2 - left_crease, 0)
}

// The order of the baskets, from back left to front right. Narrow things go in front of broad ones,
// which would hide them.
pub fn packing_order(day: Day) -> List<Size> {
  day.order.sorted().sorted_by(number => -breadth(day.garments[number].item.kind))
}

// A basket's garments stand in it like a hand of cards. Each has its left edge clear of those in
// front, however it's folded, so that any of them can be picked out.
fn in_basket(day: Day, number: Size) -> Pose {
  garment = day.garments[number]
  packed = packing_order(day).filter(other => day.garments[other].place == garment.place)
  rank = F32(packed.find(number) else panic("every garment is in the order"))
  count = F32(packed.size)

  // This runs from -1.0 at the left of a full basket to 1.0 at the right.
  along = (rank - (count - 1) / 2) * 2 / max(count - 1, 4)
  kind = garment.item.kind
  half = breadth(kind) / 2 * basket_scale
  left_edge = along * (baskets.half_width - 1.5 - half) - half

  // A sheet would hide the others, so it's shown folded.
  fold = if kind == :sheet { Fold.in_three } else { garment.fold }
  inset = margin(kind, F32(fold.creases(kind).0))
  offset = left_edge + (F32(fold.span(kind)) / 2 - inset) * basket_scale
  rim = if garment.place == :basket { baskets.wet_rim } else { baskets.dry_rim }
  rise = min(F32(kind.height) * 0.34, 5.6) - modulo(rank, 2) * 1.6
  Pose { ..Pose.of(kind, fold, rim + vec2(offset, -rise)), scale: basket_scale, tilt: along * 0.2 }
}
