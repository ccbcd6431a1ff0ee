// Where in the picture a garment belongs, for each place that the rules can put it.
import shading { modulo, vec2 }
import ../rules/day { Day }
import ../rules/garment { Fold }
import ../rules/inspection
import ./baskets
import ./pose { Pose }

const basket_scale: F32 = 0.46

pub fn resting_pose(day: Day, number: Size) -> Pose {
  garment = day.garments[number]
  :hung(line, left) = garment.place else return in_basket(day, number)

  // Wet cloth hangs heavily, and only flies once it's dry.
  wetness = F32(inspection.feel(garment, day.water.cloth)[0].wetness) / 1000
  at = vec2(F32(left) + F32(garment.span()) / 2, F32(line.y))
  Pose {
    ..Pose.of(garment.item.kind, garment.fold, at),
    hanging: 1,
    lightness: 1.2 - wetness.sqrt() * 0.75,
  }
}

// A basket's garments stand in it like a hand of cards, so that any of them can be picked out.
fn in_basket(day: Day, number: Size) -> Pose {
  garment = day.garments[number]
  rank = F32(day.garments[..number].count(other => other.place == garment.place))
  count = F32(day.garments.count(other => other.place == garment.place))

  // A sheet would hide the others, so it's shown folded.
  kind = garment.item.kind
  fold = if kind == :sheet { Fold.in_three } else { garment.fold }
  room = baskets.half_width - 1.5 - F32(fold.span(kind)) * basket_scale / 2
  offset = ((rank - (count - 1) / 2) * min(5.5, 24 / count)).clamp(-room, room)
  rim = if garment.place == :basket { baskets.wet_rim } else { baskets.dry_rim }
  rise = min(F32(kind.height) * 0.34, 5.6) - modulo(rank, 2) * 1.6
  Pose {
    ..Pose.of(kind, fold, rim + vec2(offset, -rise)),
    scale: basket_scale,
    tilt: offset * 0.022,
  }
}
