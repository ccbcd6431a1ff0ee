// Finds the garment that's drawn at a point of the garden. Its tests are in showing.tests, since
// they compare it with the picture.
import shading { Vec2 }
import ./showing { back_to_front, cloth_of, tag_on, tagged, wind_of }
import ./world { World }

// How far a point may be from a tag, and from cloth, in the garden's units.
const tag_slack: F32 = 0.3
const near_miss: F32 = 2.5

// A tag is part of its garment. A near miss counts too, but only if nothing is right under the
// point.
pub fn garment_at(world: World, at: Vec2) -> Size? {
  by_tag = tagged(world).last_where(number => tag_on(world, number).distance_to(at) < tag_slack)
  if by_tag is not none { return by_tag }

  wind = wind_of(world)
  distances =
    back_to_front(world).map(number => (number, cloth_of(world, number).distance_to(wind, at)))
  if distances.last_where(((_, distance)) => distance < 0) is some((number, _)) { return number }
  (nearest, gap) = try distances.min_by(((_, distance)) => distance)
  if gap < near_miss { nearest } else { none }
}
