import shading { vec2 }
import ../rules/wardrobe { Item }
import ./fabric { Fabric }

type Percent = Int where 0 <= it <= 100

fn are_alike(a: Rgb, b: Rgb) -> Bool {
  (a.r - b.r).abs() + (a.g - b.g).abs() + (a.b - b.b).abs() < 0.05
}

test "on the table, most of any cloth keeps its color, and it's marked just if it's wet" (
  item: Item,
  is_accent: Bool,
  wetness: Percent,
) {
  color = if is_accent { Fabric.of(item).accent } else { Fabric.of(item).ground }
  seen = List.filled_by(
    900,
    k => hatched(color, F32(wetness) / 100, vec2(F32(k % 30), F32(k / 30)) * 0.19),
  )
  kept = seen.count(it => are_alike(it, color))
  expect kept > 450
  if wetness < 5 { expect kept == 900 }
  if wetness > 5 {
    expect seen.count(it => it.b > it.r + 0.3 and not are_alike(it, color)) > 90
  }
}
