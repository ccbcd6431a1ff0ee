// The backdrop: hills under the sky, then the hedge, and then the lawn.
import shading { Rgb, Vec2, abs, floor, fract, noise, random, rgb, sin, smoothstep, vec2 }
import ./scene { Scene, mottle }
import ./sky

const hedge_top: F32 = 55
const hedge_foot: F32 = 65.5

pub fn color_at(scene: Scene, at: Vec2) -> Rgb {
  if at.y > hedge_foot + noise(vec2(at.x * 2.2, 0)) * 0.7 { return lawn(scene, at) }
  var color = sky.color_at(scene, at)
  if at.y > 34 { color = hills(scene, at, color) }
  if at.y > hedge_top - 4 { color = hedge(scene, at, color) }
  color
}

fn hills(scene: Scene, at: Vec2, behind: Rgb) -> Rgb {
  haze = sky.horizon_color(scene)
  var color = behind
  for ridge in 0..3 {
    near = F32(ridge)
    crest = 41
      + near * 4.4
      + sin(at.x * (0.043 + near * 0.008) + near * 2.3 + 1) * 2.6
      + sin(at.x * 0.1 + near * 4) * 0.7
    ground = fields(vec2(at.x, at.y - crest), near)
    woods = smoothstep(0.55, 0.75, noise(vec2(at.x * 0.09, near * 7 + 2)))
    treetops =
      crest + 0.2 - woods * (0.8 + near * 0.6) * (0.8 + abs(sin(at.x * (2 - near * 0.5))) * 0.5)
    distance = 0.42 - near * 0.17
    color = color.mix(
      (rgb(0.04, 0.15, 0.08) * scene.light()).mix(haze, distance),
      scene.inside(treetops - at.y),
    )
    color = color.mix((ground * scene.light()).mix(haze, distance), scene.inside(crest - at.y))
  }

  color
}

// A patchwork of pasture and wheat. `at.y` is measured down from the crest of the hill.
fn fields(at: Vec2, near: F32) -> Rgb {
  across = (at.x + at.y * (3 - near * 2.6)) / (13 + near * 7) + near * 20
  crop = random(floor(across).to_int_clamped(-1000, 1000))
  color = rgb(0.12, 0.31, 0.07).mix(rgb(0.5, 0.47, 0.1), crop * crop)
  color * (1 - at.y * 0.03) * (0.6 + 0.4 * smoothstep(0.49, 0.47, abs(fract(across) - 0.5)))
}

// Three rows of rounded bushes, each lit from above.
fn hedge(scene: Scene, at: Vec2, behind: Rgb) -> Rgb {
  rustle = scene.wind.gust(at.x) * (hedge_foot - at.y) * 0.03
  leaves = mottle(vec2(at.x - rustle, at.y * 1.2) * 1.3)
  var color = behind
  for row in 0..3 {
    near = F32(row)
    bulge = abs(sin(at.x * (0.21 + near * 0.06) + near * 2 + sin(at.x * 0.13 + near)))
    top = hedge_top + near * 3.3 + 1.4 - bulge * 2.6 - leaves * 1.1
    lit = smoothstep(0.25, 0.75, leaves * 0.75 + 0.42 - (at.y - top) * 0.11)
    green = rgb(0.018, 0.085, 0.045).mix(rgb(0.085, 0.24, 0.055), lit)
    color = color.mix(green * scene.light(), scene.inside(top - at.y))
  }

  color
}

fn lawn(scene: Scene, at: Vec2) -> Rgb {
  depth = at.y - hedge_foot
  stripe = smoothstep(-0.25, 0.25, sin((at.x - 64) / (depth + 22) * 9))
  tufts = mottle(at * vec2(1.6, 0.9)) * 0.3 + noise(at * vec2(0.08, 0.3)) * 0.45
  green = rgb(0.09, 0.27, 0.035).mix(rgb(0.27, 0.46, 0.06), tufts + stripe * 0.18)
  daisied = green.mix(rgb(0.95, 0.95, 0.8), scene.inside(to_daisy(at)))
  daisied * scene.light() * (0.45 + 0.55 * smoothstep(-0.5, 3, depth))
}

// The lawn is divided into squares, and a few of those have a daisy somewhere in them.
fn to_daisy(at: Vec2) -> F32 {
  square = (at / 2).map(floor)
  seed = (square.x + square.y * 400).to_int_clamped(-1_000_000, 1_000_000) * 3
  if random(seed) > noise(square * 0.2) * 0.5 - 0.12 { return 1 }
  center = (square + 0.2 + vec2(random(seed + 1), random(seed + 2)) * 0.6) * 2
  ((at - center) * vec2(1, 1.5)).length() - 0.24
}
