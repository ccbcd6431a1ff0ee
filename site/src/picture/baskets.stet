// The basket of wet washing on the left, and the one on the right for what has been brought in.
// Each gets an umbrella when the rain is near.
import gpu { Buffer }
import graphics { RenderPass }
import shading {
  Quad, Rgb, Rgba, Vec2, abs, black, floor, fract, modulo, rgb, sin, smoothstep, sqrt, step, vec2,
}
import ../rules/shapes { to_box }
import ./scene { Scene, over }

// Each is the middle of a basket's rim.
pub const wet_rim = vec2(18, 72)
pub const dry_rim = vec2(110, 72)
pub const half_width: F32 = 15

// The box around an open umbrella, and how far its middle is above the rim.
const umbrella_size = vec2(38, 16)
const umbrella_rise: F32 = 7.5

data Basket { rim: Vec2, color: Rgb }

fn both() -> Buffer<Basket> {
  Buffer.of([
    Basket { rim: wet_rim, color: rgb(0.1, 0.36, 0.62) },
    Basket { rim: dry_rim, color: rgb(0.72, 0.44, 0.17) },
  ])
}

fn Basket.quad(self) -> Quad {
  Quad.rectangle(@rim + vec2(0, 3), vec2(half_width * 2 + 8, 12), 0)
}

// The washing is drawn between the backs and the fronts.
pub fn draw_backs(edit pass: RenderPass, scene: Scene) {
  pass.draw_quads(
    both(),
    :alpha,
    basket => basket.quad(),
    (pixel, basket) => basket.back(scene, pixel.position_2d() - basket.rim),
  )
}

pub fn draw_fronts(edit pass: RenderPass, scene: Scene) {
  pass.draw_quads(
    both(),
    :alpha,
    basket => basket.quad(),
    (pixel, basket) => basket.front(scene, pixel.position_2d() - basket.rim),
  )
}

// How far the front of the rim dips below its ends, and the back rises above them.
fn bow(x: F32) -> F32 { sqrt(max(1 - (x / half_width).powi(2), 0)) * 1.1 }

fn Basket.back(self, scene: Scene, at: Vec2) -> Rgba {
  outside = max(abs(at.y) - bow(at.x) - 0.5, abs(at.x) - half_width)
  inner = @color * (0.2 + smoothstep(-0.8, -0.4, outside) * 0.6) * scene.light()
  shadow = smoothstep(1, 0.7, ((at - vec2(0, 6.6)) / vec2(half_width + 2, 2.2)).length())
  over(inner.with_alpha(scene.inside(outside)), black.with_alpha(shadow * 0.45))
}

fn Basket.front(self, scene: Scene, at: Vec2) -> Rgba {
  down = at.y - bow(at.x)
  across = at.x / (1 - down * 0.018)
  body = to_box(vec2(across, down - 3), vec2(half_width - 0.3, 3.2), 0.9)
  rim = to_box(vec2(at.x, down), vec2(half_width + 0.4, 0.6), 0.55)

  // Each row of canes goes over the ribs that the last row went under.
  row = down / 0.9
  cane =
    sin(fract(row) * 3.14) * (0.45 + 0.55 * abs(sin(across * 1.1 + modulo(floor(row), 2) * 1.57)))
  weave =
    (0.3 + cane * 0.75) * smoothstep(-0.8, 1.6, down) * (1 - (across / half_width).powi(4) * 0.4)
  braid = 0.95 + sin(at.x * 4 + down * 5) * 0.22 - down * 0.35
  color = @color * (if rim < 0 { braid } else { weave }) * scene.light()
  color.with_alpha(scene.inside(min(body, rim)))
}

fn openness(scene: Scene) -> F32 { smoothstep(0.75, 0.95, scene.weather.storm) }

// This takes in all that an umbrella will cover, from the moment that it starts to open.
pub fn is_under_umbrella(scene: Scene, point: Vec2) -> Bool {
  half = umbrella_size / 2
  openness(scene) > 0
    and [wet_rim, dry_rim].any(
      rim => abs(point.x - rim.x) < half.x and point.y > rim.y - umbrella_rise - half.y
    )
}

pub fn draw_umbrellas(edit pass: RenderPass, scene: Scene) {
  opened = openness(scene)
  if opened == 0 { return }
  pass.draw_quads(
    Buffer.of([wet_rim, dry_rim]),
    :alpha,
    rim => Quad.rectangle(
      rim - vec2(0, umbrella_rise * opened),
      umbrella_size * vec2(opened, 1) * opened,
      0,
    ),
    (pixel, _) => umbrella(scene, (pixel.uv - vec2(0.5, 0.5)) * umbrella_size),
  )
}

fn umbrella(scene: Scene, at: Vec2) -> Rgba {
  // `around` counts the panels from the middle outward.
  around = at.x / sqrt(max(1 - (at.y / 6.5).powi(2), 0.01)) / 17.5 * 3
  dome = ((at / vec2(17.5, 6.5)).length() - 1) * 6.5
  scallops = at.y + abs(sin(around * 3.14)) * 0.8
  canopy =
    rgb(1.3, 0.2, 0.12).mix(rgb(1.4, 1.3, 1.1), step(0.5, fract(around / 2))) * (0.8 - at.y * 0.05)
  stick = to_box(at, vec2(0.25, 7.6), 0.2)
  over(
    (canopy * scene.light()).with_alpha(scene.inside(max(dome, scallops))),
    rgb(0.08, 0.05, 0.03).with_alpha(scene.inside(stick)),
  )
}
