// A border of flowers along the hedge, which nod in the same gusts as the washing.
import gpu { Buffer }
import graphics { RenderPass }
import shading { Quad, Rgb, Rgba, Vec2, abs, cos, noise, random, rgb, smoothstep, vec2 }
import ../rules/shapes { to_line }
import ./scene { Scene, over }

const count = 170

// The border runs on past the garden, for wide windows.
const border_start: F32 = -40
const border_length: F32 = 208

const petals: [Rgb; 5] = [
  rgb(0.95, 0.25, 0.45),
  rgb(1, 0.95, 0.88),
  rgb(0.42, 0.3, 0.95),
  rgb(1, 0.68, 0.06),
  rgb(0.95, 0.12, 0.06),
]

data Flower { root: Vec2, height: F32, color: Rgb }

// Neighbors tend to share a color and a height, so the flowers grow in drifts.
fn border() -> List<Flower> {
  List.filled_by(count, k => {
    x = border_start + random(k * 5) * border_length
    drift = (x - border_start) / 9 + random(k * 5 + 1) * 0.9
    Flower {
      root: vec2(x, 66 + F32(k) / count * 1.4),
      height: 1.4 + noise(vec2(x * 0.12, 3)) * 3.4 + random(k * 5 + 2) * 1.6,
      color: petals[drift.to_int_clamped(0, 100) % petals.size],
    }
  })
}

pub fn draw(edit pass: RenderPass, scene: Scene) {
  pass.draw_quads(
    Buffer.of(border()),
    :alpha,
    flower => Quad.rectangle(
      flower.root - vec2(0, flower.height / 2 + 0.4),
      vec2(5.5, flower.height + 1.6),
      0,
    ),
    (pixel, flower) => flower.color_at(scene, pixel.position_2d() - flower.root),
  )
}

fn Flower.color_at(self, scene: Scene, from_root: Vec2) -> Rgba {
  lean = scene.wind.gust(@root.x) * 0.2 + cos(@root.x * 40) * 0.1
  at = vec2(from_root.x - lean * from_root.y * from_root.y / @height, from_root.y)
  stem = to_line(at, Vec2.zero(), vec2(0, -@height)) - 0.06
  leaves = to_line(vec2(abs(at.x), at.y), Vec2.zero(), vec2(0.7, -@height * 0.35))
    - 0.16
    + abs(at.x) * 0.16

  head = at + vec2(0, @height)
  outside = head.length() - 0.56 - cos(head.y.atan2(head.x + 0.0001) * 6) * 0.11
  bloom = rgb(0.8, 0.4, 0.02).mix(@color, smoothstep(0.14, 0.24, head.length()))
  over(
    (bloom * scene.light()).with_alpha(scene.inside(outside)),
    (rgb(0.16, 0.4, 0.07) * scene.light()).with_alpha(scene.inside(min(stem, leaves))),
  )
}
