// The two posts, the lines between them, and a windsock to show how the wind is blowing.
import gpu { Buffer }
import graphics { RenderPass }
import shading {
  Quad, Rgba, Vec2, abs, direction, fract, mix, noise, rgb, saturate, sign, sin, step, vec2,
}
import ../rules/garden { Line }
import ../rules/shapes { to_box }
import ./scene { Scene, over }

const left_post: F32 = garden.line_start - 2.5
const right_post: F32 = garden.line_end + 2.5
const post_top: F32 = 11.5
const post_foot: F32 = garden.lawn + 0.5

// How far a line hangs below the level that the rules give it. It's only for the eye.
pub fn sag(x: F32) -> F32 {
  along = saturate((x - left_post) / (right_post - left_post))
  along * (1 - along) * 6.4 - 1
}

pub fn draw(edit pass: RenderPass, scene: Scene) {
  pass.draw_quads(
    Buffer.of([left_post, right_post]),
    :alpha,
    x => Quad.rectangle(vec2(x, (post_top + post_foot) / 2), vec2(4, post_foot - post_top + 3), 0),
    (pixel, x) => post(scene, pixel.position_2d() - vec2(x, 0)),
  )
  pass.draw_quads(
    Buffer.of(Line.all.map(line => F32(line.y))),
    :alpha,
    y => Quad.rectangle(vec2(garden.width / 2, y), vec2(right_post - left_post + 2.2, 4), 0),
    (pixel, y) => rope(scene, pixel.position_2d() - vec2(0, y)),
  )
  pass.draw_quads(
    Buffer.of([vec2(left_post, post_top - 3.6)]),
    :alpha,
    ring => Quad.square(ring, 10),
    (pixel, ring) => windsock(scene, pixel.position_2d() - ring),
  )
}

// Lights up the stretch of line that a garment is about to be pegged to.
pub fn draw_marker(edit pass: RenderPass, scene: Scene, line: Line, left: F32, span: F32) {
  pass.draw_quads(
    Buffer.of([vec2(left + span / 2, F32(line.y))]),
    :alpha,
    middle => Quad.rectangle(middle, vec2(span + 2, 5), 0),
    (pixel, middle) => {
      at = pixel.position_2d() - middle - vec2(0, sag(pixel.position_2d().x))
      rgb(1, 0.85, 0.3).with_alpha(scene.inside(to_box(at, vec2(span / 2, 0.45), 0.45)))
    },
  )
}

fn post(scene: Scene, at: Vec2) -> Rgba {
  pole =
    to_box(at - vec2(0, (post_top + post_foot) / 2), vec2(0.9, (post_foot - post_top) / 2), 0.3)
  knob = (at - vec2(0, post_top - 0.3)).length() - 1.1
  grain = noise(at * vec2(5, 0.25))
  toward_sun = at.x * (scene.weather.sun_at.x - 64) * 0.006
  wood = rgb(0.2, 0.1, 0.045)
    .mix(rgb(0.42, 0.25, 0.12), saturate(0.85 - at.x * at.x + toward_sun) * (0.6 + grain * 0.5))
  (wood * scene.light()).with_alpha(scene.inside(min(pole, knob)))
}

// The rope is wound a few times around each post.
fn rope(scene: Scene, at: Vec2) -> Rgba {
  below = at.y - sag(at.x)
  is_wound = at.x < left_post + 1 or at.x > right_post - 1
  twist = if is_wound { sin(below * 16 + at.x) } else { sin(at.x * 7 + below * 12) }
  thickness: F32 = if is_wound { 0.6 } else { 0.16 }
  (rgb(0.8, 0.72, 0.56) * (0.8 + twist * 0.18 - below * 0.3) * scene.light()).with_alpha(
    scene.inside(abs(below) - thickness)
  )
}

// It hangs straight down in a calm, and stands out level in a gale.
fn windsock(scene: Scene, at: Vec2) -> Rgba {
  gust = scene.wind.gust(left_post)
  axis = direction(1.57 - sign(gust) * mix(0, 1.45, saturate(abs(gust)).sqrt()))
  along = (at.dot(axis) - 1.2) / 7.5
  across = at.cross(axis) + sin(along * 6 - scene.time * 9) * along * 0.35 * gust
  outside = max(abs(across) - mix(1.25, 0.55, along), (abs(along - 0.5) - 0.5) * 7.5)
  stripes = rgb(0.9, 0.16, 0.04).mix(rgb(0.95, 0.92, 0.85), step(0.5, fract(along * 2.5)))
  cords = max(abs(abs(across) - at.dot(axis)) - 0.07, along * 7.5)
  rod = to_box(at - vec2(0, 1), vec2(0.14, 1.3), 0.1)
  sock = (stripes * (1 - across * across * 0.25) * scene.light()).with_alpha(scene.inside(outside))
  over(sock, rgb(0.1, 0.07, 0.05).with_alpha(scene.inside(min(cords, rod))))
}
