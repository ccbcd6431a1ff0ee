// The kitchen table where the washing is inspected, the rings around its wet spots, and the glass.
import gpu { Buffer }
import graphics { RenderPass, Texture }
import shading { Quad, Rgba, Vec2, abs, black, floor, fract, noise, rgb, sin, smoothstep, vec2 }
import ../rules/shapes { to_box, to_line }
import ../rules/weather { Weather }
import ./cloth { Cloth }
import ./scene { Scene, over }
import ./washing

const middle = vec2(64, 37.2)
const half_size = vec2(62.5, 30.2)

// `seconds` is how long the inspection has been going on.
pub data Table { seconds: F32, wet_spots: List<Vec2>, glass: Vec2 }

pub fn Table.draw(self, edit pass: RenderPass, outdoors: Scene, damp: Texture, cloths: [Cloth]) {
  scene = Scene {
    ..outdoors,
    weather: Weather { ..outdoors.weather, storm: 0, sun: 1, sun_at: vec2(64, 0) },
  }

  opacity = smoothstep(0, 0.6, @seconds)
  pass.draw_quads(
    Buffer.of([middle]),
    :alpha,
    center => Quad.rectangle(center, half_size * 2 + 6, 0),
    (pixel, center) => planks(scene, pixel.position_2d() - center, opacity),
  )
  washing.draw(edit pass, scene, damp, cloths)
  pass.draw_quads(
    Buffer.of(@wet_spots),
    :alpha,
    spot => Quad.square(spot, 3.2),
    (pixel, spot) => ring(scene, pixel.position_2d() - spot),
  )
  pass.draw_quads(
    Buffer.of([@glass]),
    :alpha,
    lens => Quad.square(lens, 10),
    (pixel, lens) => glass(scene, pixel.position_2d() - lens),
  )
}

fn planks(scene: Scene, at: Vec2, opacity: F32) -> Rgba {
  across = (at.y + half_size.y) / (half_size.y / 3)
  knots = noise(vec2(at.x * 0.04 + floor(across) * 7, at.y * 0.3))
  grain = noise(vec2(at.x * 0.06, at.y * 2.2 + knots * 7))
  gap = smoothstep(0.5, 0.48, abs(fract(across) - 0.5))
  lamplight = 1.15 - (at / half_size).length_squared() * 0.27
  wood = rgb(0.2, 0.095, 0.04).mix(rgb(0.36, 0.2, 0.09), grain * 0.5 + knots * 0.5)
  outside = to_box(at, half_size, 2)
  top = wood * (lamplight * (0.5 + gap * 0.5) + smoothstep(-0.7, -0.3, outside) * 0.4)
  shadow = black.with_alpha(smoothstep(3, -1, outside) * 0.6 * opacity)
  over(top.with_alpha(scene.inside(outside) * opacity), shadow)
}

fn ring(scene: Scene, at: Vec2) -> Rgba {
  outside = abs(at.length() - 2.2 - sin(scene.time * 4) * 0.15) - 0.25
  rgb(1, 0.95, 0.9)
    .mix(rgb(0.95, 0.03, 0.02), scene.inside(outside))
    .with_alpha(scene.inside(outside - 0.14))
}

fn glass(scene: Scene, at: Vec2) -> Rgba {
  rim = abs(at.length() - 4.2) - 0.35
  handle = to_line(at, vec2(3.5, 3.5), vec2(8, 8)) - 0.7
  glint = smoothstep(0.4, 0.1, abs(at.length() - 3.1)) * smoothstep(3, 4.2, -at.x - at.y)
  lens = rgb(0.85, 0.95, 1).with_alpha(scene.inside(at.length() - 4.2) * (0.1 + glint * 0.7))
  brass = rgb(0.9, 0.6, 0.14) * (0.6 - rim * 1.6)
  frame = over(
    brass.with_alpha(scene.inside(rim)),
    rgb(0.03, 0.02, 0.02).with_alpha(scene.inside(handle)),
  )
  over(frame, lens)
}
