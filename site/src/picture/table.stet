// The kitchen table where the washing is inspected, the rings around its wet spots, and the glass.
import gpu { Buffer }
import graphics { RenderPass, Texture }
import shading { Quad, Rgba, Vec2, abs, black, floor, fract, noise, rgb, sin, smoothstep, vec2 }
import ../rules/shapes { to_box, to_line }
import ../rules/weather { Weather }
import ./cloth { Cloth }
import ./scene { Scene, over }
import ./washing

const plank_width: F32 = 10

// How far a ring reaches from its middle, in cells of the garment that it's on.
pub const ring_reach: F32 = 3.2

// A rectangle, in the garden's units.
pub data Area { center: Vec2, size: Vec2 }

// `scale` is that of the garment that it's on.
pub data Ring { at: Vec2, scale: F32 }

// `scrolled` is how far up everything on it has been moved, if there's too much to show at once.
// `seconds` is how long the inspection has been going on.
pub data Table { top: Area, scrolled: F32?, seconds: F32, rings: List<Ring>, glass: Vec2 }

pub fn Table.draw(self, edit pass: RenderPass, outdoors: Scene, damp: Texture, cloths: [Cloth]) {
  scene = Scene {
    ..outdoors,
    weather: Weather { ..outdoors.weather, storm: 0, sun: 1, sun_at: vec2(64, 0) },
  }

  opacity = smoothstep(0, 0.6, @seconds)
  pass.draw_quads(
    Buffer.of([@top]),
    :alpha,
    top => Quad.rectangle(top.center, top.size + 6, 0),
    (pixel, top) => planks(scene, pixel.position_2d() - top.center, top.size / 2, opacity),
  )
  if @scrolled is some(distance) {
    confine(edit pass, scene, @top)
    pass.camera.top_left.y += distance
  }

  washing.draw(edit pass, scene, damp, cloths)
  pass.draw_quads(
    Buffer.of(@rings),
    :alpha,
    ring => Quad.square(ring.at, ring_reach * ring.scale),
    (pixel, ring) => ring.color_at(scene, pixel.position_2d()),
  )
  pass.draw_quads(
    Buffer.of([@glass]),
    :alpha,
    lens => Quad.square(lens, 10),
    (pixel, lens) => glass(scene, pixel.position_2d() - lens),
  )
}

// Keeps whatever is drawn next between the top and the bottom of this area.
fn confine(edit pass: RenderPass, scene: Scene, area: Area) {
  whole = scene.view.size / scene.pixel
  (width, height) = (whole.x.round().to_int_clamped(), whole.y.round().to_int_clamped())
  above = area.center.y - area.size.y / 2 - scene.view.top_left.y
  top = (above / scene.pixel).to_int_clamped(0, height)
  pass.set_scissor(0, top, width, (area.size.y / scene.pixel).to_int_clamped(0, height - top))
}

fn planks(scene: Scene, at: Vec2, half_size: Vec2, opacity: F32) -> Rgba {
  across = (at.y + half_size.y) / plank_width
  knots = noise(vec2(at.x * 0.04 + floor(across) * 7, at.y * 0.3))
  grain = noise(vec2(at.x * 0.06, at.y * 2.2 + knots * 7))
  gap = smoothstep(0.5, 0.48, abs(fract(across) - 0.5))
  lamplight = 1.15 - (at / half_size).length_squared() * 0.27
  wood = rgb(0.2, 0.095, 0.04).mix(rgb(0.36, 0.2, 0.09), grain * 0.5 + knots * 0.5)
  outside = to_box(at, half_size, 2)
  top = wood * (lamplight * (0.5 + gap * 0.5) + smoothstep(-0.7, -0.3, outside) * 0.4)
  shadow = black.with_alpha(smoothstep(3, -1, outside) * 0.6 * opacity)
  over(top.with_alpha(scene.inside(outside) * opacity), shadow)
}

fn Ring.color_at(self, scene: Scene, point: Vec2) -> Rgba {
  outside =
    abs((point - @at).length() - (2.25 + sin(scene.time * 4) * 0.1) * @scale) - 0.33 * @scale
  rgb(1, 0.95, 0.9)
    .mix(rgb(0.95, 0.03, 0.02), scene.inside(outside))
    .with_alpha(scene.inside(outside - 0.3 * @scale))
}

fn glass(scene: Scene, at: Vec2) -> Rgba {
  rim = abs(at.length() - 4.2) - 0.35
  handle = to_line(at, vec2(3.5, 3.5), vec2(8, 8)) - 0.7
  glint = smoothstep(0.4, 0.1, abs(at.length() - 3.1)) * smoothstep(3, 4.2, -at.x - at.y)
  lens = rgb(0.85, 0.95, 1).with_alpha(scene.inside(at.length() - 4.2) * (0.1 + glint * 0.7))
  brass = rgb(0.9, 0.6, 0.14) * (0.6 - rim * 1.6)
  frame = over(
    brass.with_alpha(scene.inside(rim)),
    rgb(0.03, 0.02, 0.02).with_alpha(scene.inside(handle)),
  )
  over(frame, lens)
}
