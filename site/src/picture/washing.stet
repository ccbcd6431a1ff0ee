// Draws the garments in order, with their pegs and the shadows that they cast on the lawn.
import gpu { Buffer }
import graphics { RenderPass, Texture }
import shading { Quad, Rgb, Rgba, Vec2, abs, rgb, smoothstep, vec2, white }
import ../rules/garden
import ../rules/shapes { to_box }
import ./cloth { Cloth }
import ./lines
import ./scene { Scene }

// The cloths come in order from back to front.
pub fn draw(edit pass: RenderPass, scene: Scene, damp: Texture, cloths: [Cloth]) {
  pass.draw_quads(
    Buffer.of(cloths),
    :alpha,
    cloth => cloth.quad(),
    (pixel, cloth) => cloth.color_at(scene, damp, pixel.position_2d()),
  )
  pass.draw_quads(
    Buffer.of(cloths.flat_map(pegs_of)),
    :alpha,
    peg => Quad.rectangle(peg.at, vec2(1.6, 3.4) * peg.size, peg.lean),
    (pixel, peg) => peg.color_at(scene, (pixel.uv - 0.5) * vec2(1.6, 3.4)),
  )
}

data Peg { at: Vec2, size: F32, lean: F32 }

// The pegs pop up as a garment settles on the line.
fn pegs_of(cloth: Cloth) -> List<Peg> {
  pose = cloth.pose
  [pose.pegs.x, pose.pegs.y].map(along => {
    x = pose.at.x - pose.span() / 2 + along
    Peg {
      at: vec2(x, pose.at.y + lines.sag(x) - 0.05),
      size: smoothstep(0.6, 1, pose.hanging),
      lean: (along * 12.9 + cloth.number * 7.3).sin() * 0.14,
    }
  })
}

fn Peg.color_at(self, scene: Scene, at: Vec2) -> Rgba {
  prong = to_box(vec2(abs(at.x) - 0.24 + min(at.y, 0) * 0.12, at.y), vec2(0.2, 1.4), 0.12)
  spring = to_box(at + vec2(0, 0.1), vec2(0.48, 0.15), 0.1)
  wood = rgb(0.85, 0.55, 0.24) * (0.6 + smoothstep(0, -0.14, prong) * 0.45)
  color = wood.mix(rgb(0.3, 0.31, 0.34), scene.inside(spring))
  (color * scene.light()).with_alpha(scene.inside(min(prong, spring)))
}

pub fn draw_shadows(edit pass: RenderPass, scene: Scene, cloths: [Cloth]) {
  pass.draw_quads(
    Buffer.of(cloths),
    :multiply,
    cloth => shadow_quad(scene, cloth),
    (pixel, cloth) => shadow_at(scene, cloth, pixel.uv).opaque(),
  )
}

// The sun is beyond the hedge, so shadows reach toward the viewer and swing round through the day.
fn shadow_quad(scene: Scene, cloth: Cloth) -> Quad {
  slant = vec2((64 - scene.weather.sun_at.x) * 0.005, 0.18)
  half_height = F32(cloth.fabric.kind.height) / 2
  above_lawn = garden.lawn - cloth.pose.at.y - half_height
  Quad {
    center: vec2(cloth.pose.at.x, garden.lawn + 0.5) + slant * above_lawn,
    across: vec2(cloth.pose.span() / 2 + 1, 0),
    down: (slant - vec2(scene.wind.gust(cloth.pose.at.x) * 0.1, 0)) * -(half_height + 1),
  }
}

fn shadow_at(scene: Scene, cloth: Cloth, uv: Vec2) -> Rgb {
  at = uv * vec2(cloth.pose.span() + 2, F32(cloth.fabric.kind.height) + 2) - 1
  depth = smoothstep(0.9, -0.9, cloth.outside(at)) * (0.15 + scene.weather.sun * 0.85)
  white.mix(rgb(0.42, 0.55, 0.7), depth * cloth.pose.hanging)
}
