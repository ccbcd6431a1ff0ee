// Water that's falling or has fallen: drips from the hems, puddles on the lawn, and the rain.
import gpu { Buffer }
import graphics { RenderPass, Sampler, Texture }
import shading {
  Quad, Rgba, Vec2, abs, floor, fract, noise, random, rgb, saturate, smoothstep, sqrt, vec2,
}
import ../rules/day { Day }
import ../rules/drying
import ../rules/garden
import ./lines
import ./scene { Scene }
import ./sky

const puddle_y: F32 = garden.lawn + 1.6

// The amount on one column of the lawn that makes the widest puddle.
const full_puddle: F32 = 1_600_000

// `fallen` runs from 0.0 at the hem to 1.0 where the drip lands, and on past that as it splashes.
data Drip { from: Vec2, lands_at: F32, fallen: F32 }

// The rules move a little water from a hem at every step. The picture shows that as a drop now and
// then, from the edges that are really dripping.
fn drips_of(day: Day, scene: Scene) -> List<Drip> {
  day.layout.edges.filter_map(edge => {
    if drying.dripping(day.water.cloth[edge.patch]) < 40 { return none }
    turn = scene.time * 0.6 + random(edge.patch) * 9
    if random(edge.patch * 31 + floor(turn).to_int_clamped()) > 0.3 { return none }
    x = F32(edge.x) + 0.5
    from = vec2(x, F32(edge.y) + 1 + lines.sag(x))
    lands_at = if edge.runs_down.is_empty() { puddle_y } else { F32(edge.lands_at) + lines.sag(x) }
    if lands_at < from.y + 1 { return none }

    // It swells on the hem for a moment, and then gathers speed.
    seconds = max(fract(turn) / 0.6 - 0.35, 0)
    Drip { from, lands_at, fallen: seconds / sqrt((lands_at - from.y) / 38) }
  })
}

pub fn draw_drips(edit pass: RenderPass, scene: Scene, day: Day) {
  pass.draw_quads(
    Buffer.of(drips_of(day, scene)),
    :alpha,
    drip => Quad.square(drip.at(), 1.6),
    (pixel, drip) => drip.color_at(scene, pixel.position_2d() - drip.at()),
  )
}

fn Drip.at(self) -> Vec2 {
  @from.mix(vec2(@from.x, @lands_at), min(@fallen * @fallen, 1))
}

fn Drip.color_at(self, scene: Scene, at: Vec2) -> Rgba {
  splash = saturate((@fallen - 1) * 3.5)
  ring = abs((at * vec2(1, 2.6)).length() - splash * 1.4) - 0.13
  bead = vec2(at.x * (1 - min(at.y, 0) * 0.9), at.y / (1.2 + @fallen)).length() - 0.3
  glint = smoothstep(0.3, 0, (at + vec2(0.08, 0.05)).length())
  alpha = if @fallen < 1 { scene.inside(bead) } else { scene.inside(ring) * (1 - splash) }
  rgb(0.25, 0.6, 1).mix(rgb(1, 1, 1), max(glint, splash)).with_alpha(alpha)
}

pub fn puddles_of(day: Day) -> Texture {
  pixels = day.water.ground.map(
    amount => u32((sqrt(F32(amount) / full_puddle) * 255).to_int_clamped(0, 255))
  )
  graphics.create_texture(pixels, garden.width, Sampler {
    repeats: false,
    srgb: false,
    mipmaps: false,
  })
}

pub fn draw_puddles(edit pass: RenderPass, scene: Scene, puddles: Texture) {
  pass.draw_quads(
    Buffer.of([puddle_y]),
    :alpha,
    y => Quad.rectangle(vec2(garden.width / 2, y), vec2(scene.view.size.x, 8), 0),
    (pixel, y) => puddle_at(scene, puddles, pixel.position_2d() - vec2(0, y)),
  )
}

fn puddle_at(scene: Scene, puddles: Texture, at: Vec2) -> Rgba {
  var depth: F32 = 0
  for k in 0..5 {
    depth += puddles.sample(vec2((at.x + F32(k) * 0.8 - 1.6) / garden.width, 0.5)).r / 5
  }

  // The lawn is uneven, so the water gathers in its hollows.
  hollow = noise(at * vec2(0.16, 0.7) + 40)
  outside = abs(at.y) + 0.1 - depth * (hollow * hollow * 5.5 + 0.1)
  ripple =
    smoothstep(0.6, 0.9, noise(at * vec2(0.7, 4) + vec2(-scene.wind.travel * 0.1, scene.time)))
  mirrored = sky.horizon_color(scene) * (0.45 + smoothstep(0, -0.6, outside) * 0.45) + ripple * 0.2
  mirrored.with_alpha(scene.inside(outside) * 0.9)
}

pub fn draw_rain(edit pass: RenderPass, scene: Scene) {
  count = (scene.weather.rain * 1500).to_int_clamped(0, 1500)
  pass.draw_quads(
    Buffer.filled_by(count, k => i32.wrap(k)),
    :alpha,
    streak => streak_quad(scene, Int(streak)),
    (pixel, _) => rgb(0.7, 0.8, 0.95).with_alpha(pixel.uv.x * (0.5 - abs(pixel.uv.y - 0.5)) * 1.3),
  )
}

fn streak_quad(scene: Scene, streak: Int) -> Quad {
  nearness = 0.5 + random(streak + 4000) * 0.5
  slant = vec2(scene.weather.wind * 0.35, 1)
  fall = fract(random(streak + 2000) + scene.time * nearness * 95 / scene.view.size.y)
  start = scene.view.top_left + vec2((random(streak) * 1.6 - 0.3) * scene.view.size.x, 0)
  tip = start + slant * (fall * (scene.view.size.y + 5))
  Quad.stroke(tip - slant * (nearness * 4.5), tip, nearness * 0.12)
}
