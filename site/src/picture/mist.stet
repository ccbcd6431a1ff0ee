// The damp air: a haze that's combed into wisps, and motes that ride the wind through it.
import gpu { Buffer }
import graphics { RenderPass, Sampler, Texture }
import shading { Quad, Rgba, Vec2, abs, floor, modulo, noise, random, rgb, sin, smoothstep, vec2 }
import ../rules/breeze
import ../rules/garden
import ../rules/water { Water, saturation }
import ./scene { Scene }

const mote_count = 1800

// How far past the edge of the garden the mist can still be seen, as it's blown away.
const margin: F32 = 16

// One pixel for each cell of air, whose red says how near it is to saturation.
pub fn texture_of(water: Water) -> Texture {
  pixels = water.air.map(vapor => u32(vapor * 255 / saturation))
  sampler = Sampler { repeats: false, srgb: false, mipmaps: false }
  graphics.create_texture(pixels, garden.air_columns, sampler)
}

pub fn humidity_at(air: Texture, at: Vec2) -> F32 {
  beyond =
    max(abs(at.x - garden.width / 2) - garden.width / 2, max(-at.y, at.y - garden.lawn + 3) * 4)
  air.sample(at / vec2(garden.width, garden.lawn)).r * smoothstep(margin, 0, beyond)
}

// The haze goes behind the washing, where it can't hide the stains. The motes go in front.
pub fn draw_haze(edit pass: RenderPass, scene: Scene, air: Texture) {
  pass.fill_with_alpha(:alpha, pixel => haze(scene, air, pixel.position_2d()))
}

fn haze(scene: Scene, air: Texture, at: Vec2) -> Rgba {
  carried = vec2(at.x - scene.wind.travel * 0.8, at.y)
  curl = noise(carried * 0.09 + vec2(0, scene.time * 0.15)) - 0.5
  humidity = humidity_at(air, at + vec2(0, curl * 4))
  strands = noise(vec2(carried.x * 0.055, at.y * 0.42 + curl * 4.5))
  wisps = smoothstep(0.35, 0.9, strands)
  alpha = humidity * (0.16 + humidity * 0.3 + wisps * 0.62)
  (rgb(0.72, 0.9, 1.1) * scene.light()).with_alpha(min(alpha, 0.85))
}

// The air as the rules see it, over a dimmed garden. Each cell has a dot, which fills it when it's
// saturated.
pub fn draw_cells(edit pass: RenderPass, scene: Scene, air: Texture) {
  pass.fill_with_alpha(:alpha, _ => rgb(0.008, 0.012, 0.03).with_alpha(0.88))
  size = vec2(garden.width, garden.lawn)
  pass.draw_quads(
    Buffer.of([size]),
    :alpha,
    whole => Quad.rectangle(whole / 2, whole, 0),
    (pixel, whole) => {
      center = ((pixel.position_2d() / garden.air_scale).map(floor) + 0.5) * garden.air_scale
      humidity = air.sample(center / whole).r
      outside = (pixel.position_2d() - center).length() - humidity * garden.air_scale / 2
      color = rgb(0.2, 0.42, 0.55).mix(rgb(0.85, 0.95, 1), smoothstep(0.2, 0.95, humidity))
      color.with_alpha(scene.inside(outside) * smoothstep(0, 0.06, humidity) * 0.85)
    },
  )
}

pub fn draw_motes(edit pass: RenderPass, scene: Scene, air: Texture) {
  pass.draw_quads(
    Buffer.filled_by(mote_count, k => i32.wrap(k)),
    :alpha,
    mote => mote_quad(scene, Int(mote)),
    (pixel, mote) => {
      // Each mote needs its own humidity to be seen, so damper air has more of them.
      needed = 0.03 + random(Int(mote) + 9000) * 0.9
      showing = smoothstep(needed, needed + 0.1, humidity_at(air, pixel.position_2d()))
      (rgb(0.7, 0.9, 1.1) * scene.light()).with_alpha(
        showing * smoothstep(0.5, 0.15, (pixel.uv - 0.5).length()) * 0.55
      )
    },
  )
}

fn mote_quad(scene: Scene, mote: Int) -> Quad {
  (along, level) = (random(mote), random(mote + 3000) * garden.lawn)
  size = 0.3 + random(mote + 6000) * 0.3
  range = garden.width + margin * 2
  x = modulo(along * range + scene.wind.travel * breeze.strength_at(level) * (0.6 + size), range)
    - margin
  phase = x * 0.14 + level * 0.3 - scene.time * 0.6
  stretch = 1 + abs(scene.weather.wind) * 6
  Quad.rectangle(vec2(x, level + sin(phase) * 1.3), vec2(stretch, 0.6) * size, phase.cos() * 0.18)
}
