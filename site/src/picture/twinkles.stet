// A garment on a line twinkles once every one of its layers is dry. The middle of each twinkle is
// on that garment's own cloth, where it shows.
import gpu { Buffer }
import graphics { RenderPass }
import shading { Quad, Vec2, fract, random, rgb, smoothstep, vec2, white }
import ./baskets
import ./cloth { Cloth }
import ./picture { Cast }
import ./scene { Scene }

// How far a twinkle's middle keeps inside its cloth, and from any tag. The second takes in the pin.
const inset: F32 = 0.3
const tag_clearance: F32 = 1.5

pub fn quads(scene: Scene, cast: Cast) -> List<Quad> {
  var twinkles = List<Quad>()
  for depth, cloth in cast.cloths {
    if not cloth.is_dry or cloth.pose.hanging <= 0.9 { continue }
    for k in 0..5 {
      // Each one swells and fades, and then starts again somewhere else.
      turn = scene.time * 0.7 + F32(k) / 5 + cloth.number * 0.37
      middle = spots_around(cloth, turn.to_int_clamped(0, 1_000_000) * 5 + k).first_where(
        at => cloth.distance_to(scene.wind, at) < -inset and not is_covered(scene, cast, depth, at)
      )

      if middle is some(at) {
        twinkles.push(Quad.square(at, (fract(turn) * 3.14).sin() * 1.7))
      }
    }
  }

  twinkles
}

// Some places to try for a twinkle, picked at random below the pegs.
fn spots_around(cloth: Cloth, seed: Int) -> List<Vec2> {
  size = vec2(cloth.pose.span(), F32(cloth.fabric.kind.height) - 2.2)
  List.filled_by(12, k => {
    part = vec2(random(seed * 24 + k * 2) - 0.5, random(seed * 24 + k * 2 + 1))
    cloth.pose.at + vec2(0, 2.2) + part * size
  })
}

// Whether anything solid is drawn at this point after the cloth that's at this depth.
fn is_covered(scene: Scene, cast: Cast, depth: Size, at: Vec2) -> Bool {
  cast.cloths[depth + 1..].any(other => other.hides(scene.wind, at))
    or baskets.is_under_umbrella(scene, at)
    or (cast.carrying is some(carried) and carried.cloth.hides(scene.wind, at))
    or cast.tags.any(tag => tag.distance_to(at) < tag_clearance)
    or cast.robin.is_near(scene, at)
}

pub fn draw(edit pass: RenderPass, scene: Scene, cast: Cast) {
  pass.draw_quads(
    Buffer.of(quads(scene, cast)),
    :alpha,
    twinkle => twinkle,
    (pixel, _) => {
      at = (pixel.uv * 2 - 1).abs()
      outside = at.x.sqrt() + at.y.sqrt() - 1
      rgb(1, 0.72, 0.1)
        .mix(white, smoothstep(-0.1, -0.45, outside))
        .with_alpha(smoothstep(0.04, -0.06, outside))
    },
  )
}
