// A robin, which perches wherever a line is bare. It keeps away from the hand and from the storm,
// and has no effect on the water.
import gpu { Buffer }
import graphics { RenderPass }
import shading { Quad, Rgba, Vec2, abs, direction, random, rgb, sign, sin, smoothstep, vec2 }
import ../rules/day { Day }
import ../rules/garden { Line }
import ../rules/shapes { to_line }
import ./lines
import ./scene { Scene, over }

const speed: F32 = 30
const reach: F32 = 3.6
const post_top = vec2(garden.line_end + 2.5, 10.1)
const far_away = vec2(260, -30)

// `at` is where its feet are, and `patience` is how many more seconds it will stay put.
pub data Robin {
  at: Vec2 = post_top,
  perch: Vec2 = post_top,
  facing: F32 = -1,
  patience: F32 = 6,
  flights: u32 = 0,
}

pub fn Robin.advance(edit self, day: Day, hand: Vec2, seconds: F32) {
  @patience -= seconds
  if day.weather().storm > 0.5 {
    @perch = far_away
  } else if @patience < 0 or not is_peaceful(@perch, day, hand) {
    @choose_perch(day, hand)
  }

  toward = @perch - @at
  if abs(toward.x) > 0.1 { @facing = sign(toward.x) }
  @at = if toward.length() <= speed * seconds {
    @perch
  } else {
    @at + toward.normalize_or_zero() * (speed * seconds)
  }
}

// It tries a few places on the lines, and falls back on a post.
fn Robin.choose_perch(edit self, day: Day, hand: Vec2) {
  @patience = 14
  for _ in 0..8 {
    @flights = @flights +% 1
    x = garden.line_start + random(@flights) * (garden.line_end - garden.line_start)
    line = if @flights % 2 == 0 { Line.high } else { Line.low }
    @perch = vec2(x, F32(line.y) + lines.sag(x))
    if is_peaceful(@perch, day, hand) { return }
  }

  @perch = if is_peaceful(post_top, day, hand) { post_top } else { vec2(-12, 52) }
}

fn is_peaceful(perch: Vec2, day: Day, hand: Vec2) -> Bool {
  is_covered = day.garments.any(garment => {
    :hung(line, left) = garment.place else return false
    abs(perch.y - F32(line.y)) < 2 and F32(left) - 2 < perch.x < F32(left + garment.span()) + 2
  })

  not is_covered and (perch - hand).length() > 7
}

pub fn Robin.is_near(self, scene: Scene, point: Vec2) -> Bool {
  (point - @body(scene)).length() < reach
}

pub fn Robin.draw(self, edit pass: RenderPass, scene: Scene) {
  pass.draw_quads(
    Buffer.of([self]),
    :alpha,
    robin => Quad.square(robin.body(scene), reach),
    (pixel, robin) => robin.color_at(
      scene,
      (pixel.position_2d() - robin.body(scene)) * vec2(robin.facing, 1),
    ),
  )
}

fn Robin.flying(self) -> F32 { smoothstep(0, 4, (@perch - @at).length()) }

// It flies in swoops.
fn Robin.body(self, scene: Scene) -> Vec2 {
  @at - vec2(0, 1.75 + @flying() * (1.5 + sin(scene.time * 7)))
}

// `at` is measured from the middle of the body, with the beak to the right.
fn Robin.color_at(self, scene: Scene, at: Vec2) -> Rgba {
  peck = smoothstep(0.85, 1, sin(scene.time * 1.7)) * 0.3
  head = vec2(0.65 + peck, -0.95 + peck)
  tail = to_line(at, vec2(-0.8, 0.2), vec2(-2.5, -0.5 + @flying() * 0.6 - peck)) - 0.24
  body = min(min((at * vec2(0.9, 1)).length() - 1.15, (at - head).length() - 0.75), tail)
  wingtip = vec2(-1.4, 0.35).mix(direction(-2 - sin(scene.time * 30) * 1.1) * 2.6, @flying())
  wing = to_line(at, vec2(-0.15, -0.15), wingtip) - 0.55 + (at - vec2(-0.15, -0.15)).length() * 0.2

  beak = to_line(at - head, vec2(0.7, 0), vec2(1.15, 0.08)) - 0.09
  eye = (at - head - vec2(0.28, -0.15)).length() - 0.13
  legs = to_line(vec2(abs(at.x - 0.05), at.y), vec2(0.2, 1.15), vec2(0.28, 1.7)) - 0.06 + @flying()

  breast = smoothstep(1.1, 0.95, ((at - vec2(1, -0.35)) * vec2(1.1, 0.85)).length())
  feathers = rgb(0.24, 0.14, 0.06)
    .mix(rgb(0.85, 0.8, 0.7), smoothstep(0.45, 0.75, at.y))
    .mix(rgb(0.95, 0.2, 0.02), breast)
  plumage = feathers.mix(rgb(0.12, 0.065, 0.03), scene.inside(wing)) * scene.light()
  over(
    rgb(0.02, 0.015, 0.01).with_alpha(scene.inside(min(min(beak, eye), legs))),
    plumage.with_alpha(scene.inside(min(body, wing))),
  )
}
