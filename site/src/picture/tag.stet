// The tag on a garment that's still wanted. It's drawn in front of all the washing, so that it
// shows even when its garment hardly does.
import gpu { Buffer }
import graphics { RenderPass }
import math { pi }
import shading { Quad, Rgba, Vec2, abs, direction, rgb, sin, vec2 }
import ../rules/shapes { Kind, to_box, to_line }
import ./lines
import ./pose { Pose }
import ./scene { Scene, over }
import ./staging

const half_size = vec2(1.7, 2.5)

// Nothing in a basket stands any higher than this.
const above_baskets: F32 = 65.6

// A string leads from `pin`, on the cloth, to `eye`, where the tag begins. `turn` is 0.0 for one
// that hangs straight down.
pub data Tag { pin: Vec2, eye: Vec2, turn: F32 }

// It's pinned near the left edge, which is the part that shows in a basket. It hangs down on a
// line, and elsewhere stands up, where it hides no other garment.
pub fn Tag.on(kind: Kind, pose: Pose, time: F32) -> Tag {
  on_cloth = vec2(staging.margin(kind, pose.creases.x) + 1.2 - pose.span() / 2, 3.5)
  level = pose.at + (on_cloth * pose.scale).rotate(direction(pose.tilt))
  pin = level + vec2(0, lines.sag(level.x) * pose.hanging)
  standing = vec2(pin.x, min(pin.y - 1.2, above_baskets))
  Tag {
    pin,
    eye: standing.mix(pin + vec2(0, 1), pose.hanging),
    turn: (1 - pose.hanging) * pi + sin(time * 2.2 + pin.x) * 0.12,
  }
}

// Measures a point of the garden from the middle of the tag, whose pointed end is then at the top.
fn Tag.locate(self, point: Vec2) -> Vec2 {
  (point - @eye).rotate(direction(-@turn)) - vec2(0, half_size.y)
}

// How far a point of the garden is beyond the tag's edge.
pub fn Tag.distance_to(self, point: Vec2) -> F32 {
  at = @locate(point)
  max(to_box(at, half_size, 0.3), (abs(at.x) - at.y - half_size.y - 0.4) * 0.7)
}

pub fn draw(edit pass: RenderPass, scene: Scene, tags: [Tag]) {
  pass.draw_quads(
    Buffer.of(tags),
    :alpha,
    tag => Quad.square(tag.eye, max((tag.pin - tag.eye).length() + 1, 6)),
    (pixel, tag) => tag.color_at(scene, pixel.position_2d()),
  )
}

// It has a dark edge and lines of writing, so that it isn't taken for a flower. No cloud dims it.
fn Tag.color_at(self, scene: Scene, point: Vec2) -> Rgba {
  (at, outside) = (@locate(point), @distance_to(point))
  ink = rgb(0.06, 0.02, 0.01)
  writing = to_box(vec2(at.x, abs(at.y - 0.8) - 0.45), vec2(0.8, 0.14), 0.1)
  card = ink.mix(rgb(1, 0.8, 0.03), scene.inside(max(outside + 0.3, -writing)))
  string = min(to_line(point, @pin, @eye) - 0.12, (point - @pin).length() - 0.35)
  over(card.with_alpha(scene.inside(outside)), ink.with_alpha(scene.inside(string)))
}
