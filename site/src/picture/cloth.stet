// Draws a garment: blown by the wind, folded at its creases, and dark where it's damp.
import graphics { Texture }
import shading {
  Quad, Rgb, Rgba, Vec2, abs, black, cos, direction, exp, noise, rgb, saturate, sin, smoothstep,
  vec2,
}
import ./damp_map
import ./fabric { Fabric }
import ./lines
import ./pose { Pose }
import ./scene { Scene, Wind, mottle, over }
import ./stain

// The chosen garment's golden edge has faded out this far from its cloth.
const halo_reach: F32 = 0.6

// A stain is what the eye would see. The other two show the water in all the layers, in blue.
pub type WaterLook = stain | paint | hatching

// `number` says which tile of the damp map is this garment's.
pub data Cloth {
  number: F32,
  fabric: Fabric,
  pose: Pose,
  is_chosen: Bool,
  is_dry: Bool,
  water: WaterLook,
}

// The quad leaves room for the hem to swing.
pub fn Cloth.quad(self) -> Quad {
  size = vec2(@pose.span(), F32(@fabric.kind.height))
  center = @pose.at + vec2(0, size.y / 2 * @pose.scale).rotate(direction(@pose.tilt))
  Quad.rectangle(center, (size + vec2(13, 6)) * @pose.scale, @pose.tilt)
}

// How far a point of the garden is from the garment as it's drawn, wherever the wind has blown it.
pub fn Cloth.distance_to(self, wind: Wind, point: Vec2) -> F32 {
  @outside(@unblown(wind, @locate(point)).0) * @pose.scale
}

// Whether it's in front of what's behind it at this point, counting the golden edge that it may
// have.
pub fn Cloth.hides(self, wind: Wind, point: Vec2) -> Bool { @distance_to(wind, point) < halo_reach }

fn Cloth.locate(self, point: Vec2) -> Vec2 {
  @pose.to_cloth(point - vec2(0, lines.sag(point.x) * @pose.hanging))
}

pub fn Cloth.color_at(self, scene: Scene, damp: Texture, point: Vec2) -> Rgba? {
  (at, slope) = @unblown(scene.wind, @locate(point))
  panel = @panel_at(at)
  if panel.outside > 1.2 { return none }

  blur = scene.pixel / @pose.scale
  dry_color = @fabric.color_at(panel.at, blur, panel.is_front)
  rim = smoothstep(-0.22 - blur, 0, panel.outside) * 0.3
  lit = @dampened(dry_color, damp, at, panel) * scene.light() * (@shading(at, slope) - rim)
    * panel.shade
  over(lit.with_alpha(saturate(0.5 - panel.outside / blur)), @halo(panel.outside))
}

// A soft shadow sets a garment off from those behind it, and the chosen one has a golden edge.
fn Cloth.halo(self, outside: F32) -> Rgba {
  if @is_chosen {
    return rgb(1, 0.85, 0.3).with_alpha(smoothstep(0.5, 0.3, outside * @pose.scale))
  }

  black.with_alpha(smoothstep(1.2, -0.6, outside) * 0.2)
}

// Undoes the wind, to find which point of the hanging cloth has been blown to this one. The second
// result is the slope of the ripples there.
fn Cloth.unblown(self, wind: Wind, at: Vec2) -> (Vec2, F32) {
  down = max(at.y, 0) / 20
  x = @pose.at.x + at.x
  freedom = @pose.hanging * @pose.lightness
  gust = wind.gust(@pose.at.x + at.x * 0.3 - @pose.span() * 0.15) * freedom
  wave =
    (x - wind.travel * 1.1) * 0.5 - at.y * 0.16 * gust + @number * 2.4 + sin(x * 0.21 + wind.time)
  sway = gust * (down * 1.6 + down * down * 1.9 + sin(wave) * down * 0.5)
  lift = gust * gust * down * 0.9 + (cos(wave) * 0.55 + 0.3) * abs(gust) * down * 1.4
  (vec2(at.x - sway, at.y + lift), sin(wave) * (0.25 + abs(gust)) * saturate(down * 1.4 + 0.1))
}

// Besides the ripples, creases fan out downward from the pegs.
fn Cloth.shading(self, at: Vec2, slope: F32) -> F32 {
  from_peg = min(abs(at.x - @pose.pegs.x), abs(at.x - @pose.pegs.y))
  fan = noise(vec2(from_peg / (max(at.y, 0) + 2.5) * 7, @number * 5 + at.x * 0.1)) - 0.5
  0.88 + slope * 0.17 + fan * 0.3 * exp(-max(at.y, 0) * 0.13) * @pose.hanging
}

// How far a point of the hanging cloth is beyond its edge.
pub fn Cloth.outside(self, at: Vec2) -> F32 { @panel_at(at).outside }

// The topmost cloth at a point. `at` is where that is on the garment when it's spread out.
// `outside` is how far the point is beyond the whole garment, and `shade` has the flaps' shadows.
data Panel { at: Vec2, outside: F32, is_front: Bool = true, shade: F32 = 1 }

fn Cloth.panel_at(self, at: Vec2) -> Panel {
  (kind, left, right) = (@fabric.kind, @pose.creases.x, @pose.creases.y)
  unfolded = vec2(left + at.x, at.y)
  past_crease = max(left - unfolded.x, unfolded.x - right)
  var panel = Panel { at: unfolded, outside: kind.to_outline(unfolded) }
  for crease in [left, right] {
    if crease < 0.3 or crease > F32(kind.width) - 0.3 { continue }
    on_flap = vec2(2 * crease - unfolded.x, at.y)
    outside = kind.to_outline(on_flap)
    if outside < max(panel.outside, 0) {
      curl = exp(-abs(unfolded.x - crease) * 0.9) * 0.3
      panel = Panel {
        at: on_flap,
        outside: min(outside, panel.outside),
        is_front: false,
        shade: 1 - curl,
      }
    } else if panel.outside < -0.3 {
      panel.shade *= 1 - exp(-outside * 1.3) * 0.5
    }
  }

  Panel { ..panel, outside: max(panel.outside, past_crease) }
}

fn Cloth.dampened(self, color: Rgb, map: Texture, at: Vec2, panel: Panel) -> Rgb {
  damp = damp_map.damp_at(map, @number, panel.at)
  wettest = @wettest_through(map, at + vec2(@pose.creases.x, 0))
  if @water == :paint { return stain.painted(color, wettest) }
  if @water == :hatching { return stain.hatched(color, wettest, panel.at) }
  raggedness = 0.9 + mottle(panel.at * vec2(1.1, 0.5) + @number * 3) * 0.2
  showing = if panel.is_front { damp.front } else { damp.back }
  stain.darkened(color, showing * raggedness, wettest * raggedness)
}

// The wettest of all the layers at a point between the creases, including those of the flaps.
fn Cloth.wettest_through(self, map: Texture, at: Vec2) -> F32 {
  var wettest: F32 = 0
  for x in [at.x, 2 * @pose.creases.x - at.x, 2 * @pose.creases.y - at.x] {
    wettest = max(wettest, damp_map.damp_at(map, @number, vec2(x, at.y)).wettest)
  }

  wettest
}
