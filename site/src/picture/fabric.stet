// What each garment looks like when it's dry and flat: its colors, its print and its stitching.
import shading { Rgb, Vec2, abs, floor, fract, modulo, noise, rgb, sin, smoothstep, srgb, vec2 }
import ../rules/shapes { Kind }
import ../rules/wardrobe { Item }

pub type Print = plain | stripes | bands | checks | spots | flowers | denim

pub data Fabric { kind: Kind, print: Print, ground: Rgb, accent: Rgb }

table dye(item: Item) -> (Print, u32, u32) {
  :sailor_shirt             => (:stripes, 0xfbf7ee, 0x4a72b8)
  :red_shirt                => (:plain, 0xf5604f, 0xffe9d6)
  :yellow_shirt             => (:plain, 0xffd653, 0xf08a3c)
  :green_shirt              => (:stripes, 0x8fdcae, 0xf4fbea)
  :checked_shirt            => (:checks, 0xfff0dc, 0xf08250)
  :spotted_dress            => (:spots, 0xff8f8a, 0xfffaf0)
  :lilac_dress              => (:flowers, 0xc9aef2, 0xfffaf0)
  :beach_towel              => (:stripes, 0xfff6e0, 0xffa63d)
  :pink_towel               => (:bands, 0xffaec6, 0xfff5f5)
  :teal_towel               => (:bands, 0x5fd3cf, 0xf2fffb)
  :blue_jeans               => (:denim, 0x5b86c9, 0xf0b860)
  :faded_jeans              => (:denim, 0x9dbde6, 0xf0b860)
  :work_jeans               => (:denim, 0x8490ad, 0xf5d9a0)
  :left_sock or :right_sock => (:stripes, 0xfff3e0, 0xee5a5a)
  :odd_sock                 => (:spots, 0xb8e05a, 0x9160d0)
  :white_sheet              => (:bands, 0xfffcf4, 0x9cc3ee)
  :flowered_sheet           => (:flowers, 0xfff3d8, 0xf58aa0)
}

pub fn Fabric.of(item: Item) -> Fabric {
  (print, ground, accent) = dye(item)
  Fabric { kind: item.kind, print, ground: srgb(ground), accent: srgb(accent) }
}

// `blur` is the size of a pixel in cells. Pockets only show on the front.
pub fn Fabric.color_at(self, at: Vec2, blur: F32, is_front: Bool) -> Rgb {
  weave = noise(at * (if @kind == :towel { vec2(4, 4) } else { vec2(5, 1.5) }))
  printed = @ground.mix(@accent, smoothstep(blur, -blur, @to_print(at)) * @print_strength(at))
  to_pocket = if is_front { @kind.to_pocket(at) } else { 9 }
  to_stitching = min(min(@kind.to_seam(at), abs(@kind.above_hem(at) - 0.9)), abs(to_pocket + 0.25))
  stitch = smoothstep(0.07 + blur, 0.02, to_stitching) * (0.7 + 0.3 * sin((at.x + at.y) * 9))
  thread = if @print == :denim { @accent } else { printed * 0.55 }
  pocket_shadow = smoothstep(0.12 + blur, 0, abs(to_pocket - 0.05)) * 0.35
  (printed * @fading(at)).mix(thread, stitch * 0.8) * (0.95 + weave * 0.1 - pocket_shadow)
}

// The distance to the nearest part of the print.
fn Fabric.to_print(self, at: Vec2) -> F32 {
  match @print {
    :stripes => abs(fract(at.y / 2.4) - 0.5) * 2.4 - 0.5
    :bands => abs(abs(abs(at.y - F32(@kind.height) / 2) - 6.2) - 0.7) - 0.35
    :checks => min(abs(fract(at.x / 3) - 0.5), abs(fract(at.y / 3) - 0.5)) * 3 - 0.75
    :spots => in_lattice(at, 2.3).length() - 0.48
    :flowers => to_flower(in_lattice(at, 4.2))
    :plain => @kind.to_seam(at) - 0.5
    :denim => 9
  }
}

// Gingham is darkest where two of its stripes cross.
fn Fabric.print_strength(self, at: Vec2) -> F32 {
  is_crossing = abs(fract(at.x / 3) - 0.5) < 0.25 and abs(fract(at.y / 3) - 0.5) < 0.25
  if @print == :checks and not is_crossing { 0.6 } else { 1 }
}

// Denim has a diagonal twill, and is worn paler down the thighs.
fn Fabric.fading(self, at: Vec2) -> Rgb {
  if @print != :denim { return rgb(1, 1, 1) }
  worn = smoothstep(1, 0, (vec2(abs(at.x - 6) - 3.3, at.y - 12.5) / vec2(2.4, 8)).length())
  rgb(1, 1, 1) * (1 + sin((at.x + at.y) * 11) * 0.06) + rgb(0.7, 0.45, 0.2) * worn
}

// Where a point is from the nearest point of a lattice whose rows are staggered.
fn in_lattice(at: Vec2, spacing: F32) -> Vec2 {
  stagger = modulo(floor(at.y / spacing), 2) * 0.5
  vec2(fract(at.x / spacing + stagger) - 0.5, fract(at.y / spacing) - 0.5) * spacing
}

fn to_flower(at: Vec2) -> F32 {
  petals = at.length() - 0.85 - sin(at.y.atan2(at.x + 0.0001) * 5) * 0.25
  max(petals, 0.28 - at.length())
}
