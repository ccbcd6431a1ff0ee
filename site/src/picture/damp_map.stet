// Hands the cloth's wetness to the GPU as one small texture, which has a tile for each garment and
// a pixel for each cell.
import graphics { Sampler, Texture }
import shading { Vec2, vec2 }
import ../rules/day { Day }

// A tile is larger than any garment, so that it has an empty border.
const tile_width = 32
const tile_height = 26

// Each runs from 0.0 to 1.0. `wettest` covers every layer, including those that can't be seen.
pub data Damp { front: F32, back: F32, wettest: F32 }

// Red is the front, green is the back, blue is the wettest layer, and alpha marks where the cloth
// is.
pub fn texture_of(day: Day) -> Texture {
  var pixels = List.filled(day.garments.size * tile_width * tile_height, u32(0))
  for number, garment in day.garments {
    for k, cell in garment.cells {
      level = u32(day.water.cloth[garment.first_patch + k].wetness() * 255 / 1000)
      at = (number * tile_height + cell.row + 1) * tile_width + cell.column + 1
      pixel = pixels[at]

      // The front comes first, and stands for the back too if there's only one layer.
      front = if cell.layer == :front { level } else { pixel & 0xff }
      wettest = max((pixel >> 16) & 0xff, level)
      pixels[at] = front | (level << 8) | (wettest << 16) | 0xff00_0000
    }
  }

  sampler = Sampler { repeats: false, srgb: false, mipmaps: false }
  graphics.create_texture(pixels, tile_width, sampler)
}

// Dividing by alpha keeps the empty pixels around a garment from making its edge look dry.
pub fn damp_at(map: Texture, number: F32, at: Vec2) -> Damp {
  place = at + vec2(1, 1 + number * tile_height)
  texel = map.sample(place / vec2(F32(map.width), F32(map.height)))
  levels = texel.rgb() / max(texel.a, 0.004)
  Damp { front: levels.r, back: levels.g, wettest: levels.b }
}
