// The garden's measurements, in cells of cloth, with y running down.

pub const width = 128
pub const height = 80

// Drips land here, and the air ends here.
pub const lawn = 68

// Clothes can hang anywhere between these two points, on either line.
pub const line_start = 16
pub const line_end = 112

pub table Line | y: Size {
  high         | 15
  low          | 40
}

// A cell of air is this many cells of cloth on a side.
pub const air_scale = 2
pub const air_columns = width / air_scale
pub const air_rows = lawn / air_scale

pub fn air_cell_at(x: Size, y: Size) -> Size {
  require x < width and y < lawn

  y / air_scale * air_columns + x / air_scale
}
