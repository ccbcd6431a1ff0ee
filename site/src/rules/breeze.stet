// Carries the damp air across the garden, and out of it.
import shading { abs, mix, sin }
import ./garden { air_columns, air_rows }
import ./water { Share, Water }
import ./weather { Weather }

// The share of a cell's vapor that spreads to a neighbor at each step, even in still air.
const mixing: F32 = 0.035

// The hedge shelters the bottom of the garden.
pub fn strength_at(y: F32) -> F32 { mix(1, 0.55, y / garden.lawn) }

// The wind brings no water in, and takes none straight from the cloth or the ground.
spec fn moves_only_air(now: Water, was: Water) -> Bool {
  identical(now.cloth, was.cloth)
    and identical(now.ground, was.ground)
    and now.washed == was.washed
    and now.rained == was.rained
    and now.blown_away >= was.blown_away
}

pub fn blow(edit water: Water, weather: Weather) {
  claim moves_only_air(water, old water)

  blow_across(edit water, weather.wind)
  stir(edit water, weather)
}

// This starts at the downwind edge, so that no vapor moves twice and each cell makes room for the
// one behind it.
fn blow_across(edit water: Water, wind: F32) {
  (edge, upwind) = if wind >= 0 { (air_columns - 1, -1) } else { (0, 1) }
  for row in 0..air_rows {
    share = to_share(abs(wind) * strength_at(F32(row * garden.air_scale)) * 0.9 + mixing)
    var cell = row * air_columns + edge
    water.blow_away(cell, share)
    for _ in 1..air_columns {
      water.drift(cell + upwind, cell, share)
      cell += upwind
    }
  }
}

// Waves travel down the wind, lifting the air and dropping it again.
fn stir(edit water: Water, weather: Weather) {
  for column in 0..air_columns {
    phase = F32(column) * 0.3 - weather.cloud_drift * 0.7
    lift = (sin(phase) + sin(phase * 0.43 + 1)) * 0.05 * abs(weather.wind) + 0.015
    (up, down) = (to_share(mixing + max(lift, 0)), to_share(mixing + max(-lift, 0)))
    water.blow_away(column, up)
    for row in 1..air_rows {
      cell = row * air_columns + column
      water.drift(cell, cell - air_columns, up)
      water.drift(cell - air_columns, cell, down)
    }
  }
}

fn to_share(fraction: F32) -> Share { (fraction * 1000).to_int_clamped(0, 1000) }
