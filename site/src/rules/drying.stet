// What happens to the hanging cloth in one step: water spreads, sinks, drips and evaporates.
import shading { abs, random }
import ./breeze
import ./cut { Part }
import ./garden
import ./garment { Garment }
import ./layout { Edge, Layout }
import ./water { Amount, Patch, Share, Water, is_later, saturation }
import ./weather { Weather }

// How quickly wetness evens out along the threads, and between layers that touch.
const thread_wicking: Share = 7
const contact_wicking: Share = 7

// Water sinks until each row is this much wetter than the one above, in thousandths.
const gravity = 42

// The units that dry air lifts from one bare side of a patch in a step.
const still_pull: F32 = 44
const wind_pull: F32 = 120
const sun_pull: F32 = 88

// The same cloth as before, with any patch that the layout doesn't name just as it was.
spec fn keeps_to(layout: Layout, now: Water, was: Water) -> Bool {
  is_later(now, was) and every patch in 0..was.cloth.size {
    layout.names(patch) or now.cloth[patch] == was.cloth[patch]
  }
}

spec fn keeps_within(garment: Garment, now: Water, was: Water) -> Bool {
  is_later(now, was) and every patch in 0..was.cloth.size {
    garment.owns(patch) or now.cloth[patch] == was.cloth[patch]
  }
}

pub fn spread(edit water: Water, garment: Garment) {
  claim keeps_within(garment, water, old water) and water.rained == old water.rained

  first = garment.first_patch
  for k, cell in garment.cells {
    if cell.right is some(right) { water.wick(first + k, first + right, thread_wicking) }
    if cell.below is some(below) {
      water.wick(first + k, first + below, thread_wicking)
      amount = sinking(cell.part, water.cloth[first + k], water.cloth[first + below])
      water.trickle(first + k, first + below, amount)
    }
  }
}

fn sinking(part: Part, upper: Patch, lower: Patch) -> Amount {
  loose = upper.water - upper.capacity * part.clinging / 1000
  slope = min(upper.wetness() + gravity - lower.wetness(), gravity)
  if loose <= 0 or slope <= 0 { 0 } else { loose * slope / 1400 }
}

pub fn seep(edit water: Water, layout: Layout) {
  claim keeps_to(layout, water, old water) and water.rained == old water.rained

  for contact in layout.contacts { water.wick(contact.front, contact.back, contact_wicking) }
}

// What a bottom edge lets go of in a step, which is nothing until it's nearly full.
pub fn dripping(patch: Patch) -> Amount { max(patch.water - patch.capacity * 88 / 100, 0) / 12 }

pub fn drip(edit water: Water, layout: Layout) {
  claim keeps_to(layout, water, old water) and water.rained == old water.rained

  for edge in layout.edges {
    invariant keeps_to(layout, water, old water)

    drip_from(edit water, edge)
  }
}

// A drip runs on down past soaked cloth, until it's taken up or reaches the ground.
fn drip_from(edit water: Water, edge: Edge) {
  claim is_later(water, old water) and every patch in 0..water.cloth.size {
    patch == edge.patch
      or edge.runs_down.has(patch)
      or water.cloth[patch] == (old water).cloth[patch]
  }

  // An edge lets go of just as much whatever hangs below it, and however wet that is.
  claim water.cloth[edge.patch].water
    == old (water.cloth[edge.patch].water - dripping(water.cloth[edge.patch]))

  // None of it gets to the ground past cloth that has room for it.
  claim if water.ground != old water.ground {
    every below in edge.runs_down { water.cloth[below].water == water.cloth[below].capacity }
  }

  var falling = dripping(water.cloth[edge.patch])
  for below in edge.runs_down {
    if falling == 0 { return }
    soaked_up = min(falling, water.cloth[below].capacity - water.cloth[below].water)
    water.trickle(edge.patch, below, soaked_up)
    falling -= soaked_up
  }

  water.drip(edge.patch, edge.x, falling)
}

pub fn evaporate(edit water: Water, layout: Layout, weather: Weather) {
  claim keeps_to(layout, water, old water) and water.rained == old water.rained

  for exposure in layout.exposures {
    airing = still_pull + wind_pull * abs(weather.wind) * breeze.strength_at(F32(exposure.y))
    pull = airing * exposure.breeze + sun_pull * weather.sun * exposure.sun
    water.evaporate(
      exposure.patch,
      garden.air_cell_at(exposure.x, exposure.y),
      pull.to_int_clamped(0, saturation),
    )
  }

  puddle_pull = (still_pull + sun_pull * weather.sun * 3).to_int_clamped(0, saturation)
  for x in 0..garden.width {
    water.evaporate_puddle(x, garden.air_cell_at(x, garden.lawn - 1), puddle_pull)
  }
}

const raindrop: Amount = 45_000

// The rain slants in, so it spots the whole front of the washing.
pub fn rain(edit water: Water, layout: Layout, weather: Weather, step: Size) {
  claim keeps_to(layout, water, old water)
  claim if weather.rain == 0 { identical(water, old water) }

  // It never falls straight on cloth that's covered, though it may seep through later.
  claim every patch in 0..water.cloth.size {
    layout.has_in_front(patch) or water.cloth[patch] == (old water).cloth[patch]
  }

  if weather.rain == 0 { return }
  for exposure in layout.exposures {
    if exposure.is_in_front and random(step * 20_000 + exposure.patch) < weather.rain * 0.012 {
      water.rain_on_cloth(exposure.patch, exposure.x, raindrop)
    }
  }

  for x in 0..garden.width {
    if random(-(step * garden.width + x)) < weather.rain * 0.3 { water.rain_on_ground(x, raindrop) }
  }
}
