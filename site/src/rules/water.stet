// All the water in the garden, in whole units. Other modules decide where it should go and how
// fast, but only these methods can move it, so the rules here hold whatever those modules ask for.
//
// The limits on cloth and air are in their types. Where a move claims that it never panics, it's
// proved to keep within them, and isn't merely stopped when it doesn't.

pub const units_per_liter = 100_000_000

// The most that one cell of air can hold.
pub const saturation = 50_000

pub type Amount = Int where 0 <= it <= 1_000_000
pub type Capacity = Int where 1 <= it <= 1_000_000
pub type Vapor = Int where 0 <= it <= saturation

// A part of something, in thousandths.
pub type Share = Int where 0 <= it <= 1000

// One cell of cloth, in one layer of one garment.
pub data Patch { water: Amount, capacity: Capacity } where water <= capacity

// Cloth feels dry once it's down to a twentieth of what it can hold.
pub fn Patch.is_dry(self) -> Bool { @water * 20 <= @capacity }

pub fn Patch.wetness(self) -> Share { @water * 1000 / @capacity }

// `washed` is what came out of the wash in the morning, and `rained` is what has fallen since.
pub type Water {
  pub readonly cloth: List<Patch>,
  pub readonly air: List<Vapor>,
  pub readonly ground: List<Size>,
  pub readonly blown_away: Size = 0,
  pub readonly washed: Size,
  pub readonly rained: Size = 0,
}
  // Every unit of water is in the cloth, in the air, on the ground or blown away.
  claim @cloth.sum(patch => patch.water) + @air.sum() + @ground.sum() + @blown_away
    == @washed + @rained
  // No move can balance the books by changing how much there was to begin with.
  claim every method { @washed == old @washed }
  claim every method except [rain_on_cloth, rain_on_ground] { @rained == old @rained }
  claim every method { is_later(self, old self) }

// The same ledger, further on. What's blown away never comes back, no rain is taken off the books,
// and no cloth is made, lost or thickened.
pub spec fn is_later(now: Water, was: Water) -> Bool {
  now.washed == was.washed
    and now.rained >= was.rained
    and now.blown_away >= was.blown_away
    and now.cloth.size == was.cloth.size
    and every k in 0..was.cloth.size { now.cloth[k].capacity == was.cloth[k].capacity }
}

// Each move claims that it changes only the cells that it's given.
spec fn differs_only_at<T>(now: [T], was: [T], first: Int, second: Int) -> Bool {
  now.size == was.size
    and every k in 0..was.size { k == first or k == second or identical(now[k], was[k]) }
}

pub fn Water.new(take cloth: List<Patch>, air_cells: Size, ground_cells: Size) -> Water {
  claim result.cloth == cloth and result.rained == 0
  claim result.washed == cloth.sum(patch => patch.water)
  claim result.air.size == air_cells and result.ground.size == ground_cells

  washed = cloth.sum(patch => patch.water)
  Water { cloth, air: List.filled(air_cells, 0), ground: List.filled(ground_cells, 0), washed }
}

// ## Through the cloth

// Moves `share` of the water that would leave two patches equally wet.
pub fn Water.wick(edit self, a: Size, b: Size, share: Share) {
  require a < @cloth.size and b < @cloth.size
  claim never panics
  claim identical(self, Water { ..old self, cloth: @cloth })
  claim differs_only_at(@cloth, old @cloth, a, b)

  // Water only goes toward the drier patch, and never so far that it becomes the wetter one.
  claim if old lead(@cloth[a], @cloth[b]) >= 0 {
    @cloth[a].water <= old @cloth[a].water and lead(@cloth[a], @cloth[b]) >= 0
  }

  claim if old lead(@cloth[b], @cloth[a]) >= 0 {
    @cloth[b].water <= old @cloth[b].water and lead(@cloth[b], @cloth[a]) >= 0
  }

  // Asked for all of it, it leaves the two as level as whole units allow.
  claim if share == 1000 {
    lead(@cloth[a], @cloth[b]).abs() < @cloth[a].capacity + @cloth[b].capacity
  }

  (from, to) = if lead(@cloth[a], @cloth[b]) >= 0 { (a, b) } else { (b, a) }
  amount = leveling(@cloth[from], @cloth[to], share)
  @cloth[from].water -= amount
  @cloth[to].water += amount
}

fn leveling(wetter: Patch, drier: Patch, share: Share) -> Amount {
  proved require lead(wetter, drier) >= 0
  claim result * (wetter.capacity + drier.capacity) <= lead(wetter, drier)
  claim if share == 1000 {
    lead(wetter, drier) < (result + 1) * (wetter.capacity + drier.capacity)
  }

  lead(wetter, drier) / (wetter.capacity + drier.capacity) * share / 1000
}

// This is positive if the first patch is the wetter, and negative if the second is.
fn lead(a: Patch, b: Patch) -> Int {
  // The claims on `wick` rest on this, so it's tied to the wetness that the player is shown.
  claim if a.wetness() > b.wetness() { result > 0 }
  claim if a.wetness() < b.wetness() { result < 0 }

  a.water * b.capacity - b.water * a.capacity
}

// Moves as much of `wanted` as the one patch has and the other has room for.
pub fn Water.trickle(edit self, from: Size, to: Size, wanted: Amount) {
  require from < @cloth.size and to < @cloth.size
  claim never panics
  claim identical(self, Water { ..old self, cloth: @cloth })
  claim differs_only_at(@cloth, old @cloth, from, to)

  claim if from != to {
    @cloth[to].water
      == old min(@cloth[to].water + min(wanted, @cloth[from].water), @cloth[to].capacity)
  }

  amount = min(min(wanted, @cloth[from].water), @cloth[to].capacity - @cloth[to].water)
  @cloth[from].water -= amount
  @cloth[to].water += amount
}

pub fn Water.drip(edit self, from: Size, puddle: Size, wanted: Amount) {
  require from < @cloth.size and puddle < @ground.size
  claim identical(self, Water { ..old self, cloth: @cloth, ground: @ground })
  claim differs_only_at(@cloth, old @cloth, from, from)
  claim differs_only_at(@ground, old @ground, puddle, puddle)

  claim @ground[puddle] == old (@ground[puddle] + min(wanted, @cloth[from].water))

  amount = min(wanted, @cloth[from].water)
  @cloth[from].water -= amount
  @ground[puddle] += amount
}

// ## Into the air

// What air that holds `vapor` will take up, where perfectly dry air would take `pull`.
pub fn uptake(pull: Vapor, vapor: Vapor) -> Vapor {
  claim result <= saturation - vapor
  claim if vapor == 0 { result == pull }

  pull * (saturation - vapor) / saturation
}

pub proof fn damper_air_never_dries_faster(pull: Vapor, drier: Vapor, damper: Vapor) {
  claim if drier <= damper { uptake(pull, damper) <= uptake(pull, drier) }
}

pub fn Water.evaporate(edit self, from: Size, into: Size, pull: Vapor) {
  require from < @cloth.size and into < @air.size
  claim never panics
  claim identical(self, Water { ..old self, cloth: @cloth, air: @air })
  claim differs_only_at(@cloth, old @cloth, from, from)
  claim differs_only_at(@air, old @air, into, into)

  // Saturated air takes no more moisture.
  claim if old @air[into] == saturation { @cloth == old @cloth and @air == old @air }
  claim @air[into] == old (@air[into] + min(uptake(pull, @air[into]), @cloth[from].water))

  amount = min(uptake(pull, @air[into]), @cloth[from].water)
  @cloth[from].water -= amount
  @air[into] += amount
}

pub fn Water.evaporate_puddle(edit self, puddle: Size, into: Size, pull: Vapor) {
  require puddle < @ground.size and into < @air.size
  claim never panics
  claim identical(self, Water { ..old self, ground: @ground, air: @air })
  claim differs_only_at(@ground, old @ground, puddle, puddle)
  claim differs_only_at(@air, old @air, into, into)

  claim if old @air[into] == saturation { @ground == old @ground and @air == old @air }
  claim @air[into] == old (@air[into] + min(uptake(pull, @air[into]), @ground[puddle]))

  amount = min(uptake(pull, @air[into]), @ground[puddle])
  @ground[puddle] -= amount
  @air[into] += amount
}

// ## On the wind

// Moves `share` of one cell's vapor to another, or as much of that as fits.
pub fn Water.drift(edit self, from: Size, to: Size, share: Share) {
  require from < @air.size and to < @air.size
  claim never panics
  claim identical(self, Water { ..old self, air: @air })
  claim differs_only_at(@air, old @air, from, to)

  claim if old @air[to] == saturation { @air == old @air }
  claim if from != to {
    @air[to] == old min(@air[to] + part_of(@air[from], share), saturation)
  }

  amount = min(part_of(@air[from], share), saturation - @air[to])
  @air[from] -= amount
  @air[to] += amount
}

pub fn Water.blow_away(edit self, from: Size, share: Share) {
  require from < @air.size
  claim identical(self, Water { ..old self, air: @air, blown_away: @blown_away })
  claim differs_only_at(@air, old @air, from, from)

  claim @blown_away == old (@blown_away + part_of(@air[from], share))

  amount = part_of(@air[from], share)
  @air[from] -= amount
  @blown_away += amount
}

// This rounds up, so that the last few units don't hang in the air for ever.
fn part_of(vapor: Vapor, share: Share) -> Vapor {
  claim (result - 1) * 1000 < vapor * share <= result * 1000

  (vapor * share + 999) / 1000
}

// ## From the sky

// What the patch has no room for runs off into the puddle.
pub fn Water.rain_on_cloth(edit self, onto: Size, puddle: Size, amount: Amount) {
  require onto < @cloth.size and puddle < @ground.size
  claim identical(self, Water { ..old self, cloth: @cloth, ground: @ground, rained: @rained })
  claim differs_only_at(@cloth, old @cloth, onto, onto)
  claim differs_only_at(@ground, old @ground, puddle, puddle)

  claim @rained == old @rained + amount
  claim @cloth[onto].water == old min(@cloth[onto].water + amount, @cloth[onto].capacity)

  soaked_up = min(amount, @cloth[onto].capacity - @cloth[onto].water)
  @cloth[onto].water += soaked_up
  @ground[puddle] += amount - soaked_up
  @rained += amount
}

pub fn Water.rain_on_ground(edit self, puddle: Size, amount: Amount) {
  require puddle < @ground.size
  claim identical(self, Water { ..old self, ground: @ground, rained: @rained })
  claim differs_only_at(@ground, old @ground, puddle, puddle)

  claim @rained == old @rained + amount

  @ground[puddle] += amount
  @rained += amount
}
