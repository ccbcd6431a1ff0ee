// One wash day, from nine o'clock until the inspection, and the moves that can be made in it.
import ./breeze
import ./drying
import ./dryness { is_dry_through }
import ./garden
import ./garment { Fold, Garment, Place }
import ./layout { Layout }
import ./wanted { is_in_time }
import ./wardrobe { Item }
import ./water { Patch, Water, is_later }
import ./weather { Weather }
import ./week { Weekday }

part lemmas/day

// The clock goes in steps. A tick is only ever a mark on the day's list.
pub const steps_per_minute = 6
const last_step = (weather.day_ends - weather.day_starts) * steps_per_minute

// A garment is known by its position in `garments`. `order` lists those from front to back.
// `finished_at` is the minute since which everything has been in and dry, and `is_grans` is for a
// day that Gran has had a hand in.
pub type Day {
  pub readonly weekday: Weekday,
  pub readonly garments: List<Garment>,
  pub readonly order: List<Size>,
  pub readonly water: Water,
  pub readonly layout: Layout,
  pub readonly steps: Size = 0,
  pub readonly finished_at: Int? = none,
  pub readonly is_grans: Bool = false,
}
  // However the day is played, the ledger is never swapped for one that began with other water.
  claim every method { @water.washed == old @water.washed }
  claim every method { is_later(@water, old @water) }
  // No garment is added, lost or given another's water.
  claim every method { has_the_same_washing(self, old self) }
  // Moving and folding take no time, and shake no water out.
  claim every method except [step] { is_only_rearranged(self, old self) }
  // Every patch of cloth in the ledger belongs to one garment, and to no other.
  claim share_out(@garments, @water.cloth.size)
  // No garment is left out of the order, or is in it twice.
  claim is_permutation(@order, range_list(0, @garments.size))
  // The layout is never out of date, and has nothing in it from a basket.
  claim identical(@layout, Layout.of(@garments, @order))
  claim @layout.has_only_hanging_cloth(@garments)
  // Water stands still in a garment that isn't on a line.
  claim every method {
    every garment in old @garments {
      garment.is_hung() or holds_the_same(garment, @water, old @water)
    }
  }
  // After each move and each step of the clock, whatever has earned its tick has it.
  claim every garment in @garments {
    if @earns_a_tick(garment) { garment.is_ticked }
  }
  // Nothing gets one in any other way, and once it has, nothing moves it, folds it or takes it off.
  claim every method {
    every number, garment in old @garments {
      if garment.is_ticked {
        identical(@garments[number], garment)
      } else {
        @garments[number].is_ticked == @earns_a_tick(@garments[number])
      }
    }
  }
  // Whoever was promised a dry garment gets one.
  claim every garment in @garments {
    if garment.is_ticked { is_in_and_dry(garment, @water.cloth) }
  }
  // There's a finish time just while everything is in and dry, and it's when that last came about.
  claim (@finished_at is not none)
    == (not @garments.is_empty()
      and every garment in @garments { is_in_and_dry(garment, @water.cloth) })
  claim every method {
    if @finished_at is some(minute) { minute == (old @finished_at else @minute()) }
  }
  // Nothing the player does makes it Gran's day, or takes it back from her.
  claim every method except [credit_gran] { @is_grans == old @is_grans }

pub spec fn is_in_and_dry(garment: Garment, cloth: [Patch]) -> Bool {
  garment.place == :brought_in and is_dry_through(garment, cloth)
}

pub fn are_in_and_dry(garments: [Garment], cloth: [Patch]) -> Bool {
  claim result == every garment in garments { is_in_and_dry(garment, cloth) }

  garments.all(garment => garment.place == :brought_in)
    and garments.all(garment => dryness.is_dry(garment, cloth))
}

spec fn Day.earns_a_tick(self, garment: Garment) -> Bool {
  is_in_and_dry(garment, @water.cloth) and is_in_time(@weekday, garment.item, @minute())
}

pub spec fn has_the_same_washing(now: Day, was: Day) -> Bool {
  now.garments.size == was.garments.size and every number, garment in was.garments {
    now.garments[number].item == garment.item
      and now.garments[number].first_patch == garment.first_patch
      and identical(now.garments[number].cells, garment.cells)
  }
}

// The washing may have been moved or folded, and nothing else has happened.
pub spec fn is_only_rearranged(now: Day, was: Day) -> Bool {
  has_the_same_washing(now, was) and identical(now.water, was.water) and now.steps == was.steps
}

pub spec fn holds_the_same(garment: Garment, now: Water, was: Water) -> Bool {
  every patch in garment.first_patch..garment.end_patch() {
    now.cloth.get(patch) == was.cloth.get(patch)
  }
}

// The garments' patches follow one another from the start of the cloth to its end.
spec fn share_out(garments: [Garment], patches: Int) -> Bool {
  (every number, garment in garments {
    garment.first_patch == if number == 0 { 0 } else { garments[number - 1].end_patch() }
      and garment.end_patch() <= patches
      and every earlier in 0..number { garments[earlier].end_patch() <= garment.first_patch }
  }) and patches == if garments.is_empty() { 0 } else { garments[garments.size - 1].end_patch() }
}

// Everything starts in the basket.
pub fn Day.new(weekday: Weekday, washing: [Item]) -> Day {
  claim result.garments.map(garment => garment.item) == washing
  claim every garment in result.garments { garment.place == :basket and not garment.is_ticked }

  var garments = List<Garment>(), cloth = List<Patch>()
  for item in washing {
    invariant share_out(garments, cloth.size)

    garment = Garment.new(item, cloth.size)
    cloth.append(garment.washed_patches())
    garments.push(garment)
  }

  order: List<Size> = List.filled_by(washing.size, number => number)
  Day {
    weekday,
    layout: Layout.of(garments, order),
    garments,
    order,
    water: Water.new(cloth, garden.air_columns * garden.air_rows, garden.width),
  }
}

pub fn Day.minute(self) -> Int { weather.day_starts + @steps / steps_per_minute }

// `part` is how far the clock has gone toward the next step, so that clouds can move smoothly.
pub fn Day.weather(self, part: F32 = 0) -> Weather {
  Weather(@weekday, weather.day_starts + (F32(@steps) + part) / steps_per_minute)
}

pub fn Day.is_over(self) -> Bool { @steps >= last_step }

pub fn Day.is_dry(self, number: Size) -> Bool {
  claim result == is_dry_through(@garments[number], @water.cloth)

  dryness.is_dry(@garments[number], @water.cloth)
}

pub fn Day.is_ticked(self, item: Item) -> Bool {
  claim result == any garment in @garments { garment.item == item and garment.is_ticked }

  @garments.any(garment => garment.item == item and garment.is_ticked)
}

pub spec fn changes_only(number: Size, now: [Garment], was: [Garment]) -> Bool {
  every other, garment in was { other == number or identical(now[other], garment) }
}

pub fn Day.move(edit self, number: Size, place: Place) {
  require number < @garments.size

  // Whatever was moved last is in front, and the rest keep their order.
  claim if old @garments[number].is_ticked {
    identical(self, old self)
  } else {
    @order == [number] + (old @order).filter(other => other != number)
      and @garments[number].place == garment.fitted(place, @garments[number].span())
  }

  claim changes_only(number, @garments, old @garments)

  if @garments[number].is_ticked { return }

  // Nothing dries in a basket, so a garment can only earn its tick as it arrives.
  minute = @minute()
  earns_a_tick = place == :brought_in
    and @is_dry(number)
    and is_in_time(@weekday, @garments[number].item, minute)
  proof keeps_everyone(@order, @garments.size, number)
  @garments[number].move_to(place)
  if earns_a_tick { @garments[number].tick_off() }
  @order.retain(other => other != number)
  @order.insert(0, number)
  @layout = Layout.of(@garments, @order)
  @finished_at = if are_in_and_dry(@garments, @water.cloth) {
    @finished_at else minute
  } else {
    none
  }
}

// Changes what's in front of what, and moves nothing.
pub fn Day.restack(edit self, order: [Size]) {
  proved require is_permutation(order, range_list(0, @garments.size))
  claim @order == order and identical(@garments, old @garments)

  @order = order
  @layout = Layout.of(@garments, @order)
}

pub fn Day.credit_gran(edit self) {
  claim identical(self, Day { ..old self, is_grans: true })

  @is_grans = true
}

pub fn Day.fold(edit self, number: Size, fold: Fold) {
  require number < @garments.size
  claim @order == old @order and (old @garments[number].is_ticked or @garments[number].fold == fold)
  claim @garments[number].place
    == garment.fitted(old @garments[number].place, @garments[number].span())
  claim changes_only(number, @garments, old @garments)

  if @garments[number].is_ticked { return }
  @garments[number].refold(fold)
  @layout = Layout.of(@garments, @order)
}

// Only what's on a line changes. Nothing dries in a heap, and what's brought in is under cover.
pub fn Day.step(edit self) {
  claim identical(@garments, old @garments) and @order == old @order
  claim if old @is_over() { identical(self, old self) } else { @steps == old @steps + 1 }

  // No rain falls before four.
  claim if old @minute() < 16 * 60 { @water.rained == old @water.rained }

  if @is_over() { return }
  now = @weather()
  for garment in @garments {
    invariant is_later(@water, old @water)
    invariant every patch in 0..@water.cloth.size {
      layout.is_on_a_line(@garments, patch) or @water.cloth[patch] == (old @water).cloth[patch]
    }

    if garment.is_hung() { drying.spread(edit @water, garment) }
  }

  drying.seep(edit @water, @layout)
  drying.drip(edit @water, @layout)
  drying.evaporate(edit @water, @layout, now)
  drying.rain(edit @water, @layout, now, @steps)
  breeze.blow(edit @water, now)
  @steps += 1

  prove every patch in 0..@water.cloth.size {
    layout.is_on_a_line(@garments, patch) or @water.cloth[patch] == (old @water).cloth[patch]
  }

  proof has_one_owner(@garments, @water.cloth.size)
}
