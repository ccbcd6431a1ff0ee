// One wash day, from nine o'clock until the inspection, and the moves that can be made in it.
import ./breeze
import ./drying
import ./garden
import ./garment { Fold, Garment, Place }
import ./inspection
import ./layout { Layout }
import ./wardrobe { Item }
import ./water { Patch, Water }
import ./weather { Weather }
import ./week { Weekday }

pub const ticks_per_minute = 6
const last_tick = (weather.day_ends - weather.day_starts) * ticks_per_minute

// A garment is known by its position in `garments`. `order` lists those from front to back.
pub type Day {
  pub readonly weekday: Weekday,
  pub readonly garments: List<Garment>,
  pub readonly order: List<Size>,
  pub readonly water: Water,
  pub readonly layout: Layout = Layout {},
  pub readonly tick: Size = 0,
}
  // However the day is played, the ledger is never swapped for one that began with other water.
  claim every method { @water.washed == old @water.washed }

// Everything starts in the basket.
pub fn Day.new(weekday: Weekday, washing: [Item]) -> Day {
  var garments = List<Garment>(), cloth = List<Patch>()
  for item in washing {
    garment = Garment.new(item, cloth.size)
    cloth.append(garment.washed_patches())
    garments.push(garment)
  }

  Day {
    weekday,
    garments,
    order: List.filled_by(washing.size, number => number),
    water: Water.new(cloth, garden.air_columns * garden.air_rows, garden.width),
  }
}

pub fn Day.minute(self) -> Int { weather.day_starts + @tick / ticks_per_minute }

// `part` is how far the clock has gone toward the next tick, so that clouds can move smoothly.
pub fn Day.weather(self, part: F32 = 0) -> Weather {
  Weather(@weekday, weather.day_starts + (F32(@tick) + part) / ticks_per_minute)
}

pub fn Day.is_over(self) -> Bool { @tick >= last_tick }

pub fn Day.is_dry(self, number: Size) -> Bool { inspection.is_dry(@garments[number], @water.cloth) }

// Whatever was moved last is in front.
pub fn Day.move(edit self, number: Size, place: Place) {
  @garments[number].move_to(place)
  @order.retain(other => other != number)
  @order.insert(0, number)
  @layout = Layout.of(@garments, @order)
}

pub fn Day.fold(edit self, number: Size, fold: Fold) {
  @garments[number].refold(fold)
  @layout = Layout.of(@garments, @order)
}

// Only what's on a line changes. Nothing dries in a heap, and what's brought in is under cover.
pub fn Day.step(edit self) {
  if @is_over() { return }
  now = @weather()
  for garment in @garments {
    if garment.is_hung() { drying.spread(edit @water, garment) }
  }

  drying.seep(edit @water, @layout)
  drying.drip(edit @water, @layout)
  drying.evaporate(edit @water, @layout, now)
  drying.rain(edit @water, @layout, now, @tick)
  breeze.blow(edit @water, now)
  @tick += 1
}
