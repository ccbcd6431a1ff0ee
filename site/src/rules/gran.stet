// Gran, who minds the washing when the player would rather watch. She makes the same moves that a
// player can, by a few rules of thumb, and she doesn't always get everything dry.
import ./day { Day, is_only_rearranged }
import ./dryness { is_dry_through }
import ./garden { Line }
import ./garment { Fold, Garment, Place }
import ./shapes { Kind }
import ./weather

// She starts to bring everything in at this time, dry or not.
const last_call = weather.rain_starts - 4

// If she moves or folds anything from this time on, the day is hers.
const hers_from = 10 * 60

// `overlap` is how much of the garment would be over or under another.
pub data Spot { place: Place, overlap: Int }

// The best of the least crowded places: on the high line if possible, and as far upwind as it can
// be.
pub fn roomiest_spot(day: Day, number: Size, fold: Fold) -> Spot {
  claim result.place != :brought_in and (result.place != :basket or result.overlap > 0)

  span = fold.span(day.garments[number].item.kind)
  var best = Spot { place: :basket, overlap: Int.max_value() }
  for line in Line.all {
    for distance in 0..=garden.line_end - garden.line_start - span {
      left = from_upwind(day, distance, span)
      overlap = overlap_at(day, number, line, left, span)
      if overlap < best.overlap { best = Spot { place: :hung(line, left), overlap } }
    }
  }

  best
}

fn overlap_at(day: Day, number: Size, line: Line, left: Int, span: Int) -> Int {
  var overlap = 0
  for other, garment in day.garments {
    if other != number { overlap += garment.overlap_with(line, left, span) }
  }

  overlap
}

spec fn brings_in_only_dry(now: Day, was: Day) -> Bool {
  is_only_rearranged(now, was) and every number, garment in was.garments {
    if garment.place != :brought_in and now.garments[number].place == :brought_in {
      is_dry_through(garment, was.water.cloth)
    }
  }
}

// Call this after each step. She does one thing every few minutes, and hurries before the rain.
// Returns whether she moved or folded anything.
pub fn potter(edit day: Day) -> Bool {
  claim result == not is_untouched(day, old day)

  // She has no way to dry anything that a player hasn't.
  claim is_only_rearranged(day, old day)

  // Until the last four minutes before the rain, she brings nothing in that has a wet cell.
  claim if day.minute() < weather.rain_starts - 4 { brings_in_only_dry(day, old day) }

  // The day is hers just when she has moved or folded something from ten o'clock on.
  claim day.is_grans
    == (old day.is_grans or (day.minute() >= 10 * 60 and not is_untouched(day, old day)))

  has_acted = if day.minute() >= last_call {
    bring_in_any(edit day)
  } else {
    day.steps % 24 == 0 and (bring_in_dry(edit day) or peg_out(edit day) or open_out(edit day))
  }

  if has_acted and day.minute() >= hers_from { day.credit_gran() }
  has_acted
}

pub spec fn is_untouched(now: Day, was: Day) -> Bool {
  now.order == was.order and every number, garment in was.garments {
    now.garments[number].place == garment.place and now.garments[number].fold == garment.fold
  }
}

spec fn says_if_it_acted(has_acted: Bool, now: Day, was: Day) -> Bool {
  has_acted == not is_untouched(now, was) and now.is_grans == was.is_grans
}

// Each of these returns false if there was nothing for it to do.
fn bring_in_any(edit day: Day) -> Bool {
  number = day.garments.find_where(garment => garment.is_hung()) else return false
  day.move(number, :brought_in)
  true
}

fn bring_in_dry(edit day: Day) -> Bool {
  claim brings_in_only_dry(day, old day)
  claim says_if_it_acted(result, day, old day)
  claim result == any garment in old day.garments {
    garment.is_hung() and is_dry_through(garment, day.water.cloth)
  }

  for number in 0..day.garments.size {
    if day.garments[number].is_hung() and day.is_dry(number) {
      day.move(number, :brought_in)
      return true
    }
  }

  false
}

// The thickest things go out first, and only the thin ones are folded to make them fit.
fn peg_out(edit day: Day) -> Bool {
  claim brings_in_only_dry(day, old day)
  claim says_if_it_acted(result, day, old day)

  waiting = day.order.filter(number => day.garments[number].place == :basket)
  for number in waiting.sorted_by(number => (-bulk(day.garments[number]), number)) {
    folds: List<Fold> = if bulk(day.garments[number]) < 200_000 {
      [:open, :in_two]
    } else {
      [:open]
    }

    if folds.any(fold => try_to_hang(edit day, number, fold)) { return true }
  }

  false
}

fn bulk(garment: Garment) -> Int { garment.item.kind.thickness * garment.item.kind.plies }

fn open_out(edit day: Day) -> Bool {
  claim brings_in_only_dry(day, old day)
  claim says_if_it_acted(result, day, old day)

  for number in 0..day.garments.size {
    is_folded = day.garments[number].is_hung() and day.garments[number].fold != :open
    if is_folded and try_to_hang(edit day, number, :open) { return true }
  }

  false
}

fn try_to_hang(edit day: Day, number: Size, fold: Fold) -> Bool {
  claim if result { brings_in_only_dry(day, old day) } else { identical(day, old day) }
  claim if result and not old day.garments[number].is_ticked {
    day.garments[number].is_hung() and day.garments[number].fold == fold
  }

  spot = roomiest_spot(day, number, fold)
  if spot.overlap > 0 { return false }
  day.fold(number, fold)
  day.move(number, spot.place)
  true
}

// Before the day begins, she pegs out one garment of each kind, this far from the upwind post.
const openers: List<(Kind, Line, Int)> = [
  (:jeans, :high, 3),
  (:shirt, :high, 19),
  (:sheet, :high, 41),
  (:towel, :low, 8),
  (:dress, :low, 24),
  (:sock, :low, 46),
]

pub fn make_a_start(edit day: Day) {
  claim brings_in_only_dry(day, old day)

  for (kind, line, distance) in openers {
    number = day.garments.find_where(garment => garment.item.kind == kind) else continue
    day.move(number, :hung(line, from_upwind(day, distance, kind.width)))
  }
}

// Where a garment's left edge is when it hangs this far from the upwind end of a line.
fn from_upwind(day: Day, distance: Int, span: Int) -> Int {
  if day.weather().wind >= 0 {
    garden.line_start + distance
  } else {
    garden.line_end - span - distance
  }
}
