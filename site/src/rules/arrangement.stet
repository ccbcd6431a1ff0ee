// Where all the washing is and how it's folded, which is all that a move can change. It has no
// water or time in it, so going back to one can't bring those back.
import ./day { Day, is_only_rearranged }
import ./garment { Fold, Garment, Place }

pub data Placing { place: Place, fold: Fold }

// There's a placing for each of the day's garments, and `order` lists those from front to back.
pub data Arrangement { placings: List<Placing>, order: List<Size> }

pub fn placing_of(garment: Garment) -> Placing {
  claim result.place == garment.place and result.fold == garment.fold

  Placing { place: garment.place, fold: garment.fold }
}

pub fn Arrangement.of(day: Day) -> Arrangement {
  claim result.is_that_of(day) and result.suits(day)

  Arrangement { placings: day.garments.map(placing_of), order: day.order }
}

pub spec fn Arrangement.is_that_of(self, day: Day) -> Bool {
  @order == day.order
    and @placings.size == day.garments.size
    and every number, garment in day.garments { @placings[number] == placing_of(garment) }
}

pub spec fn are_placed_alike(now: Day, was: Day) -> Bool {
  every number, garment in was.garments { placing_of(now.garments[number]) == placing_of(garment) }
}

// Whether this day's washing could be arranged so.
pub spec fn Arrangement.suits(self, day: Day) -> Bool {
  is_permutation(@order, range_list(0, day.garments.size))
    and @placings.size == day.garments.size
    and every number, placing in @placings {
      placing.place
        == garment.fitted(placing.place, placing.fold.span(day.garments[number].item.kind))
    }
}

// The garments that are now somewhere else, folded another way, or in front of one that hid them.
pub fn Arrangement.changed(self, day: Day) -> List<Size> {
  proved require @suits(day)
  claim every number, garment in day.garments {
    if placing_of(garment) != @placings[number] { result.has(number) }
  }

  claim if @is_that_of(day) { result.is_empty() }

  day.order.filter(number => {
    @placings[number] != placing_of(day.garments[number]) or day.order.any(other => {
      overlap(day.garments[number], day.garments[other])
        and is_in_front(day.order, number, other)
        and is_in_front(@order, other, number)
    })
  })
}

fn overlap(a: Garment, b: Garment) -> Bool {
  a.place is :hung(line, left) and b.overlap_with(line, left, a.span()) > 0
}

fn is_in_front(order: [Size], number: Size, other: Size) -> Bool {
  order.first_where(it => it == number or it == other) != other
}

// A ticked garment is left where it is.
pub fn Arrangement.restore(self, edit day: Day) {
  proved require @suits(day)
  claim is_only_rearranged(day, old day)
  claim @is_restored(day, old day)

  for number, placing in @placings {
    if placing != placing_of(day.garments[number]) {
      day.fold(number, placing.fold)
      day.move(number, placing.place)
    }
  }

  day.restack(@order)
}

// All but the ticked garments are arranged so, and those that already were haven't been touched.
pub spec fn Arrangement.is_restored(self, now: Day, was: Day) -> Bool {
  now.order == @order and every number, garment in was.garments {
    if garment.is_ticked or placing_of(garment) == @placings[number] {
      identical(now.garments[number], garment)
    } else {
      placing_of(now.garments[number]) == @placings[number]
    }
  }
}
