import ./rules/garment { Fold }
import ./views/help

fn handlings_with_keys() -> List<Handling> {
  help.keys.filter_map(key => if key.id is :send(:act(:handle(handling))) {
    handling
  } else {
    none
  })
}

fn after(handlings: List<Handling>) -> Place {
  var day = Day.new(:monday, [:white_sheet, :red_shirt])
  day.move(0, :hung(:high, 16))
  for handling in handlings { handle(edit day, 1, handling) }
  day.garments[1].place
}

expect after([:peg_out]) == :hung(:high, 46)
expect after([:peg_out, :slide(-3), :hang_on(:low)]) == :hung(:low, 43)
expect after([:slide(3)]) == :basket
expect after([:hang_on(:low), :slide(-3)]) == :hung(:low, 16)
expect after([:bring_in, :fold, :hang_on(:high)]) == :hung(:high, 103)

test "the keys can put a garment back in the left-hand basket" {
  expect handlings_with_keys().any(handling => after([:peg_out, handling]) == :basket)
}

test "the keys can take a garment to every place that a hand can" (fold: Fold) {
  var day = Day.new(:monday, [:red_shirt])
  day.fold(0, fold)
  var reached: List<Place> = [:hung(:high, 40)], next = 0
  while next < reached.size {
    for handling in handlings_with_keys().filter(handling => handling != :fold) {
      day.move(0, reached[next])
      handle(edit day, 0, handling)
      if not reached.has(day.garments[0].place) { reached.push(day.garments[0].place) }
    }

    next += 1
  }

  for line in Line.all {
    for left in garden.line_start..=garden.line_end - day.garments[0].span() {
      expect reached.has(:hung(line, left))
    }
  }

  expect reached.has(:basket) and reached.has(:brought_in)
}
