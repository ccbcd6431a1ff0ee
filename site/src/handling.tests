import ./views/help

fn handlings_with_keys() -> List<Handling> {
  help.keys.filter_map(key => if key.id is :handle(handling) { handling } else { none })
}

fn after(handlings: List<Handling>) -> Place {
  var day = Day.new(:monday, [:white_sheet, :red_shirt])
  day.move(0, :hung(:high, 16))
  for handling in handlings { handle(edit day, 1, handling) }
  day.garments[1].place
}

expect after([:peg_out]) == :hung(:high, 46)
expect after([:peg_out, :slide(-3), :hang_on(:low)]) == :hung(:low, 43)
expect after([:slide(3)]) == :basket
expect after([:hang_on(:low), :slide(-3)]) == :hung(:low, 16)
expect after([:bring_in, :fold, :hang_on(:high)]) == :hung(:high, 103)

test "the keys can put a garment back in the left-hand basket" {
  expect handlings_with_keys().any(handling => after([:peg_out, handling]) == :basket)
}
