// What the buttons and keys can do with the chosen garment, for those who'd rather not drag it.
import ./rules/day { Day }
import ./rules/garden { Line }
import ./rules/garment { Place }
import ./rules/gran

pub type Handling = fold | peg_out | bring_in | put_in_wash | slide(by: i8) | hang_on(Line)

pub fn handle(edit day: Day, number: Size, handling: Handling) {
  (place, fold) = (day.garments[number].place, day.garments[number].fold)
  match handling {
    :fold => day.fold(number, fold.next())
    :peg_out => day.move(number, gran.roomiest_spot(day, number, fold).place)
    :bring_in => day.move(number, :brought_in)
    :put_in_wash => day.move(number, :basket)
    :slide(by) => if place is :hung(line, left) { day.move(number, :hung(line, left + by)) }
    :hang_on(line) => day.move(number, :hung(line, left_edge(place)))
  }
}

// A garment from a basket goes up at the nearer end of the line.
fn left_edge(place: Place) -> Int {
  match place {
    :basket => garden.line_start
    :hung(_, left) => left
    :brought_in => garden.line_end
  }
}
