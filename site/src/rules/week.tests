import ./garden

test "there's always too much washing for the lines" (weekday: Weekday) {
  room = 2 * (garden.line_end - garden.line_start)
  expect weekday.washing().sum(item => item.kind.width) > room
}

expect Weekday.monday.next() == :tuesday and Weekday.friday.next() == :monday
