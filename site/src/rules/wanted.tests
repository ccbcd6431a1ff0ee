test "each day's list has three different garments from its own wash" (weekday: Weekday) {
  items = list_for(weekday).map(wanted => wanted.item)
  expect Set.of(items).size == 3 and items.all(item => weekday.washing().has(item))
}

test is_in_time {
  :monday, :red_shirt, 12 * 60     => true
  :monday, :red_shirt, 12 * 60 + 1 => false
  :monday, :right_sock, 13 * 60    => true
  :monday, :left_sock, 9 * 60      => false
  :friday, :red_shirt, 9 * 60      => false
}
