const nowhere = vec2(0, 0)

fn Robin.fly_about(edit self, day: Day, hand: Vec2, seconds: Int) {
  for _ in 0..seconds * 10 { @advance(day, hand, 0.1) }
}

test "the robin leaves its post when the hand comes near" {
  day = Day.new(:monday, [:red_shirt])
  var robin = Robin {}
  robin.fly_about(day, nowhere, 2)
  expect robin.at == post_top
  robin.fly_about(day, post_top, 2)
  expect (robin.at - post_top).length() > 7
}

test "it never settles on the washing" {
  var day = Day.new(:monday, [:white_sheet, :white_sheet, :white_sheet]), robin = Robin {}
  for number in 0..3 { day.move(number, :hung(:high, 16 + number * 31)) }
  for _ in 0..20 {
    robin.fly_about(day, nowhere, 15)
    expect robin.perch.y > 38
  }
}

pub fn is_robin_at(robin: Robin, scene: Scene, point: Vec2) -> Bool {
  robin.color_at(scene, (point - robin.body(scene)) * vec2(robin.facing, 1)).a > 0
}
