import shading { vec2 }

test "the garment that was moved last is drawn last, and is the one that's picked up" {
  var world = World.new(:monday)
  (first, second) = each((0, 1), (1, 0))
  world.hear(:command(:pause))
  for number in [first, second] {
    while world.chosen != number { world.hear(:command(:choose_next)) }
    world.hear(:command(:handle(:hang_on(:low))))
    for _ in 0..30 { world.hear(:command(:handle(:slide(3)))) }
  }

  for _ in 0..8 { world.step(0.25) }
  hung = back_to_front(world).filter(number => world.day.garments[number].is_hung())
  expect hung[hung.size - 2..] == [first, second]
  expect garment_at(world, vec2(103, 48)) == second
}
