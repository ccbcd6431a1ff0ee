import ./scene

fn drips_now(day: Day) -> List<Drip> {
  drips_of(day, Scene {
    view: scene.view_for(1.6),
    pixel: 0.1,
    weather: day.weather(),
    time: 3,
    wind: scene.Wind { strength: day.weather().wind, time: 3, travel: 0 },
  })
}

test "drips fall from the hem of a wet towel to the lawn, and stop as it dries" {
  var day = Day.new(:monday, [:pink_towel])
  day.move(0, :hung(:low, 50))
  drips = drips_now(day)
  expect drips.size > 2
  expect drips.all(
    drip => 50 < drip.from.x < 62 and 60 < drip.from.y < 61 and drip.lands_at == puddle_y
  )

  for _ in 0..900 { day.step() }
  expect drips_now(day).is_empty()
}
