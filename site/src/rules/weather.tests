test "no rain falls before four, and then it pours" (weekday: Weekday) {
  for minute in day_starts..=rain_starts { expect Weather(weekday, F32(minute)).rain == 0 }
  expect Weather(weekday, rain_starts + 5).rain == 1 and Weather(weekday, rain_starts).sun == 0
}

test "the wind and the sun stay in their ranges" (weekday: Weekday) {
  for minute in day_starts..=day_ends {
    weather = Weather(weekday, F32(minute))
    expect weather.wind.abs() <= 1 and 0 <= weather.sun <= 1
  }
}

fn sunshine(weekday: Weekday) -> F64 {
  var total = 0.0
  for minute in day_starts..rain_starts { total += Weather(weekday, F32(minute)).sun }
  total
}

test "the forecasts come true" {
  expect Weather(:wednesday, 11 * 60).wind > 0.4 and Weather(:wednesday, 14 * 60).wind < -0.4
  expect sunshine(:thursday) < sunshine(:tuesday) * 0.7
}

test "the clouds turn around with Wednesday's wind" {
  expect Weather(:wednesday, 11 * 60).cloud_drift > Weather(:wednesday, 10 * 60).cloud_drift
  expect Weather(:wednesday, 15 * 60).cloud_drift < Weather(:wednesday, 14 * 60).cloud_drift
}

// The clouds don't feel the gusts, so their pace is only near the wind's.
test "the clouds keep pace with the wind all day, and never jump" (weekday: Weekday) {
  for minute in day_starts..day_ends {
    moved =
      Weather(weekday, F32(minute + 1)).cloud_drift - Weather(weekday, F32(minute)).cloud_drift
    expect 0.8 < moved / Weather(weekday, F32(minute) + 0.5).wind < 1.3
  }
}
