// The sun, wind, cloud and rain at any time of a wash day. Times are in minutes after midnight.
import math { pi }
import shading { Vec2, mix, noise, saturate, sin, smoothstep, vec2 }
import ./week { Weekday }

pub const day_starts = 9 * 60
pub const rain_starts = 16 * 60
pub const day_ends = rain_starts + 20

// The morning's wind gives way to the afternoon's in the hour after noon.
const turn_starts = 12 * 60
const turn_takes = 60

// `wind` runs from -1.0 to 1.0, and is positive toward the right. `sun`, `cover`, `storm` and
// `rain` run from 0.0 to 1.0. `cloud_drift` is how far the clouds have moved across the sky.
pub data Weather {
  minute: F32,
  wind: F32,
  sun: F32,
  sun_at: Vec2,
  cover: F32,
  cloud_drift: F32,
  storm: F32,
  rain: F32,
}

pub fn Weather.new(weekday: Weekday, minute: F32) -> Weather {
  claim if minute <= rain_starts { result.rain == 0 }

  progress = (minute - day_starts) / (day_ends - day_starts)
  elevation = sin(mix(0.2, 0.86, progress) * pi)
  storm = smoothstep(rain_starts - 55, rain_starts, minute)
  gust = 0.7 + 0.4 * noise(vec2(minute * 0.11, F32(Int(weekday)) * 9))
  turned = smoothstep(turn_starts, turn_starts + turn_takes, minute)
  var weather = Weather {
    minute,
    wind: mix(weekday.morning_wind, weekday.afternoon_wind, turned) * gust,
    sun: 0,
    sun_at: vec2(mix(22, 118, progress), 17 - elevation * 11),
    cover: mix(weekday.cloud, 1.3, storm),
    cloud_drift: wind_run(weekday, minute) * 0.9 + F32(Int(weekday)) * 300,
    storm,
    rain: smoothstep(rain_starts, rain_starts + 4, minute),
  }

  // The same clouds that are drawn are the ones that hide the sun.
  weather.sun = elevation * (1 - storm) * smoothstep(0.2, -0.05, weather.cloud_at(weather.sun_at))
  weather
}

// The wind so far, added up over the minutes and without its gusts. The powers are the area under
// the smoothstep that turns it.
fn wind_run(weekday: Weekday, minute: F32) -> F32 {
  part = saturate((minute - turn_starts) / turn_takes)
  turned =
    (part.powi(3) - part.powi(4) / 2) * turn_takes + max(minute - turn_starts - turn_takes, 0)
  (minute - day_starts - turned) * weekday.morning_wind + turned * weekday.afternoon_wind
}

// This is positive inside a cloud, and greater where the cloud is thicker.
pub fn Weather.cloud_at(self, at: Vec2) -> F32 {
  place = vec2((at.x - @cloud_drift) * 0.036, at.y * 0.085)
  billows = noise(place) * 0.58
    + noise(place.rotate(vec2(2.2, 0.7)) + 5) * 0.26
    + noise(place.rotate(vec2(5.1, -1.6)) + 9) * 0.11
    + noise(place.rotate(vec2(11, 4))) * 0.05
  billows - 0.72 + @cover * 0.4
}
