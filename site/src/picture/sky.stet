// The sky, with the sun and the clouds that cross it.
import shading { Rgb, Vec2, exp, rgb, saturate, smoothstep, vec2 }
import ./scene { Scene }

pub fn horizon_color(scene: Scene) -> Rgb {
  rgb(0.36, 0.62, 0.84).mix(rgb(0.3, 0.35, 0.42), scene.weather.storm)
}

pub fn color_at(scene: Scene, at: Vec2) -> Rgb {
  weather = scene.weather
  overhead = rgb(0.04, 0.22, 0.62).mix(rgb(0.07, 0.09, 0.15), weather.storm)
  blue = overhead.mix(horizon_color(scene), smoothstep(-35, 62, at.y).powi(2))

  from_sun = (at - weather.sun_at).length()
  disc = scene.inside(from_sun - 2.7) * 1.2 + exp(-from_sun * 0.3) * 0.9
  glare = rgb(1, 0.8, 0.42) * (1 - weather.storm)
  clear = blue + glare * (disc + exp(-from_sun * 0.06) * 0.2)

  // Clouds thin out toward the hills, so that they don't compete with the washing.
  thickness = weather.cloud_at(at) - smoothstep(12, 50, at.y) * 0.16
  cloud = cloud_color(scene, at) + glare * (exp(-from_sun * 0.16) * 0.45)
  clear.mix(cloud, smoothstep(0, 0.05 + weather.storm * 0.25, thickness) * 0.94)
}

// A cloud is bright on top, where a small step upward leads out of it.
fn cloud_color(scene: Scene, at: Vec2) -> Rgb {
  weather = scene.weather
  above = weather.cloud_at(at + vec2(0.4, -2.2))
  lit = saturate(0.7 + (weather.cloud_at(at) - above) * 4 - max(above, 0) * 1.3)
  fair = rgb(0.48, 0.58, 0.76).mix(rgb(1, 0.98, 0.94), lit)
  fair.mix(rgb(0.07, 0.085, 0.13).mix(rgb(0.26, 0.29, 0.37), lit), weather.storm)
}
