// The view, the light and the wind at one moment. Everything that's drawn is lit and blown by
// these, which is what makes the parts look like one place.
import shading { Camera2d, Rgb, Rgba, Vec2, noise, rgb, saturate, sin, smoothstep, vec2 }
import ../rules/garden
import ../rules/weather { Weather }

// `time` is in real seconds. `pixel` is the size of one of the screen's pixels, in the garden's
// units.
pub data Scene { view: Camera2d, pixel: F32, weather: Weather, time: F32, wind: Wind }

// All that decides where things have been blown to, on a canvas of any size. `strength` is the
// weather's wind, and `travel` is how far it has carried things in `time`.
pub data Wind { strength: F32, time: F32, travel: F32 }

// The smallest view of this shape that holds the whole garden. A tall window gets more sky.
pub fn view_for(aspect: F32) -> Camera2d {
  whole = vec2(garden.width, garden.height)
  size = vec2(aspect, 1) * max(whole.y, whole.x / aspect)
  Camera2d { top_left: (whole - size) * vec2(0.5, 0.58), size }
}

// How large a pixel is in the garden, on a canvas that's this many pixels across and down.
pub fn pixel_size(canvas: Vec2) -> F32 { view_for(canvas.x / canvas.y).size.y / canvas.y }

// Where one of that canvas's pixels is in the garden.
pub fn in_garden(at: Vec2, canvas: Vec2) -> Vec2 {
  view_for(canvas.x / canvas.y).top_left + at * pixel_size(canvas)
}

// How much of a pixel is inside a shape, given the distance to the shape's edge.
pub fn Scene.inside(self, distance: F32) -> F32 { saturate(0.5 - distance / @pixel) }

// The light is golden when the sun is low, cool under a cloud, and dim in the storm.
pub fn Scene.light(self) -> Rgb {
  sunny = rgb(1.1, 1.03, 0.92).mix(rgb(1.18, 0.98, 0.74), smoothstep(7, 12, @weather.sun_at.y))
  rgb(0.8, 0.85, 0.93)
    .mix(sunny, saturate(@weather.sun * 1.5))
    .mix(rgb(0.46, 0.52, 0.64), @weather.storm)
}

// The wind's push at a place. Gusts travel across the garden, so neighbors move one after another.
pub fn Wind.gust(self, x: F32) -> F32 {
  swell = noise(vec2((x - @travel * 2) * 0.035, @time * 0.35))
  @strength * (0.25 + swell * 1.2) + sin(@time * 1.3 + x * 0.11) * 0.08
}

// Noise at two scales, from 0.0 to 1.0. The second is turned, to hide the grid.
pub fn mottle(at: Vec2) -> F32 { noise(at) * 0.65 + noise(at.rotate(vec2(2.1, 1.2))) * 0.35 }

// One color laid over another, where either may be partly clear.
pub fn over(top: Rgba, under: Rgba) -> Rgba {
  showing = under.a * (1 - top.a)
  alpha = top.a + showing
  ((top.rgb() * top.a + under.rgb() * showing) / max(alpha, 0.0001)).with_alpha(alpha)
}
