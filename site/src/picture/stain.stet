// How water changes the color of cloth. Wetness runs from 0.0 to 1.0, and the rules call cloth dry
// at 0.05, so that's where the last stain goes.
import shading { Rgb, Vec2, abs, fract, rgb, smoothstep }

// Damp darkens the cloth in four washes, so that tide lines can be seen to move down it. Water in
// a hidden layer shows through faintly.
pub fn darkened(color: Rgb, surface: F32, hidden: F32) -> Rgb {
  washes = smoothstep(0.04, 0.06, surface) * 0.44
    + smoothstep(0.28, 0.32, surface) * 0.14
    + smoothstep(0.53, 0.58, surface) * 0.2
    + smoothstep(0.72, 0.79, surface) * 0.2
  wet = max(washes, smoothstep(0.04, 0.07, hidden) * 0.16)

  // Wet colors get deeper. Wet white would only look dirty, so it leans toward the blue of the sky.
  whiteness = smoothstep(0.15, 0.8, min(min(color.r, color.g), color.b))
  tint = rgb(0.42, 0.42, 0.48).mix(rgb(0.15, 0.28, 0.6), whiteness)
  color.map(channel => channel.pow(1 + wet * 0.55)) * tint.map(channel => channel.pow(wet))
}

// A chart of the water, in blue on a faded print.
pub fn painted(color: Rgb, wetness: F32) -> Rgb {
  faded = color.mix(rgb(1, 0.93, 0.76), 0.6)
  water = rgb(0.06, 0.55, 0.95).mix(rgb(0, 0.06, 0.6), wetness.sqrt() * 1.25 - 0.25)
  faded.mix(water, smoothstep(0.04, 0.052, wetness) * 0.95)
}

// Slanting blue lines, with the cloth's own colors between them. They're thicker where it's
// wetter. `at` is a point of the garment, in cells.
pub fn hatched(color: Rgb, wetness: F32, at: Vec2) -> Rgb {
  from_line = abs(fract((at.x + at.y) / 2.6) - 0.5)
  line = smoothstep(0.07, -0.07, from_line - 0.1 - wetness * 0.06)
  color.mix(rgb(0, 0.04, 0.6), line * smoothstep(0.04, 0.052, wetness))
}
