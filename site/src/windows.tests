// The windows that the page tests try, and where things are in them. These tests have a font size
// of 16 px. The scripts in test/ go through all of README.md's promise, in many more windows.
import test_tabs { BoundingBox }

// README.md promises a good layout in these windows.
fn is_promised(window: (Int, Int)) -> Bool {
  (width, height) = window
  (width >= 480 and height >= 320) or (width >= 360 and height >= 380)
}

// Phones, tablets and laptops, for any test of the layout.
pub const usual_windows = [
  (360, 740), (530, 510), (568, 320), (640, 560), (667, 375), (768, 1024), (830, 600), (1024, 640),
]

// Where the list has the least room, on either side of each change in its layout.
pub const tight_windows = [(568, 355), (640, 400), (800, 500), (810, 505), (561, 501), (500, 510)]

// A few more for Undo, whose width and neighbors change with the window.
pub const undo_windows = [(400, 420), (412, 550), (480, 320), (861, 600), (1280, 800)]

// Narrower than anything that's promised. Only Undo is tried in them.
pub const unpromised_windows = [(320, 480), (320, 568)]

expect (usual_windows[..] + tight_windows + undo_windows).all(is_promised)
expect not unpromised_windows.any(is_promised)

// Which pixel of a window shows this point of the garden.
pub fn in_window(width: Int, height: Int, x: F64, y: F64) -> (F64, F64) {
  unit = min(F64(width) / 128.0, F64(height) / 80.0)
  ((F64(width) - 128.0 * unit) / 2.0 + x * unit, (F64(height) - 80.0 * unit) * 0.58 + y * unit)
}

// The part of a window between two corners in the garden.
fn box_of(width: Int, height: Int, from: (F64, F64), to: (F64, F64)) -> BoundingBox {
  (x, y) = in_window(width, height, from.0, from.1)
  (right, bottom) = in_window(width, height, to.0, to.1)
  BoundingBox { x, y, width: right - x, height: bottom - y }
}

// Washing can be anywhere on the lines, from the pegs down and as far as it's blown, or in a
// basket. The lines' box is the same as in test/parts/layout.js. That also judges the card, which
// stands between the baskets, so it has a box for each. This only judges the bar, and rules out all
// the lawn.
pub fn could_cover_washing(box: BoundingBox, width: Int, height: Int) -> Bool {
  box.overlaps(box_of(width, height, (9.5, 12.5), (118.5, 63.6)))
    or box.overlaps(box_of(width, height, (0.0, 60.0), (128.0, 80.0)))
}

pub fn is_within(inner: BoundingBox, outer: BoundingBox) -> Bool {
  outer.x - 0.5 <= inner.x
    and inner.x + inner.width <= outer.x + outer.width + 0.5
    and outer.y - 0.5 <= inner.y
    and inner.y + inner.height <= outer.y + outer.height + 0.5
}

pub fn is_on_screen(box: BoundingBox, width: Int, height: Int) -> Bool {
  is_within(box, BoundingBox { x: 0.0, y: 0.0, width: F64(width), height: F64(height) })
}
