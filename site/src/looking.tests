// Helpers for the tests that look at the picture. Points are in the garden's own units.
import test_tabs { BoundingBox, BrowserTab, TestColor, css, open_blank_tab, role, wait }
import ./rules/week { Weekday }

const pixels_per_unit = 8.0

pub const windows = [
  (360, 740), (530, 510), (568, 320), (640, 560), (667, 375), (768, 1024), (830, 600), (1024, 640),
]

// These are where the list has the least room, on either side of each change in its layout.
pub const tight_windows = [(568, 355), (640, 400), (800, 500), (810, 505), (561, 501), (500, 510)]

// Drawing in software is slow, so the tab only draws when it's looked at.
pub fn open_with_gran() -> BrowserTab {
  tab = open_blank_tab()
  tab.add_gpu()
  tab.resize(1024, 640)
  tab.set_frame_rate(5)
  tab.set_gpu_drawing(false)
  tab.visit("/")
  wait(400ms)
  tab
}

// Gran is sent away before she has moved anything.
pub fn open_garden() -> BrowserTab {
  tab = open_with_gran()
  tab.click("Gran")
  tab
}

pub fn look(tab: BrowserTab) {
  tab.set_gpu_drawing(true)
  wait(200ms)
  tab.set_gpu_drawing(false)
}

pub fn color(tab: BrowserTab, x: F64, y: F64) -> TestColor {
  tab.color_at(css("canvas"), x * pixels_per_unit, y * pixels_per_unit)
}

pub fn point(tab: BrowserTab, x: F64, y: F64) {
  tab.point_at(css("canvas"), x * pixels_per_unit, y * pixels_per_unit)
}

pub fn tap(tab: BrowserTab, x: F64, y: F64) {
  point(tab, x, y)
  tab.pointer_down()
  tab.pointer_up()
  wait(200ms)
}

pub fn brightness(color: TestColor) -> Int { (color.r + color.g + color.b) / 3 }

// The colors along a level line, for finding small things that move.
pub fn scan(tab: BrowserTab, left: F64, right: F64, y: F64) -> List<TestColor> {
  List.filled_by(
    ((right - left) * 4.0).to_int_clamped(0, 512),
    k => color(tab, left + F64(k) / 4.0, y),
  )
}

pub fn is_red(color: TestColor) -> Bool { color.r > color.g + 40 and color.r > color.b + 40 }
pub fn is_green(color: TestColor) -> Bool { color.g > color.r + 15 and color.g > color.b + 15 }
pub fn is_blue(color: TestColor) -> Bool { color.b > color.r + 30 and color.b > color.g + 10 }

// Starts this day from the board and pauses it, with Gran sent away.
pub fn open_on(weekday: Weekday) -> BrowserTab {
  tab = open_garden()
  tab.click("The week")
  tab.click(weekday.label)
  tab.press("p")
  wait(200ms)
  tab
}

// Which pixel of a window shows this point of the garden.
pub fn in_window(width: Int, height: Int, x: F64, y: F64) -> (F64, F64) {
  unit = min(F64(width) / 128.0, F64(height) / 80.0)
  ((F64(width) - 128.0 * unit) / 2.0 + x * unit, (F64(height) - 80.0 * unit) * 0.58 + y * unit)
}

// The part of a window between two corners in the garden.
fn box_of(width: Int, height: Int, from: (F64, F64), to: (F64, F64)) -> BoundingBox {
  (x, y) = in_window(width, height, from.0, from.1)
  (right, bottom) = in_window(width, height, to.0, to.1)
  BoundingBox { x, y, width: right - x, height: bottom - y }
}

// Washing can be anywhere on the lines, from the pegs down and as far as it's blown, or in a
// basket.
pub fn could_cover_washing(box: BoundingBox, width: Int, height: Int) -> Bool {
  box.overlaps(box_of(width, height, (9.5, 12.6), (118.5, 65.0)))
    or box.overlaps(box_of(width, height, (0.0, 60.0), (128.0, 80.0)))
}

pub fn minute_shown(tab: BrowserTab) -> Int {
  clock = tab.texts(role(:timer))[0]
  (hour, minute) = clock.cut(':')
  numbers = [hour, minute else ""].map(part => part.to_int() else panic("it's a time"))
  ((numbers[0] + 3) % 12 + 9) * 60 + numbers[1]
}

// Runs a paused day on, and pauses it again at this time. All but the last minutes are hurried.
pub fn run_until(tab: BrowserTab, hour: Int, minute: Int) {
  goal = hour * 60 + minute
  for key in ["p", "h"] { tab.press(key) }
  while minute_shown(tab) < goal - 3 { wait(200ms) }
  tab.press("h")
  while minute_shown(tab) < goal { wait(200ms) }
  tab.press("p")
  wait(200ms)
  expect minute_shown(tab) == goal
}

pub fn is_within(inner: BoundingBox, outer: BoundingBox) -> Bool {
  outer.x - 0.5 <= inner.x
    and inner.x + inner.width <= outer.x + outer.width + 0.5
    and outer.y - 0.5 <= inner.y
    and inner.y + inner.height <= outer.y + outer.height + 0.5
}

// The total on the week's board, and then each day's stars and finish time.
pub fn read_board(tab: BrowserTab) -> List<Text> {
  tab.press("d")
  lines = tab.texts(css(".total")) + List.filled_by(5, k => {
    row = ".week tbody tr:nth-child({k + 1})"
    "{tab.count(css("{row} .is-earned"))}, {tab.texts(css("{row} td:last-child"))[0]}"
  })

  tab.click("Close")
  lines
}
