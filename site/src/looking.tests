// Helpers for the tests that look at the picture. Points are in the garden's own units.
import test_tabs { BrowserTab, TestColor, css, wait }
import ./browsing { pixels_per_unit }

// Draws one frame. Drawing in software is slow, so a tab draws no others.
pub fn look(tab: BrowserTab) {
  tab.set_gpu_drawing(true)
  wait(200ms)
  tab.set_gpu_drawing(false)
}

pub fn color(tab: BrowserTab, x: F64, y: F64) -> TestColor {
  tab.color_at(css("canvas"), x * pixels_per_unit, y * pixels_per_unit)
}

pub fn brightness(color: TestColor) -> Int { (color.r + color.g + color.b) / 3 }

// The colors along a level line, for finding small things that move.
pub fn scan(tab: BrowserTab, left: F64, right: F64, y: F64) -> List<TestColor> {
  List.filled_by(
    ((right - left) * 4.0).to_int_clamped(0, 512),
    k => color(tab, left + F64(k) / 4.0, y),
  )
}

pub fn is_red(color: TestColor) -> Bool { color.r > color.g + 40 and color.r > color.b + 40 }
pub fn is_green(color: TestColor) -> Bool { color.g > color.r + 15 and color.g > color.b + 15 }
pub fn is_blue(color: TestColor) -> Bool { color.b > color.r + 30 and color.b > color.g + 10 }
