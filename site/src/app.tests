// Tests of the picture that the page draws.
import test_tabs { BrowserTab, becomes_true, css, open_tab, wait }
import ./browsing {
  chosen_by_tap, chosen_name, open_garden, open_on, open_with_full_lines, point, press_at_once,
  run_until, settle, tap,
}
import ./looking { brightness, color, is_blue, is_green, is_red, look, scan }
import ./rules/week { Weekday }

with test_tabs

test "a browser with no GPU is told so" {
  tab = open_tab("/")
  wait(1s)
  expect tab.is_visible("This page needs WebGPU.")
}

test "the morning has a sun in a blue sky, over a hedge and a lawn" {
  set_time_limit(8m)
  tab = open_garden()
  look(tab)
  expect brightness(color(tab, 22.0, 10.5)) > 250 and is_blue(color(tab, 4.0, 30.0))
  (hedge, lawn) = (color(tab, 1.0, 63.0), color(tab, 42.0, 78.0))
  expect is_green(hedge) and is_green(lawn) and brightness(hedge) < brightness(lawn)
  expect scan(tab, 66.0, 100.0, 63.0).count(it => it.r > 200) > 4  // These are flowers.
  expect is_red(color(tab, 113.7, 8.3))                            // This is the robin's breast.
}

test "two lines run between the posts, and the windsock points downwind" {
  set_time_limit(8m)
  tab = open_garden()
  look(tab)
  for x in [13.5, 114.5] { expect color(tab, x, 50.0).r > color(tab, x, 50.0).g + 15 }
  for y in [15.6, 40.6] { expect color(tab, 64.0, y).r > color(tab, 64.0, y).b }
  expect is_red(color(tab, 15.0, 9.0)) and is_blue(color(tab, 12.0, 9.0))
}

test "a sheet hangs dark and wet, dries from the top, and keeps its damp at the hem" {
  set_time_limit(8m)
  tab = open_garden()
  look(tab)
  expect brightness(color(tab, 66.0, 22.0)) < 170
  expect color(tab, 58.3, 14.8).r > 200  // This is a peg.

  // Its shadow.
  expect brightness(color(tab, 80.0, 76.5)) < brightness(color(tab, 57.0, 79.5)) - 10

  wait(50s)
  look(tab)
  expect brightness(color(tab, 66.0, 22.0)) > 225 and brightness(color(tab, 82.0, 32.5)) < 195

  // When the water is shown, the shirt's pocket is blue though its sleeve is dry, and a cell of
  // damp air has a dot in the middle and none at its corner.
  tab.click("Show the water")
  look(tab)
  expect is_blue(color(tab, 46.8, 22.0)) and not is_blue(color(tab, 37.0, 18.0))
  expect color(tab, 67.0, 51.0).b > color(tab, 66.0, 50.0).b + 40
}

test "damp air drifts downwind of the washing, and drips make a puddle under it" {
  set_time_limit(8m)
  tab = open_garden()
  look(tab)
  (upwind, downwind) = (color(tab, 8.0, 26.0), color(tab, 96.0, 26.0))

  wait(12s)
  look(tab)
  expect color(tab, 96.0, 26.0).r > downwind.r + 20
    and (color(tab, 8.0, 26.0).r - upwind.r).abs() < 8

  // Motes are thin, so the rows that look for one in front of the sheet are close together.
  rows = List.filled_by(24, row => 23.0 + F64(row) / 4.0)
  expect rows.any(y => scan(tab, 70.0, 86.0, y).any(it => it.g > 190))
  expect is_blue(color(tab, 33.0, 69.6)) and is_green(color(tab, 106.0, 69.6))
}

test "the washing that isn't out yet stands in the blue basket" {
  set_time_limit(8m)
  tab = open_garden()
  look(tab)
  expect is_blue(color(tab, 18.0, 73.1))
    and color(tab, 110.0, 73.1).r > color(tab, 110.0, 73.1).g + 15
  expect is_red(color(tab, 8.5, 70.5)) and is_green(color(tab, 100.5, 69.0))
}

test "a shirt is dragged from the basket to the line, and tapped to fold it" {
  set_time_limit(8m)
  tab = open_garden()
  point(tab, 7.0, 69.5)
  tab.pointer_down()
  point(tab, 100.0, 48.0)
  wait(1s)
  look(tab)
  expect is_red(color(tab, 100.0, 59.0))
  expect color(tab, 100.0, 40.0).r > 240 and color(tab, 100.0, 40.0).b < 170  // The line lights up.

  tab.pointer_up()
  wait(1s)
  look(tab)
  expect is_red(color(tab, 98.0, 50.0)) and is_red(color(tab, 103.5, 50.0))
  expect not is_red(color(tab, 100.0, 59.0))

  tap(tab, 100.0, 48.0)
  wait(1s)
  look(tab)
  expect is_red(color(tab, 98.0, 50.0)) and not is_red(color(tab, 103.5, 50.0))
}

test "the rain soaks what's left out, and the inspection finds a pocket that's still wet" {
  set_time_limit(8m)
  tab = open_garden()
  tap(tab, 49.0, 52.0)
  expect becomes_true(90s, () => tab.is_visible("Front: dry") and tab.is_visible("Back: dry"))
  tab.click("Bring in")
  tab.click("Hurry")
  tap(tab, 44.0, 22.0)
  expect becomes_true(60s, () => tab.has_text(css(".rain"), "min"))
  tab.click("Bring in")
  expect becomes_true(60s, () => tab.is_visible("It's raining!"))
  tab.click("Hurry")
  wait(5s)
  look(tab)
  sky = scan(tab, 90.0, 110.0, 25.0).map(brightness).sorted()

  // These are streaks.
  expect sky[sky.size / 2] < 150 and sky[sky.size - 1] > sky[sky.size / 2] + 35

  // These are the umbrellas.
  expect is_red(color(tab, 21.0, 61.0)) and is_red(color(tab, 113.0, 61.0))

  expect becomes_true(30s, () => tab.is_visible("1 dry, and 12 still wet."))
  verdicts = tab.texts(css(".verdict"))
  expect verdicts.size == 13 and verdicts[0] == "Sailor shirt: Dry"
  expect verdicts[4] == "Spotted dress: Wet in a pocket"
  look(tab)
  expect color(tab, 10.0, 60.0).r > color(tab, 10.0, 60.0).b + 30  // This is the table.

  // The sheet is hatched with water, and the top of the dress isn't.
  expect scan(tab, 85.0, 89.0, 48.0).any(is_blue) and not scan(tab, 80.0, 83.5, 17.5).any(is_blue)
  expect scan(tab, 75.0, 90.0, 22.7).any(it => it.r > 230 and it.g < 80)  // This is the ring.

  tab.click("On to Tuesday")
  wait(200ms)
  expect tab.is_visible("Tuesday") and tab.count(css(".verdict")) == 0
}

// A drip is the only bright blue thing in front of the hills under the sheet.
fn shows_drip(tab: BrowserTab) -> Bool {
  List
    .filled_by(20, row => 48.0 + F64(row) / 2.0)
    .any(y => scan(tab, 69.0, 88.0, y).any(it => it.b > 245))
}

test "wet hems drip, and a garment twinkles once it's dry" {
  set_time_limit(8m)
  tab = open_garden()
  look(tab)
  expect shows_drip(tab)

  tab.click("Hurry")
  expect becomes_true(60s, () => tab.is_visible("3 of 13 dry"))
  wait(2s)
  look(tab)
  expect [18.0, 21.0, 24.0, 27.0, 30.0, 33.0].any(
    y => scan(tab, 57.0, 87.0, y).any(it => it.r > it.b + 70)
  )
}

// Whether the gold of a twinkle shows between two corners.
fn twinkles_within(tab: BrowserTab, from: (F64, F64), to: (F64, F64)) -> Bool {
  List
    .filled_by((to.1 - from.1).to_int_clamped(0, 80), row => from.1 + F64(row))
    .any(y => scan(tab, from.0, to.0, y).any(it => it.r > 245 and it.g > 210 and it.b < 160))
}

test "a damp sheet doesn't twinkle for the dry shirt that it hides" {
  set_time_limit(8m)
  tab = open_on(:monday)
  run_until(tab, 11, 55)
  point(tab, 72.0, 24.0)
  tab.pointer_down()
  point(tab, 47.0, 24.0)
  tab.pointer_up()
  settle()
  look(tab)
  expect tab.texts(css(".garment-card h2, .garment-card li"))
    == ["White sheet", "Front: a damp spot"]
  expect not twinkles_within(tab, (36.0, 17.0), (58.0, 31.0))
  expect twinkles_within(tab, (42.0, 41.0), (60.0, 61.0))  // This is the Spotted dress.

  press_at_once(tab, "z escape")
  settle()
  look(tab)
  expect twinkles_within(tab, (36.0, 17.0), (54.0, 31.0))
}

fn has_a_tag_along(tab: BrowserTab, left: F64, right: F64, y: F64) -> Bool {
  scan(tab, left, right, y).any(it => it.r > 245 and 215 < it.g < 240 and it.b < 80)
}

test "the Red shirt's tag shows over its basket and on a line, until the shirt is missed" {
  set_time_limit(8m)
  tab = open_garden()
  tab.press("p")
  look(tab)
  expect has_a_tag_along(tab, 2.0, 8.0, 63.6) and not has_a_tag_along(tab, 88.0, 92.0, 46.6)

  tab.click("Red shirt by 12:00")
  press_at_once(tab, "down" + " right".repeat(24))
  settle()
  look(tab)
  expect has_a_tag_along(tab, 88.0, 92.0, 46.6)
  run_until(tab, 12, 1)
  look(tab)
  expect not has_a_tag_along(tab, 88.0, 92.0, 46.6)
}

// Everything is pegged out at nine, and the day is paused at this time.
fn look_at_full_lines(weekday: Weekday, hour: Int, minute: Int) -> BrowserTab {
  tab = open_with_full_lines(weekday)
  tab.press("escape")
  run_until(tab, hour, minute)
  wait(1s)
  look(tab)
  tab
}

// Where the Pink towel ends, going this way from its middle a pixel at a time.
fn edge_of_pink(tab: BrowserTab, middle: F64, y: F64, way: F64) -> F64 {
  var x = middle
  while color(tab, x, y).b > color(tab, x, y).g + 5 { x += way / 8.0 }
  x
}

test "in the wind, a press four pixels from the Pink towel's edge takes what's drawn there" {
  set_time_limit(8m)
  (weekday, hour, minute, middle, y, way, neighbor) = each(
    (Weekday.thursday, 14, 0, 96.0, 56.0, 1.0, "Beach towel"),
    (Weekday.thursday, 13, 0, 96.0, 56.0, 1.0, "Beach towel"),
    (Weekday.friday, 15, 30, 107.0, 51.0, -1.0, "Green shirt"),
  )
  tab = look_at_full_lines(weekday, hour, minute)
  edge = edge_of_pink(tab, middle, y, way)
  expect chosen_by_tap(tab, edge - way / 2.0, y) == "Pink towel"
  expect chosen_by_tap(tab, edge + way / 2.0, y) == neighbor

  tab.pointer_down()
  point(tab, 110.0, 70.0)
  tab.pointer_up()
  wait(200ms)
  expect chosen_name(tab) == neighbor and tab.is_visible("Peg out")
  expect chosen_by_tap(tab, middle, y) == "Pink towel" and tab.is_visible("Bring in")
}
