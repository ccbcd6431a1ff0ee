// Tests of the table, as it's laid out in windows of different shapes.
import test_tabs { BoundingBox, BrowserTab, TestColor, becomes_true, css, role, wait }
import ../browsing { open_garden, open_on, press_at_once, settle }
import ../looking { is_blue, is_green, is_red, look }
import ../rules/week { Weekday }
import ../windows { is_within, usual_windows }

with test_tabs

// Gran is sent away at nine, and nothing is touched.
fn inspected(weekday: Weekday) -> BrowserTab {
  tab = open_on(weekday)
  press_at_once(tab, "p h")
  expect becomes_true(90s, () => tab.is_visible("0 dry, and {weekday.washing().size} still wet."))
  tab
}

// Whether the canvas has nothing but wood along a level line.
fn is_bare(tab: BrowserTab, left: F64, width: F64, y: F64) -> Bool {
  List.filled_by((width / 4.0).to_int_clamped(0, 500), k => left + F64(k) * 4.0).all(x => {
    seen = tab.color_at(css("canvas"), x, y)
    seen.g * 115 < seen.r * 100 < seen.g * 180 and seen.g * 45 < seen.b * 100 < seen.g * 80
  })
}

fn expect_all_to_be_legible(tab: BrowserTab, weekday: Weekday, width: Int, height: Int) {
  tab.resize(width, height)
  settle()
  look(tab)
  labels = tab.bounding_boxes(css(".verdict"))
  boxes = labels + tab.bounding_boxes(css(".pane"))
  expect boxes.all(box => boxes.count(other => other.overlaps(box)) == 1)
  expect boxes.all(box => box.x >= 0.0 and box.x + box.width <= F64(width))
  expect not tab.overflows_horizontally(css(".verdict"))

  // A garment or a ring would have to cross one of these lines to be under a label.
  for label in labels {
    for y in [label.y, label.y + label.height] { expect is_bare(tab, label.x, label.width, y) }
  }

  expect tab.texts(css(".verdict .name")) == weekday.washing().map(item => "{item.label}:")
  expect tab.bounding_boxes(css(".verdict .name")).all(name => name.height >= 11.0)

  // The finish time and the three stars are on the card, clear of all else that's there.
  lines = tab.bounding_boxes(css(".finish, .stars li"))
  on_card = lines + tab.bounding_boxes(css(".card-row h2, .card-row button, .ledger"))
  card = tab.bounding_box(css(".lawn-card"))
  expect lines.size == 4 and lines.all(line => line.height >= 11.0)
  expect on_card.all(
    box => is_within(box, card) and on_card.count(other => other.overlaps(box)) == 1
  )
  expect card.y + card.height <= F64(height) and not tab.overflows_horizontally(css(".stars"))
}

test "Friday's eighteen names and verdicts can be read, and nothing is covered" {
  set_time_limit(12m)
  tab = inspected(:friday)
  for (width, height) in [(360, 740), (667, 375), (700, 520), (1280, 800)] {
    expect_all_to_be_legible(tab, :friday, width, height)
  }
}

test "in any window, the table fills the room between the bar and the card, and nothing is covered" {
  set_time_limit(20m)
  weekday = each(Weekday.monday, Weekday.wednesday)
  tab = inspected(weekday)
  for (width, height) in usual_windows {
    expect_all_to_be_legible(tab, weekday, width, height)
    table = tab.bounding_box(css(".verdicts"))
    (bar, card) = (tab.bounding_box(css(".top-bar")), tab.bounding_box(css(".lawn-card")))
    expect 0.0 <= table.y - bar.y - bar.height < 20.0
      and 0.0 <= card.y - table.y - table.height < 20.0

    // The wood is drawn that far, and no garment reaches over its edge toward the bar.
    expect is_bare(tab, table.x + 30.0, table.width - 60.0, table.y + 3.0)
  }
}

// How many pixels tall the garment is that's drawn in this place. Its shadow is only darker wood.
fn height_drawn_in(tab: BrowserTab, place: BoundingBox) -> Int {
  middle = place.x + place.width / 2.0
  List
    .filled_by(place.height.to_int_clamped(0, 500), k => place.y + F64(k) + 0.5)
    .count(y => not is_bare(tab, middle, 4.0, y) or not is_bare(tab, middle - 2.0, 4.0, y))
}

fn has_a_ring_in(tab: BrowserTab, place: BoundingBox) -> Bool {
  side = min(place.width, place.height).to_int_clamped(1, 60)
  (left, top) =
    (place.x + (place.width - F64(side)) / 2.0, place.y + (place.height - F64(side)) / 2.0)
  List.filled_by(side * side, k => k).any(k => {
    seen = tab.color_at(css("canvas"), left + F64(k % side), top + F64(k / side))
    seen.r > 225 and seen.g < 150 and seen.b < 150
  })
}

// Turns the wheel over the table.
fn scroll(tab: BrowserTab, pixels: F64) {
  tab.scroll_by(css(".verdicts"), 0.0, pixels)
  wait(400ms)
  look(tab)
}

test "in the smallest windows, each of Friday's garments can be seen over its whole label" {
  set_time_limit(20m)
  tab = inspected(:friday)
  expect tab.count(css(".verdict b", text: "Left out in the rain")) == 6
  expect tab.count(css(".verdict b", text: "Wet all over")) == 12
  for (width, height) in [(480, 320), (360, 380), (393, 400)] {
    tab.resize(width, height)
    settle()
    scroll(tab, -1000.0)
    table = tab.bounding_box(css(".verdicts"))
    for number in 1..=18 {
      (place, label) =
        (".verdicts li:nth-child({number}) .place", "li:nth-child({number}) .verdict")
      if not is_within(tab.bounding_box(css(label)), table) {
        scroll(tab, tab.bounding_box(css(place)).y - table.y - 4.0)
      }

      (above, words) = (tab.bounding_box(css(place)), tab.bounding_box(css(label)))
      expect is_within(above, table) and is_within(words, table)
      expect tab.bounding_boxes(css(".verdict, .pane")).count(box => box.overlaps(words)) == 1
      expect height_drawn_in(tab, above) >= 12 and has_a_ring_in(tab, above)
    }

    for label in ["Try again", "On to Monday"] { tab.hover(label) }
    expect tab.bounding_boxes(css(".stars li")).all(it => it.y + it.height <= F64(height))
  }
}

test "a table that scrolls takes the arrow keys, and draws no garment beyond its edges" {
  set_time_limit(8m)
  tab = inspected(:friday)
  tab.resize(360, 380)
  settle()
  table = tab.bounding_box(css(".verdicts"))
  margins = [table.y - 12.0, table.y + table.height + 12.0]
  tab.press("p")
  look(tab)
  unscrolled = margins.map(y => colors_across(tab, y))
  first = tab.bounding_boxes(css(".place"))[0]

  tab.press_in(css(".verdicts"), "down")
  expect becomes_true(10s, () => tab.bounding_boxes(css(".place"))[0].y < first.y - 30.0)
  wait(1s)
  look(tab)
  expect margins.map(y => colors_across(tab, y)) == unscrolled
}

fn colors_across(tab: BrowserTab, y: F64) -> List<TestColor> {
  List.filled_by(90, k => tab.color_at(css("canvas"), F64(k) * 4.0, y))
}

// What part of a garment's middle has a color that passes this test, in percent.
fn percent_of(tab: BrowserTab, number: Int, is_so: fn(TestColor) -> Bool) -> Int {
  place = tab.bounding_boxes(css(".place"))[number]
  List
    .filled_by(100, k => (F64(k % 10) - 10.0, F64(k / 10) + 2.0))
    .count(
      ((x, y)) => is_so(
        tab.color_at(
          css("canvas"),
          place.x + place.width / 2.0 + x * 2.0,
          place.y + place.height / 2.0 + y * 2.0,
        )
      )
    )
}

test "sopping shirts are still red, yellow and green, with blue water on them" {
  set_time_limit(8m)
  tab = inspected(:monday)
  for _ in 0..2 {
    look(tab)
    expect percent_of(tab, 1, it => is_red(it) and it.g < 130) > 50
    expect percent_of(tab, 2, it => min(it.r, it.g) > it.b + 60) > 50

    // Two fifths of the green one are white stripes.
    expect percent_of(tab, 3, is_green) > 30
    for number in 1..=3 { expect percent_of(tab, number, is_blue) > 10 }
    tab.press("w")
  }
}

// Whether the canvas has a ring around this cell of Monday's Blue jeans, which are 12 by 23.
fn rings_jeans_at(tab: BrowserTab, column: F64, row: F64) -> Bool {
  place = tab.bounding_boxes(css(".place"))[7]
  cell = min(place.width / 23.4, place.height / 28.4)
  x = place.x + place.width / 2.0 + (column + 0.5 - 6.0) * cell
  y = place.y + place.height / 2.0 + (row + 0.5 - 11.5) * cell
  [(2.25, 0.0), (-2.25, 0.0), (0.0, 2.25), (0.0, -2.25)].all(((across, down)) => {
    seen = tab.color_at(css("canvas"), x + across * cell, y + down * cell)
    seen.r > 230 and seen.g < 80
  })
}

test "jeans brought in at five to twelve are drawn with rings on the right, and none on the left" {
  set_time_limit(8m)
  tab = open_garden()
  tab.click("Hurry")
  expect becomes_true(30s, () => tab.texts(role(:timer)) == ["11:50"])
  tab.click("Hurry")
  expect becomes_true(10s, () => tab.texts(role(:timer)) == ["11:55"])
  press_at_once(tab, "a h")
  expect becomes_true(60s, () => tab.is_visible("2 dry, and 11 still wet."))
  expect tab.texts(css(".verdict"))[7] == "Blue jeans: Wet in a pocket"
  settle()
  look(tab)
  expect rings_jeans_at(tab, 9.0, 4.0) and rings_jeans_at(tab, 7.0, 22.0)
  expect not rings_jeans_at(tab, 2.0, 4.0) and not rings_jeans_at(tab, 4.0, 22.0)
}
