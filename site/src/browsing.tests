// Helpers for the tests that play the page, at 1024x640. Points are in the garden's own units.
import test_tabs { BrowserTab, css, open_blank_tab, role, wait }
import ./rules/week { Weekday }

pub const pixels_per_unit = 8.0

// ## Opening the page

// No frame has passed yet. `saved` is the text of the bests that an earlier visit left.
pub fn open_page(frame_rate: Int = 5, saved: Str? = none) -> BrowserTab {
  tab = open_blank_tab()
  tab.add_gpu()
  tab.resize(1024, 640)
  tab.set_frame_rate(frame_rate)
  tab.set_gpu_drawing(false)
  tab.visit("/")
  if saved is some(text) {
    tab.store(:local, "bests", text)
    tab.reload()
  }

  tab
}

pub fn open_with_gran() -> BrowserTab {
  tab = open_page()
  wait(400ms)
  tab
}

// Gran is sent away before she has moved anything.
pub fn open_garden() -> BrowserTab {
  tab = open_with_gran()
  tab.click("Gran")
  tab
}

// Starts this day from the board and pauses it, with Gran sent away.
pub fn open_on(weekday: Weekday) -> BrowserTab {
  tab = open_garden()
  tab.click("The week")
  tab.click(weekday.label)
  press(tab, "p")
  tab
}

// The same, with all of the day's washing pegged out, and the last of it still chosen.
pub fn open_with_full_lines(weekday: Weekday) -> BrowserTab {
  tab = open_on(weekday)
  press(tab, "n o ".repeat(weekday.washing().size))
  tab
}

// ## Playing

// Presses each of these keys, as in "p n up", and lets no time pass.
pub fn press_at_once(tab: BrowserTab, keys: Str) {
  for key in keys.words() { tab.press(key) }
}

// The same, and then waits for the frame that shows what they did.
pub fn press(tab: BrowserTab, keys: Str) {
  press_at_once(tab, keys)
  wait(200ms)
}

pub fn point(tab: BrowserTab, x: F64, y: F64) {
  tab.point_at(css("canvas"), x * pixels_per_unit, y * pixels_per_unit)
}

pub fn tap(tab: BrowserTab, x: F64, y: F64) {
  point(tab, x, y)
  tab.pointer_down()
  tab.pointer_up()
  wait(200ms)
}

// Waits for whatever has been moved to come to rest in the picture.
pub fn settle() { wait(2s) }

// Runs a paused day on, and pauses it again at this time. All but the last minutes are hurried.
pub fn run_until(tab: BrowserTab, hour: Int, minute: Int) {
  goal = hour * 60 + minute
  press_at_once(tab, "p h")
  while minute_shown(tab) < goal - 3 { wait(200ms) }
  tab.press("h")
  while minute_shown(tab) < goal { wait(200ms) }
  press(tab, "p")
  expect minute_shown(tab) == goal
}

// ## Reading the page

pub fn minute_shown(tab: BrowserTab) -> Int {
  clock = tab.texts(role(:timer))[0]
  (hour, minute) = clock.cut(':')
  numbers = [hour, minute else ""].map(part => part.to_int() else panic("it's a time"))
  ((numbers[0] + 3) % 12 + 9) * 60 + numbers[1]
}

// The name on the chosen garment's card, if there is one.
pub fn chosen_name(tab: BrowserTab) -> Text? { tab.texts(css(".garment-card h2")).first() }

// The garment that a tap at this point chooses, once the washing has settled.
pub fn chosen_by_tap(tab: BrowserTab, x: F64, y: F64) -> Text? {
  tab.press("escape")
  settle()
  tap(tab, x, y)
  chosen_name(tab)
}

// The total on the week's board, and then each day's stars and finish time.
pub fn read_board(tab: BrowserTab) -> List<Text> {
  tab.press("d")
  lines = tab.texts(css(".total")) + List.filled_by(5, k => {
    row = ".week tbody tr:nth-child({k + 1})"
    "{tab.count(css("{row} .is-earned"))}, {tab.texts(css("{row} td:last-child"))[0]}"
  })

  tab.click("Close")
  lines
}
