// Tests of the keys and the pointer, on the page.
import test_tabs { BrowserTab, css, wait }
import ./browsing {
  chosen_by_tap, chosen_name, open_garden, open_on, open_with_gran, point, press, tap,
}
import ./views/help
import ./windows { in_window, usual_windows }

with test_tabs

test "the keys choose a garment and hang it, and the help lists them" {
  set_time_limit(8m)
  tab = open_garden()
  press(tab, "p n n")
  expect chosen_name(tab) == "Red shirt" and tab.is_visible("Peg out")
  expect tab.texts(css(".garment-card li"))
    == ["Front: 95% wet", "Pockets: 95% wet", "Back: 95% wet"]
  press(tab, "up")
  expect tab.is_visible("Bring in")
  tab.click("How to play")
  expect tab.is_visible("Hang it high")
}

test "holding P a little too long still pauses the day" {
  set_time_limit(8m)
  tab = open_garden()
  tab.key_down("p")
  tab.key_repeat("p")
  tab.key_up("p")
  wait(200ms)
  expect tab.attribute("Pause", "aria-pressed") == "true"
}

test "a key that's held acts once, though N goes on through the garments" {
  set_time_limit(8m)
  tab = open_with_gran()

  // Pause goes first, so that only the keys change what's shown.
  for command in help.keys.sorted_by(it => it.id != :send(:toggle(:pause))) {
    tab.press("n")
    (_, unshifted) = command.keys.cut('+')
    key = unshifted else command.keys
    if unshifted is not none { tab.key_down("shift") }
    tab.key_down(key)
    wait(200ms)
    pressed = tab.screen()
    tab.key_repeat(key)
    tab.key_up(key)
    if unshifted is not none { tab.key_up("shift") }
    wait(200ms)
    expect (tab.screen() == pressed) == (command.id != :send(:act(:choose_next)))
  }
}

test "someone with only a keyboard can put a garment's card away, and read the forecast again" {
  set_time_limit(8m)
  tab = open_with_gran()
  press(tab, "n")
  expect tab.is_visible("Sailor shirt") and tab.count(css(".hint")) == 0
  press(tab, "escape")
  expect tab.is_visible("Fair, with a steady breeze from the left.")
}

test "F is heard during a drag, and the sheet that's let go is folded and chosen" {
  set_time_limit(8m)
  tab = open_garden()
  tab.press("n")
  point(tab, 72.0, 25.0)
  tab.pointer_down()
  point(tab, 80.0, 35.0)
  tab.press("f")
  point(tab, 90.0, 50.0)
  tab.pointer_up()
  wait(1s)
  expect tab.is_visible("White sheet") and tab.is_visible("Fold again")

  // The shirt is still spread out, and the sheet is on the low line.
  tap(tab, 44.0, 22.0)
  expect tab.is_visible("Sailor shirt") and tab.is_visible("Fold")
  tap(tab, 90.0, 50.0)
  expect tab.is_visible("White sheet")
}

test "Gran stops helping when the player picks something up" {
  set_time_limit(8m)
  tab = open_with_gran()
  expect tab.attribute("Gran", "aria-pressed") == "true" and tab.count(css(".can-grab")) == 0
  point(tab, 70.0, 25.0)
  wait(200ms)
  expect tab.count(css(".can-grab")) == 1
  tab.pointer_down()
  point(tab, 80.0, 25.0)
  wait(200ms)
  expect tab.attribute("Gran", "aria-pressed") == "false"
}

// Presses the White sheet, slips by this many pixels and lets go. Only a drag sends Gran away.
fn is_a_tap(tab: BrowserTab, width: Int, height: Int, across: F64, down: F64) -> Bool {
  tab.resize(width, height)
  tab.press("escape")
  (x, y) = in_window(width, height, 72.0, 25.0)
  tab.finger_down(css("canvas"), x, y)
  tab.finger_move(css("canvas"), x + across, y + down)
  tab.finger_up()
  wait(200ms)
  expect chosen_name(tab) == "White sheet"
  tab.attribute("Gran", "aria-pressed") == "true"
}

test "on a phone, a tap that slips by eight pixels is still a tap" {
  set_time_limit(8m)
  tab = open_with_gran()
  tab.press("p")
  expect is_a_tap(tab, 390, 800, 8.0, 0.0)
}

test "in any window, a tap may slip ten pixels any way, and a press that goes twenty is a drag" {
  set_time_limit(8m)
  tab = open_with_gran()
  tab.press("p")
  for (width, height) in usual_windows {
    for (across, down) in [(10.0, 0.0), (0.0, -10.0), (-6.0, 8.0)] {
      expect is_a_tap(tab, width, height, across, down)
    }

    expect not is_a_tap(tab, width, height, 0.0, 20.0)
    tab.press("up")
    tab.press("g")
    wait(2s)
  }
}

test "N goes through Monday's thirteen garments, and then starts again" {
  set_time_limit(8m)
  tab = open_on(:monday)
  press(tab, "n ".repeat(13))
  expect chosen_name(tab) == "Flowered sheet"
  press(tab, "n")
  expect chosen_name(tab) == "Sailor shirt"
}

test "an arrow hangs a garment from either basket at the nearer end of the line, in front" {
  set_time_limit(8m)
  tab = open_on(:monday)
  expect chosen_by_tap(tab, 25.0, 24.0) == "Blue jeans"
  tab.click("Red shirt by 12:00")
  press(tab, "up")
  tab.click("Pink towel by 1:30")
  press(tab, "i down")
  expect chosen_by_tap(tab, 25.0, 24.0) == "Red shirt"
  expect chosen_by_tap(tab, 111.0, 45.0) == "Pink towel"
}

test "while one finger drags the sheet, a second can't take the shirt" {
  set_time_limit(8m)
  tab = open_on(:monday)
  tab.finger_down(css("canvas"), 576.0, 200.0)
  tab.finger_move(css("canvas"), 720.0, 400.0)
  tab.finger_down(css("canvas"), 352.0, 176.0, finger: 2)
  tab.finger_move(css("canvas"), 880.0, 560.0, finger: 2)
  tab.finger_up(finger: 2)
  wait(200ms)
  tab.finger_up()
  wait(200ms)
  expect chosen_name(tab) == "White sheet" and tab.is_visible("Bring in")
  expect chosen_by_tap(tab, 90.0, 50.0) == "White sheet" and chosen_by_tap(tab, 72.0, 25.0) is none
  expect chosen_by_tap(tab, 44.0, 22.0) == "Sailor shirt"
}
