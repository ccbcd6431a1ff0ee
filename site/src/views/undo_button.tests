// Undo on the page. What it does to the washing is tested in ../undoing.tests.
import test_tabs { becomes_true, css, role, wait }
import ../browsing { chosen_by_tap, chosen_name, open_garden, open_on, point, press, run_until }
import ../windows {
  could_cover_washing, is_on_screen, tight_windows, undo_windows, unpromised_windows, usual_windows,
}

with test_tabs

test "Undo takes back a drag, and is disabled before it and after" {
  set_time_limit(8m)
  tab = open_garden()
  press(tab, "p z")
  expect tab.is_disabled("Undo") and chosen_by_tap(tab, 44.0, 22.0) == "Sailor shirt"

  tab.pointer_down()
  point(tab, 95.0, 48.0)
  tab.pointer_up()
  expect chosen_by_tap(tab, 95.0, 48.0) == "Sailor shirt" and chosen_by_tap(tab, 44.0, 22.0) is none
  tab.click("Undo")
  wait(200ms)
  expect tab.is_disabled("Undo")

  // The keys are still heard, though the button that has the focus is disabled.
  press(tab, "n")
  expect chosen_name(tab) == "Sailor shirt"
  press(tab, "z")
  expect chosen_by_tap(tab, 44.0, 22.0) == "Sailor shirt" and chosen_by_tap(tab, 95.0, 48.0) is none
}

test "Z is heard during a drag, and letting go then does nothing" {
  set_time_limit(8m)
  tab = open_garden()
  point(tab, 72.0, 25.0)
  tab.pointer_down()
  point(tab, 90.0, 50.0)
  press(tab, "f")
  expect tab.is_visible("Fold again") and not tab.is_disabled("Undo")
  press(tab, "z")
  tab.pointer_up()
  expect chosen_by_tap(tab, 90.0, 50.0) is none and chosen_by_tap(tab, 84.0, 25.0) == "White sheet"
  expect tab.is_visible("Fold") and tab.is_disabled("Undo")
}

test "a second finger can press Undo during a drag" {
  set_time_limit(8m)
  tab = open_garden()
  tab.finger_down(css("canvas"), 576.0, 200.0)
  tab.finger_move(css("canvas"), 720.0, 400.0)
  wait(200ms)
  tab.finger_down("Undo", 20.0, 20.0, finger: 2)
  tab.finger_up(finger: 2)
  wait(200ms)
  expect tab.is_disabled("Undo")
  tab.finger_up()
  expect chosen_by_tap(tab, 90.0, 50.0) is none and chosen_by_tap(tab, 72.0, 25.0) == "White sheet"
}

test "Z hangs everything out again, and changes neither the clock nor the ledger" {
  set_time_limit(8m)
  tab = open_garden()
  press(tab, "p n")
  run_until(tab, 10, 0)
  layers = tab.texts(css(".garment-card li"))
  press(tab, "a")
  run_until(tab, 10, 30)
  expect tab.is_visible("Peg out")
  ledger = tab.texts(css(".ledger li"))
  press(tab, "z")
  expect tab.is_visible("Bring in") and tab.texts(css(".garment-card li")) == layers
  expect tab.texts(role(:timer)) == ["10:30"] and tab.texts(css(".ledger li")) == ledger
}

test "Undo is disabled once Gran has moved something, and on a new day, and gone at the inspection" {
  set_time_limit(8m)
  tab = open_garden()
  press(tab, "p n f g")
  expect not tab.is_disabled("Undo")
  run_until(tab, 9, 4)
  press(tab, "z")
  expect tab.is_disabled("Undo") and tab.is_visible("Fold again")
  expect tab.attribute("Gran", "aria-pressed") == "true"

  press(tab, "f d")
  tab.click("Tuesday")
  press(tab, "p")
  expect tab.is_disabled("Undo")

  // On its line, the shirt would be "Left out in the rain".
  run_until(tab, 16, 19)
  press(tab, "n i")
  expect not tab.is_disabled("Undo")
  press(tab, "p")
  expect becomes_true(10s, () => tab.is_visible("Inspecting…"))
  press(tab, "z")
  expect becomes_true(30s, () => tab.count(css(".verdict")) == 13)
  expect tab.texts(css(".verdict"))[0] == "Sailor shirt: Wet in a pocket"
  expect not tab.is_visible("Undo")
}

test "in any window, Undo can be pressed, and covers no washing, entry or button" {
  set_time_limit(32m)
  tab = open_on(:wednesday)

  // From three, it shares the sky with Bring it all in.
  run_until(tab, 15, 10)
  for (width, height) in usual_windows[..] + tight_windows + undo_windows + unpromised_windows {
    tab.resize(width, height)
    for keys in ["escape n f", "n f escape"] {
      press(tab, keys)
      undo = tab.bounding_box("Undo")
      expect is_on_screen(undo, width, height)
      expect undo.width >= 23.0 and not tab.overflows_horizontally("Undo")
      expect not could_cover_washing(undo, width, height)
      expect tab.bounding_boxes(css(".pane, button")).count(box => box.overlaps(undo)) == 1

      tab.click("Undo")
      wait(200ms)
      expect tab.is_disabled("Undo") and tab.is_visible("Bring it all in")
    }
  }
}
