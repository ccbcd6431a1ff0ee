import test_tabs { becomes_true, css, wait }
import ../browsing { chosen_by_tap, chosen_name, open_garden, open_on, tap }

with test_tabs

test "a chosen garment's card gives each layer, and its buttons fold it and bring it in" {
  set_time_limit(8m)
  tab = open_garden()
  tab.click("Hurry")
  tap(tab, 49.0, 52.0)
  expect chosen_name(tab) == "Spotted dress"
  expect becomes_true(30s, () => tab.is_visible("Front: a damp spot"))
  expect tab.texts(css(".garment-card li")).map(line => line.starts_with("Pockets: "))
    == [false, true, false]
  expect becomes_true(30s, () => tab.is_visible("1 of 13 dry"))
  wait(4s)
  expect tab.texts(css(".garment-card li")) == ["Front: dry", "Pockets: dry", "Back: dry"]

  tab.click("Fold")
  tab.click("Bring in")
  wait(200ms)
  expect tab.is_visible("Fold again") and tab.is_visible("Peg out")
}

test "a tap on the sky puts the card away, and the folding button goes round the three folds" {
  set_time_limit(8m)
  tab = open_on(:monday)
  expect chosen_by_tap(tab, 44.0, 22.0) == "Sailor shirt"
  tap(tab, 100.0, 25.0)
  expect chosen_name(tab) is none and tab.is_visible("Fair, with a steady breeze from the left.")
  expect tab.is_disabled("Undo")

  tap(tab, 44.0, 22.0)
  for label in ["Fold", "Fold again", "Unfold"] {
    tab.click(label)
    wait(200ms)
  }

  expect tab.is_visible("Fold")
}
