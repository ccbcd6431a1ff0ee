import test_tabs { BrowserTab, becomes_true, css, wait }
import ../browsing {
  chosen_by_tap, chosen_name, open_garden, open_with_full_lines, open_with_gran, press,
  press_at_once, run_until,
}
import ../rules/week { Weekday }
import ../windows { could_cover_washing, is_on_screen, is_within, tight_windows, usual_windows }

with test_tabs

// Monday is paused, with the Red shirt chosen and first on the high line.
fn with_the_red_shirt_out() -> BrowserTab {
  tab = open_garden()
  press_at_once(tab, "p" + " n b".repeat(13))
  tab.click("Red shirt by 12:00")
  press(tab, "o")
  tab
}

test "an entry chooses its garment, and says it's done once that's in, as the card does" {
  set_time_limit(8m)
  tab = with_the_red_shirt_out()
  expect tab.texts(css(".wanted li"))
    == ["Red shirt by 12:00", "Right sock by 1:15", "Pink towel by 1:30", "Target 3:15"]

  // A second tap on the garment itself would fold it.
  for _ in 0..2 { tab.click("Pink towel by 1:30") }
  wait(200ms)
  expect chosen_name(tab) == "Pink towel" and tab.is_visible("Fold")

  run_until(tab, 12, 0)
  tab.click("Red shirt by 12:00")
  wait(200ms)
  tab.click("Bring in")
  wait(200ms)
  expect tab.texts(css(".entry"))[0] == "Red shirt Done" and tab.is_visible("It's done")
  expect tab.count(css(".garment-card button")) == 0
}

test "an entry turns urgent and is then missed, and the list stays until the inspection" {
  set_time_limit(8m)
  tab = with_the_red_shirt_out()
  run_until(tab, 11, 29)
  expect tab.count(css(".entry.is-urgent")) == 0
  run_until(tab, 11, 31)
  expect tab.texts(css(".entry.is-urgent")) == ["Red shirt by 12:00"]
  run_until(tab, 12, 1)
  press(tab, "i p h")
  expect tab.texts(css(".entry"))[0] == "Red shirt Missed" and tab.is_visible("Peg out")

  expect becomes_true(60s, () => tab.is_visible("It's raining!"))
  expect tab.texts(css(".wanted li")).size == 4
  expect becomes_true(10s, () => tab.is_visible("Inspecting…"))
  expect tab.count(css(".wanted")) == 0
}

fn expect_the_list_to_be_clear(tab: BrowserTab, width: Int, height: Int) {
  tab.resize(width, height)
  wait(200ms)
  list = tab.bounding_box(css(".wanted"))
  expect is_on_screen(list, width, height)
  expect tab.bounding_boxes(css(".pane, .rush")).count(box => box.overlaps(list)) == 1
  expect not could_cover_washing(list, width, height)

  cells = tab.bounding_boxes(css(".wanted li"))
  expect cells.size == 4 and cells.all(cell => is_within(cell, list))
  expect tab.bounding_boxes(css(".entry")).all(button => button.height >= 22.0)
  for words in tab.bounding_boxes(css(".wanted span, .wanted b")) {
    expect words.height >= 11.0 and cells.any(cell => is_within(words, cell))
  }
}

test "in any window, the list can be read, and covers no washing and no button" {
  set_time_limit(8m)
  tab = open_with_gran()
  press_at_once(tab, "p n")

  // It's fullest with an urgent entry on Gran's day, and from three it shares the sky with a
  // button.
  for (hour, minute) in [(11, 50), (15, 10)] {
    run_until(tab, hour, minute)
    expect tab.is_visible("Gran's day")
    for (width, height) in usual_windows[..] + tight_windows {
      expect_the_list_to_be_clear(tab, width, height)
    }
  }
}

test "so can the longest lists, with both lines full and a garment chosen" {
  set_time_limit(8m)
  weekday = each(Weekday.wednesday, Weekday.thursday, Weekday.friday)
  tab = open_with_full_lines(weekday)
  for (hour, minute) in [(11, 19), (15, 10)] {
    run_until(tab, hour, minute)
    for (width, height) in usual_windows[..] + tight_windows + [(1280, 800)] {
      expect_the_list_to_be_clear(tab, width, height)
      expect not tab.overflows_horizontally(css(".clock, .top-bar"))
    }
  }
}

test "README.md's example gets the Red shirt ticked, even for someone who takes their time" {
  set_time_limit(8m)
  hesitation = each(0s, 5s)
  tab = open_with_gran()
  wait(hesitation)
  press(tab, "g d")
  tab.click("Monday")
  wait(hesitation)
  press(tab, "p")
  expect chosen_by_tap(tab, 25.0, 20.0) == "Blue jeans"
  press(tab, "b")
  tab.click("Red shirt by 12:00")
  press(tab, "up p")

  wait(60s)
  all_dry: List<Text> = ["Front: dry", "Pockets: dry", "Back: dry"]
  expect tab.texts(css(".garment-card li")) != all_dry
  expect becomes_true(15s, () => tab.texts(css(".garment-card li")) == all_dry)
  wait(hesitation)
  press(tab, "i")
  expect tab.texts(css(".entry"))[0] == "Red shirt Done"
}
