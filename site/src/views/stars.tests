import test_tabs { becomes_true, css, wait }
import ../browsing { open_garden, open_with_gran, press_at_once, read_board, run_until }

with test_tabs

test "the page calls Gran's Monday hers from 11:44 on, and it ends with her one star" {
  set_time_limit(8m)
  tab = open_with_gran()
  tab.press("p")
  run_until(tab, 11, 43)
  expect not tab.is_visible("Gran's day")
  run_until(tab, 11, 44)
  expect tab.is_visible("Gran's day")
  run_until(tab, 13, 31)
  expect tab.texts(css(".entry")) == ["Red shirt Missed", "Right sock Done", "Pink towel Missed"]

  press_at_once(tab, "p h")
  expect becomes_true(60s, () => tab.is_visible("Inspecting…"))
  expect tab.is_visible("Gran's day") and tab.count(css(".is-earned")) == 0
  expect becomes_true(10s, () => tab.is_visible("Finished at 3:24"))
  expect tab.is_visible("Gran's day") and tab.count(css(".is-earned")) == 1
  expect tab.texts(css(".stars li")) == [
    "Earned: every garment dry",
    "Not earned: all three wanted in time",
    "Not earned: finished by 3:15",
  ]

  expect not tab.is_visible("New best!") and tab.stored_keys(:local).is_empty()
  expect read_board(tab)[..2] == ["0 of 15", "0, None"]

  tab.click("Try again")
  wait(200ms)
  expect not tab.is_visible("Gran's day") and tab.is_visible("Right sock by 1:15")
}

test "a day that's left alone has no finish time and no star" {
  set_time_limit(8m)
  tab = open_garden()
  tab.click("Hurry")
  expect becomes_true(90s, () => tab.is_visible("No finish time"))
  expect tab.texts(css(".stars li")).count(line => line.starts_with("Not earned: ")) == 3
  expect not tab.is_visible("Gran's day") and not tab.is_visible("New best!")
  expect tab.stored_keys(:local).is_empty()
}
