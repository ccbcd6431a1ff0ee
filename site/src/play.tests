// Tests of when the day runs on the page, and when it waits.
import test_tabs { becomes_true, css, role, wait }
import ./browsing { open_garden, open_on, open_with_gran, press }

with test_tabs

test "the clock runs at two minutes a second, and can be paused and hurried" {
  set_time_limit(8m)
  tab = open_garden()
  wait(5s)
  expect tab.texts(css(".clock > *:not(progress)"))
    == ["Monday", "9:10", "Rain at four", "0 of 13 dry"]
  tab.click("Pause")
  wait(5s)
  expect tab.texts(role(:timer)) == ["9:10"]
  tab.click("Pause")
  tab.click("Hurry")
  wait(2s)
  expect tab.texts(role(:timer)) == ["9:30"]
}

test "the day waits for the help to be read, and for the GPU to come back" {
  set_time_limit(8m)
  tab = open_garden()
  wait(5s)
  tab.click("How to play")
  wait(10s)
  tab.click("Back to the washing")
  expect tab.texts(role(:timer)) == ["9:10"]
  tab.lose_gpu(missing_for: 30s)
  expect becomes_true(10s, () => tab.is_visible("This page needs WebGPU."))
  expect becomes_true(40s, () => tab.is_visible("Monday"))
  expect tab.texts(role(:timer)) is ["9:10"] | ["9:11"]
}

test "Pause keeps the verdicts up when Gran would go on to the next day" {
  set_time_limit(8m)
  tab = open_with_gran()
  tab.click("Hurry")
  expect becomes_true(60s, () => tab.is_visible("Inspecting…"))
  tab.click("Pause")
  wait(20s)
  expect tab.is_visible("Dry to the last pocket!") and tab.count(css(".verdict")) == 13
}

test "Gran leaves Friday's verdicts up for nine seconds, and then starts Monday" {
  set_time_limit(8m)
  tab = open_on(:friday)
  press(tab, "g h p")
  expect becomes_true(90s, () => tab.is_visible("16 dry, and 2 still wet."))
  wait(8s)
  expect tab.texts(css(".clock h1")) == ["Friday"]
  wait(2s)
  expect tab.texts(css(".clock h1")) == ["Monday"]
    and tab.attribute("Gran", "aria-pressed") == "true"
}
