import json
import test_tabs { css, role, wait }
import ../browsing { open_garden, open_on, point, press, read_board, tap }
import ../playing { owners_moves, played, run_to }
import ../rules/stars { Outcome }
import ../windows { is_on_screen, is_within, usual_windows }

with test_tabs

test "the day waits for the board, and a day that's chosen there starts at nine" {
  set_time_limit(8m)
  tab = open_garden()

  // With the 0.4 s that it ran as it opened, this is an hour.
  wait(29600ms)
  tab.click("The week")
  expect tab.texts(css(".week td:nth-child(2)"))
    == Weekday.all.map(weekday => "{weekday.forecast()}")
  wait(10s)
  press(tab, "escape")
  expect tab.count(css(".week")) == 0 and tab.texts(role(:timer)) == ["10:00"]

  tab.press("d")
  tab.click("Friday")
  wait(200ms)
  expect tab.texts(css(".clock > *:not(progress)"))
    == ["Friday", "9:00", "Rain at four", "0 of 18 dry"]
  expect tab.texts(css(".wanted li"))
    == ["Yellow shirt by 11:30", "Teal towel by 1:10", "Work jeans by 2:15", "Target 3:35"]
  expect read_board(tab)[..2] == ["0 of 15", "0, None"] and tab.stored_keys(:local).is_empty()
}

test "the owner's week is 15 of 15, and then the page opens on Monday" {
  set_time_limit(8m)
  var bests = Bests()
  for weekday in Weekday.all {
    var world = played(weekday, owners_moves(weekday))
    run_to(edit world, 16, 20)
    expect bests.count(Outcome.of(world.day))
  }

  tab = open_garden()
  tab.store(:local, "bests", json.encode(bests))
  tab.reload()
  wait(400ms)
  expect tab.texts(css(".clock h1")) == ["Monday"]
  expect read_board(tab) == ["15 of 15", "3, 2:55", "3, 3:15", "3, 3:25", "3, 2:20", "3, 3:25"]
}

test "D during a drag puts the garment back, and the pointer works again once the board closes" {
  set_time_limit(8m)
  tab = open_garden()
  point(tab, 72.0, 25.0)
  tab.pointer_down()
  point(tab, 100.0, 70.0)
  press(tab, "d")
  tab.pointer_up()
  tab.click("Close")
  wait(1s)
  tap(tab, 72.0, 25.0)
  expect tab.is_visible("White sheet") and tab.is_visible("Bring in")
}

test "the whole board fits any window" {
  set_time_limit(8m)
  tab = open_garden()
  tab.press("d")
  for (width, height) in usual_windows {
    tab.resize(width, height)
    wait(400ms)
    board = tab.bounding_box(css(".week"))
    expect is_on_screen(board, width, height)
    expect tab.bounding_boxes(css(".week td, .week p")).all(box => is_within(box, board))
  }
}

test "a day that's chosen on the board keeps the settings, but isn't paused" {
  set_time_limit(8m)
  tab = open_on(:monday)
  press(tab, "h w d")
  tab.click("Thursday")
  wait(200ms)
  expect tab.texts(css(".clock h1")) == ["Thursday"]
  expect ["Hurry", "Show the water", "Gran", "Pause"].map(it => tab.attribute(it, "aria-pressed"))
    == ["true", "true", "false", "false"]
}
