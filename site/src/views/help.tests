import test_tabs { css, wait }
import ../browsing { chosen_by_tap, open_garden, open_on, open_with_gran, point, press }

with test_tabs

test "the help explains Undo, the list, the stars and the week" {
  set_time_limit(8m)
  tab = open_garden()
  tab.click("How to play")
  expect tab.texts(css(".help h3")) == ["Undo", "The list", "Stars", "The week", "Keys"]
  expect tab.has_text(css(".help"), "Gran's day") and tab.has_text(css(".shortcuts"), "The week")
}

test "in a short window, the help opens at its top" {
  set_time_limit(8m)
  tab = open_with_gran()
  tab.resize(667, 375)
  tab.click("How to play")
  wait(1s)
  expect tab.bounding_box(css(".help h2")).y > tab.bounding_box(css(".help")).y
}

test "a drag goes on behind the help, and the keys wait until it's closed" {
  set_time_limit(8m)
  tab = open_on(:monday)
  point(tab, 72.0, 25.0)
  tab.pointer_down()
  point(tab, 90.0, 50.0)
  tab.press_in("How to play", "enter")
  press(tab, "d")
  expect tab.is_visible(css(".help")) and not tab.is_visible(css(".week"))
  press(tab, "escape")
  tab.pointer_up()
  expect chosen_by_tap(tab, 90.0, 50.0) == "White sheet"
}
