import test_tabs { css, wait }
import ../browsing { open_garden, open_with_gran }

with test_tabs

test "the help explains Undo, the list, the stars and the week" {
  set_time_limit(8m)
  tab = open_garden()
  tab.click("How to play")
  expect tab.texts(css(".help h3")) == ["Undo", "The list", "Stars", "The week", "Keys"]
  expect tab.has_text(css(".help"), "Gran's day") and tab.has_text(css(".shortcuts"), "The week")
}

test "in a short window, the help opens at its top" {
  set_time_limit(8m)
  tab = open_with_gran()
  tab.resize(667, 375)
  tab.click("How to play")
  wait(1s)
  expect tab.bounding_box(css(".help h2")).y > tab.bounding_box(css(".help")).y
}
