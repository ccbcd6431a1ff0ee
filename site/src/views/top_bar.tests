import test_tabs { BoundingBox, BrowserTab, becomes_true, css, role, wait }
import ../browsing { chosen_name, open_garden, open_on, open_with_gran, press, run_until }
import ../windows { could_cover_washing, in_window, usual_windows }

with test_tabs

test "in the last hour, one button brings everything in" {
  set_time_limit(8m)
  tab = open_garden()
  tab.click("Hurry")
  expect becomes_true(60s, () => tab.is_visible("Bring it all in"))
  expect tab.texts(role(:timer))[0].starts_with("3:0")
  tab.click("Bring it all in")
  wait(200ms)
  expect not tab.is_visible("Bring it all in")
  expect becomes_true(30s, () => tab.is_visible("6 dry, and 7 still wet."))
}

test "the clock, the buttons and the card fit a phone, and keep clear of each other" {
  set_time_limit(8m)
  tab = open_garden()
  tab.press("n")
  for (width, height) in [(360, 740), (800, 390)] {
    tab.resize(width, height)
    wait(200ms)
    panes = tab.bounding_boxes(css(".pane"))
    expect panes.size == 4 and not tab.overflows_horizontally(css(".clock"))
    expect panes.all(pane => pane.x >= 0.0 and pane.x + pane.width <= F64(width))
    expect panes.all(pane => panes.count(other => other.overlaps(pane)) == 1)
  }
}

test "on a phone held sideways, Bring it all in doesn't take the place of Hurry" {
  set_time_limit(8m)
  tab = open_garden()
  tab.resize(667, 375)
  tab.click("Hurry")
  hurry = tab.bounding_box("Hurry")
  expect becomes_true(60s, () => tab.is_visible("Bring it all in"))
  expect not tab.bounding_box("Bring it all in").overlaps(hurry)
}

const icon_buttons: List<Text> = ["Show the water", "Pause", "Hurry", "The week", "How to play"]

// Where the day's buttons are in each window, where nothing may be covered or cut off.
fn places_of_tools(tab: BrowserTab) -> List<BoundingBox> {
  var places = List<BoundingBox>()
  for (width, height) in usual_windows {
    tab.resize(width, height)
    wait(200ms)
    boxes = tab.bounding_boxes(css(".pane, .rush"))
    expect boxes.all(box => box.x >= 0.0 and box.x + box.width <= F64(width))
    expect boxes.all(box => boxes.count(other => other.overlaps(box)) == 1)
    expect not tab.overflows_horizontally(css(".clock"))

    // This fails if anything else would get the click, even something that can't be seen.
    for label in tab.texts(css("button:not(.icon)")) + icon_buttons { tab.hover(label) }
    places.push(tab.bounding_box(css(".tools")))
  }

  places
}

test "the day's buttons stay put and in reach from morning to the inspection, in any window" {
  set_time_limit(32m)
  tab = open_with_gran()
  in_the_morning = places_of_tools(tab)
  tab.click("Gran")
  tab.click("Hurry")
  for text in ["Bring it all in", "It's raining!", "Try again"] {
    expect becomes_true(60s, () => tab.is_visible(text))
    tab.press("p")
    expect places_of_tools(tab) == in_the_morning
    tab.press("p")
  }
}

test "on a small phone, no button covers a sock that hangs against the high line's post" {
  set_time_limit(8m)
  tab = open_on(:monday)
  while chosen_name(tab) != "Left sock" { press(tab, "n") }
  press(tab, "right ".repeat(32) + "up escape")
  run_until(tab, 15, 5)
  for (width, height) in [(568, 320), (667, 375), (533, 320), (480, 320), (412, 420)] {
    tab.resize(width, height)
    press(tab, "escape")
    (x, y) = in_window(width, height, 109.5, 19.0)
    tab.point_at(css("canvas"), x, y)
    tab.pointer_down()
    tab.pointer_up()
    wait(200ms)
    expect chosen_name(tab) == "Left sock"
    expect tab.is_visible("Fold") and tab.is_visible("Bring in")

    buttons = tab.bounding_boxes(css(".top-bar button, .undo"))
    expect buttons.size == 11 and not buttons.any(box => could_cover_washing(box, width, height))

    // This fails if anything else would get the click.
    for label in ["Bring it all in", "Undo"] + tab.texts(css(".entry")) { tab.hover(label) }
  }
}

test "the rain's warning counts down from 3:00, when the red button comes, and is red from 3:30" {
  set_time_limit(8m)
  tab = open_on(:monday)
  for (hour, minute, warning, has_button, is_red) in [
    (14, 59, "Rain at four", false, false),
    (15, 0, "Rain in 60 min", true, false),
    (15, 29, "Rain in 31 min", true, false),
    (15, 30, "Rain in 30 min", true, true),
  ] {
    run_until(tab, hour, minute)
    expect tab.texts(css(".rain")) == [warning] and tab.is_visible("Bring it all in") == has_button
    expect tab.is_visible(css(".is-urgent .rain")) == is_red
  }
}
