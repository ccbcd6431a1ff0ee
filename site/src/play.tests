// Tests of the page's text and controls.
import test_tabs { BoundingBox, BrowserTab, becomes_true, css, role, wait }
import ./browsing { chosen_name, open_garden, open_on, open_with_gran, point, press, tap }
import ./controls { Settings }
import ./status { Accounts, Status }
import ./views/help
import ./windows { in_window, usual_windows }
import ./world { World }

with test_tabs

test "the clock runs at two minutes a second, and can be paused and hurried" {
  set_time_limit(8m)
  tab = open_garden()
  wait(5s)
  expect tab.texts(css(".clock > *:not(progress)"))
    == ["Monday", "9:10", "Rain at four", "0 of 13 dry"]
  tab.click("Pause")
  wait(5s)
  expect tab.texts(role(:timer)) == ["9:10"]
  tab.click("Pause")
  tab.click("Hurry")
  wait(2s)
  expect tab.texts(role(:timer)) == ["9:30"]
}

test "the ledger under the lines gives the water in each place" {
  set_time_limit(8m)
  tab = open_garden()
  wait(15s)
  var world = World.new(:monday, Settings { is_gran_helping: false })

  // The page also ran for 0.4 s as it opened. One tick more or less can change a rounded figure.
  world.step(15.4)
  Accounts { cloth, air, ground, blown_away } = Status.of(world).accounts
  expect tab.texts(css(".ledger li")) == [
    "Cloth {cloth.to_fixed(2)} L",
    "Air {air.to_fixed(2)}",
    "Ground {ground.to_fixed(2)}",
    "Blown away {blown_away.to_fixed(2)}",
  ]
}

test "Gran stops helping when the player picks something up" {
  set_time_limit(8m)
  tab = open_with_gran()
  expect tab.attribute("Gran", "aria-pressed") == "true" and tab.count(css(".can-grab")) == 0
  point(tab, 70.0, 25.0)
  wait(200ms)
  expect tab.count(css(".can-grab")) == 1
  tab.pointer_down()
  point(tab, 80.0, 25.0)
  wait(200ms)
  expect tab.attribute("Gran", "aria-pressed") == "false"
}

test "a chosen garment's card gives each layer, and its buttons fold it and bring it in" {
  set_time_limit(8m)
  tab = open_garden()
  tab.click("Hurry")
  tap(tab, 49.0, 52.0)
  expect chosen_name(tab) == "Spotted dress"
  expect becomes_true(30s, () => tab.is_visible("Front: a damp spot"))
  expect tab.texts(css(".garment-card li")).map(line => line.starts_with("Pockets: "))
    == [false, true, false]
  expect becomes_true(30s, () => tab.is_visible("1 of 13 dry"))
  wait(4s)
  expect tab.texts(css(".garment-card li")) == ["Front: dry", "Pockets: dry", "Back: dry"]

  tab.click("Fold")
  tab.click("Bring in")
  wait(200ms)
  expect tab.is_visible("Fold again") and tab.is_visible("Peg out")
}

test "the keys choose a garment and hang it, and the help lists them" {
  set_time_limit(8m)
  tab = open_garden()
  press(tab, "p n n")
  expect chosen_name(tab) == "Red shirt" and tab.is_visible("Peg out")
  expect tab.texts(css(".garment-card li"))
    == ["Front: 95% wet", "Pockets: 95% wet", "Back: 95% wet"]
  press(tab, "up")
  expect tab.is_visible("Bring in")
  tab.click("How to play")
  expect tab.is_visible("Hang it high")
}

test "the help explains Undo, the list, the stars and the week" {
  set_time_limit(8m)
  tab = open_garden()
  tab.click("How to play")
  expect tab.texts(css(".help h3")) == ["Undo", "The list", "Stars", "The week", "Keys"]
  expect tab.has_text(css(".help"), "Gran's day") and tab.has_text(css(".shortcuts"), "The week")
}

test "the day waits for the help to be read, and for the GPU to come back" {
  set_time_limit(8m)
  tab = open_garden()
  wait(5s)
  tab.click("How to play")
  wait(10s)
  tab.click("Back to the washing")
  expect tab.texts(role(:timer)) == ["9:10"]
  tab.lose_gpu(missing_for: 30s)
  expect becomes_true(10s, () => tab.is_visible("This page needs WebGPU."))
  expect becomes_true(40s, () => tab.is_visible("Monday"))
  expect tab.texts(role(:timer)) is ["9:10"] | ["9:11"]
}

test "in the last hour, one button brings everything in" {
  set_time_limit(8m)
  tab = open_garden()
  tab.click("Hurry")
  expect becomes_true(60s, () => tab.is_visible("Bring it all in"))
  expect tab.texts(role(:timer))[0].starts_with("3:0")
  tab.click("Bring it all in")
  wait(200ms)
  expect not tab.is_visible("Bring it all in")
  expect becomes_true(30s, () => tab.is_visible("6 dry, and 7 still wet."))
}

test "the clock, the buttons and the card fit a phone, and keep clear of each other" {
  set_time_limit(8m)
  tab = open_garden()
  tab.press("n")
  for (width, height) in [(360, 740), (800, 390)] {
    tab.resize(width, height)
    wait(200ms)
    panes = tab.bounding_boxes(css(".pane"))
    expect panes.size == 4 and not tab.overflows_horizontally(css(".clock"))
    expect panes.all(pane => pane.x >= 0.0 and pane.x + pane.width <= F64(width))
    expect panes.all(pane => panes.count(other => other.overlaps(pane)) == 1)
  }
}

test "on a phone held sideways, Bring it all in doesn't take the place of Hurry" {
  set_time_limit(8m)
  tab = open_garden()
  tab.resize(667, 375)
  tab.click("Hurry")
  hurry = tab.bounding_box("Hurry")
  expect becomes_true(60s, () => tab.is_visible("Bring it all in"))
  expect not tab.bounding_box("Bring it all in").overlaps(hurry)
}

const icon_buttons: List<Text> = ["Show the water", "Pause", "Hurry", "The week", "How to play"]

// Where the day's buttons are in each window, where nothing may be covered or cut off.
fn places_of_tools(tab: BrowserTab) -> List<BoundingBox> {
  var places = List<BoundingBox>()
  for (width, height) in usual_windows {
    tab.resize(width, height)
    wait(200ms)
    boxes = tab.bounding_boxes(css(".pane, .rush"))
    expect boxes.all(box => box.x >= 0.0 and box.x + box.width <= F64(width))
    expect boxes.all(box => boxes.count(other => other.overlaps(box)) == 1)
    expect not tab.overflows_horizontally(css(".clock"))

    // This fails if anything else would get the click, even something that can't be seen.
    for label in tab.texts(css("button:not(.icon)")) + icon_buttons { tab.hover(label) }
    places.push(tab.bounding_box(css(".tools")))
  }

  places
}

test "the day's buttons stay put and in reach from morning to the inspection, in any window" {
  set_time_limit(32m)
  tab = open_with_gran()
  in_the_morning = places_of_tools(tab)
  tab.click("Gran")
  tab.click("Hurry")
  for text in ["Bring it all in", "It's raining!", "Try again"] {
    expect becomes_true(60s, () => tab.is_visible(text))
    tab.press("p")
    expect places_of_tools(tab) == in_the_morning
    tab.press("p")
  }
}

test "Pause keeps the verdicts up when Gran would go on to the next day" {
  set_time_limit(8m)
  tab = open_with_gran()
  tab.click("Hurry")
  expect becomes_true(60s, () => tab.is_visible("Inspecting…"))
  tab.click("Pause")
  wait(20s)
  expect tab.is_visible("Dry to the last pocket!") and tab.count(css(".verdict")) == 13
}

test "holding P a little too long still pauses the day" {
  set_time_limit(8m)
  tab = open_garden()
  tab.key_down("p")
  tab.key_repeat("p")
  tab.key_up("p")
  wait(200ms)
  expect tab.attribute("Pause", "aria-pressed") == "true"
}

test "a key that's held acts once, though N goes on through the garments" {
  set_time_limit(8m)
  tab = open_with_gran()

  // Pause goes first, so that only the keys change what's shown.
  for command in help.keys.sorted_by(it => it.id != :pause) {
    tab.press("n")
    (_, unshifted) = command.keys.cut('+')
    key = unshifted else command.keys
    if unshifted is not none { tab.key_down("shift") }
    tab.key_down(key)
    wait(200ms)
    pressed = tab.screen()
    tab.key_repeat(key)
    tab.key_up(key)
    if unshifted is not none { tab.key_up("shift") }
    wait(200ms)
    expect (tab.screen() == pressed) == (command.id != :choose_next)
  }
}

test "someone with only a keyboard can put a garment's card away, and read the forecast again" {
  set_time_limit(8m)
  tab = open_with_gran()
  press(tab, "n")
  expect tab.is_visible("Sailor shirt") and tab.count(css(".hint")) == 0
  press(tab, "escape")
  expect tab.is_visible("Fair, with a steady breeze from the left.")
}

test "in a short window, the help opens at its top" {
  set_time_limit(8m)
  tab = open_with_gran()
  tab.resize(667, 375)
  tab.click("How to play")
  wait(1s)
  expect tab.bounding_box(css(".help h2")).y > tab.bounding_box(css(".help")).y
}

// Presses the White sheet, slips by this many pixels and lets go. Only a drag sends Gran away.
fn is_a_tap(tab: BrowserTab, width: Int, height: Int, across: F64, down: F64) -> Bool {
  tab.resize(width, height)
  tab.press("escape")
  (x, y) = in_window(width, height, 72.0, 25.0)
  tab.finger_down(css("canvas"), x, y)
  tab.finger_move(css("canvas"), x + across, y + down)
  tab.finger_up()
  wait(200ms)
  expect chosen_name(tab) == "White sheet"
  tab.attribute("Gran", "aria-pressed") == "true"
}

test "on a phone, a tap that slips by eight pixels is still a tap" {
  set_time_limit(8m)
  tab = open_with_gran()
  tab.press("p")
  expect is_a_tap(tab, 390, 800, 8.0, 0.0)
}

test "in any window, a tap may slip ten pixels any way, and a press that goes twenty is a drag" {
  set_time_limit(8m)
  tab = open_with_gran()
  tab.press("p")
  for (width, height) in usual_windows {
    for (across, down) in [(10.0, 0.0), (0.0, -10.0), (-6.0, 8.0)] {
      expect is_a_tap(tab, width, height, across, down)
    }

    expect not is_a_tap(tab, width, height, 0.0, 20.0)
    tab.press("up")
    tab.press("g")
    wait(2s)
  }
}

// The liters in these lines of the ledger, added up.
fn liters_in(lines: [Text]) -> F64 {
  lines.sum(line => line.words().list().filter_map(word => word.to_float())[0])
}

test "at seven past four, the card says that the rain is here, and how much has fallen" {
  set_time_limit(8m)
  tab = open_garden()
  tab.click("Hurry")
  expect becomes_true(60s, () => tab.is_visible("It's raining!"))
  tab.click("Hurry")
  expect becomes_true(10s, () => tab.texts(role(:timer)) == ["4:07"])
  expect tab.texts(css(".hint")) == ["The rain is here."]

  expect becomes_true(30s, () => tab.is_visible("0 dry, and 13 still wet."))
  places = tab.texts(css(".ledger li"))
  rained = liters_in(tab.texts(css(".rained")))
  expect places.size == 4 and rained > 2.0 and (liters_in(places) - 6.28 - rained).abs() < 0.03
}

test "at every frame of a day, the card is up to date and the ledger's total is accounted for" {
  set_time_limit(8m)
  tab = open_with_gran()
  if each(true, false) { tab.click("Gran") }
  tab.click("Hurry")
  while not tab.is_visible("Try again") {
    is_raining = tab.texts(role(:timer))[0].starts_with("4:")
    (hint, rained) = (tab.texts(css(".hint"))[0], tab.texts(css(".rained")))
    expect if is_raining { hint == "The rain is here." } else { hint.starts_with("Fair") }
    expect rained.size == if is_raining { 1 } else { 0 }

    // Each of the six figures is rounded to a hundredth.
    expect (liters_in(tab.texts(css(".ledger li"))) - 6.28 - liters_in(rained)).abs() < 0.03
    wait(200ms)
  }
}

test "a phone held sideways has Wednesday's warning, and the ledger's figures" {
  set_time_limit(8m)
  tab = open_on(:wednesday)
  tab.resize(667, 375)
  wait(200ms)
  expect tab.texts(role(:timer)) == ["9:00"]
  expect tab.texts(css(".hint b")) == ["The wind will turn around after noon."]
  expect tab.texts(css(".ledger li")).size == 4
}

test "no window leaves out any of the card's words, or has the card over the lowest hem" {
  set_time_limit(8m)
  tab = open_with_gran()
  for key in ["p", "g", "n"] {
    tab.press(key)
    tab.resize(1280, 800)
    wait(200ms)
    in_full = tab.texts(css(".lawn-card *"))
    for (width, height) in usual_windows {
      tab.resize(width, height)
      wait(200ms)
      expect tab.texts(css(".lawn-card *")) == in_full
      expect not tab.overflows_horizontally(css(".lawn-card"))

      // Jeans on the low line reach down to 63.
      card = tab.bounding_box(css(".lawn-card"))
      expect card.y >= in_window(width, height, 64.0, 63.0).1
        and card.y + card.height <= F64(height)
    }
  }
}

test "F is heard during a drag, and the sheet that's let go is folded and chosen" {
  set_time_limit(8m)
  tab = open_garden()
  tab.press("n")
  point(tab, 72.0, 25.0)
  tab.pointer_down()
  point(tab, 80.0, 35.0)
  tab.press("f")
  point(tab, 90.0, 50.0)
  tab.pointer_up()
  wait(1s)
  expect tab.is_visible("White sheet") and tab.is_visible("Fold again")

  // The shirt is still spread out, and the sheet is on the low line.
  tap(tab, 44.0, 22.0)
  expect tab.is_visible("Sailor shirt") and tab.is_visible("Fold")
  tap(tab, 90.0, 50.0)
  expect tab.is_visible("White sheet")
}
