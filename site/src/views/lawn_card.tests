// Tests of the card's forecast and its ledger.
import test_tabs { becomes_true, css, role, wait }
import ../browsing { open_garden, open_on, open_with_gran }
import ../controls { Settings }
import ../status { Accounts }
import ../windows { in_window, usual_windows }
import ../world { World }

with test_tabs

test "the ledger under the lines gives the water in each place" {
  set_time_limit(8m)
  tab = open_garden()
  wait(15s)
  var world = World.new(:monday, Settings { is_gran_helping: false })

  // The page also ran for 0.4 s as it opened. One step more or less can change a rounded figure.
  world.advance(15.4)
  Accounts { cloth, air, ground, blown_away } = Status.of(world).accounts
  expect tab.texts(css(".ledger li")) == [
    "Cloth {cloth.to_fixed(2)} L",
    "Air {air.to_fixed(2)}",
    "Ground {ground.to_fixed(2)}",
    "Blown away {blown_away.to_fixed(2)}",
  ]
}

// The liters in these lines of the ledger, added up.
fn liters_in(lines: [Text]) -> F64 {
  lines.sum(line => line.words().list().filter_map(word => word.to_float())[0])
}

test "at seven past four, the card says that the rain is here, and how much has fallen" {
  set_time_limit(8m)
  tab = open_garden()
  tab.click("Hurry")
  expect becomes_true(60s, () => tab.is_visible("It's raining!"))
  tab.click("Hurry")
  expect becomes_true(10s, () => tab.texts(role(:timer)) == ["4:07"])
  expect tab.texts(css(".hint")) == ["The rain is here."]

  expect becomes_true(30s, () => tab.is_visible("0 dry, and 13 still wet."))
  places = tab.texts(css(".ledger li"))
  rained = liters_in(tab.texts(css(".rained")))
  expect places.size == 4 and rained > 2.0 and (liters_in(places) - 6.28 - rained).abs() < 0.03
}

test "at every frame of a day, the card is up to date and the ledger's total is accounted for" {
  set_time_limit(8m)
  tab = open_with_gran()
  if each(true, false) { tab.click("Gran") }
  tab.click("Hurry")
  while not tab.is_visible("Try again") {
    is_raining = tab.texts(role(:timer))[0].starts_with("4:")
    (hint, rained) = (tab.texts(css(".hint"))[0], tab.texts(css(".rained")))
    expect if is_raining { hint == "The rain is here." } else { hint.starts_with("Fair") }
    expect rained.size == if is_raining { 1 } else { 0 }

    // Each of the six figures is rounded to a hundredth.
    expect (liters_in(tab.texts(css(".ledger li"))) - 6.28 - liters_in(rained)).abs() < 0.03
    wait(200ms)
  }
}

test "a phone held sideways has Wednesday's warning, and the ledger's figures" {
  set_time_limit(8m)
  tab = open_on(:wednesday)
  tab.resize(667, 375)
  wait(200ms)
  expect tab.texts(role(:timer)) == ["9:00"]
  expect tab.texts(css(".hint b")) == ["The wind will turn around after noon."]
  expect tab.texts(css(".ledger li")).size == 4
}

test "no window leaves out any of the card's words, or has the card over the lowest hem" {
  set_time_limit(8m)
  tab = open_with_gran()
  for key in ["p", "g", "n"] {
    tab.press(key)
    tab.resize(1280, 800)
    wait(200ms)
    in_full = tab.texts(css(".lawn-card *"))
    for (width, height) in usual_windows {
      tab.resize(width, height)
      wait(200ms)
      expect tab.texts(css(".lawn-card *")) == in_full
      expect not tab.overflows_horizontally(css(".lawn-card"))

      // Jeans on the low line reach down to 63.
      card = tab.bounding_box(css(".lawn-card"))
      expect card.y >= in_window(width, height, 64.0, 63.0).1
        and card.y + card.height <= F64(height)
    }
  }
}
