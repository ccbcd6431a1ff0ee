// Tests of the page's text and controls.
import test_tabs { css, role, wait }
import ./looking { open_garden, open_with_gran, point }
import ./status { Accounts, Status }
import ./world { Settings, World }

with test_tabs

test "the clock runs at two minutes a second, and can be paused and hurried" {
  set_time_limit(8m)
  tab = open_garden()
  wait(5s)
  expect tab.texts(css(".clock > *:not(progress)"))
    == ["Monday", "9:10", "Rain at four", "0 of 13 dry"]
  tab.click("Pause")
  wait(5s)
  expect tab.texts(role(:timer)) == ["9:10"]
  tab.click("Pause")
  tab.click("Hurry")
  wait(2s)
  expect tab.texts(role(:timer)) == ["9:30"]
}

test "the ledger under the lines gives the water in each place" {
  set_time_limit(8m)
  tab = open_garden()
  wait(15s)
  var world = World.new(:monday, Settings { is_gran_helping: false })
  world.step(15.3)
  Accounts { cloth, air, ground, blown_away } = Status.of(world).accounts
  expect tab.texts(css(".ledger li")) == [
    "Cloth {cloth.to_fixed(2)} L",
    "Air {air.to_fixed(2)}",
    "Ground {ground.to_fixed(2)}",
    "Blown away {blown_away.to_fixed(2)}",
  ]
}

test "Gran stops helping when the player picks something up" {
  set_time_limit(8m)
  tab = open_with_gran()
  expect tab.attribute("Gran", "aria-pressed") == "true"
  point(tab, 70.0, 25.0)
  tab.pointer_down()
  point(tab, 80.0, 25.0)
  wait(200ms)
  expect tab.attribute("Gran", "aria-pressed") == "false"
}
