// Tests of what's kept, in which whole days are played on the page.
import test_tabs { BrowserTab, becomes_true, css, wait }
import ./browsing { minute_shown, open_page, press_at_once, read_board }
import ./handling { Handling }
import ./playing { Move, held_back, owners_moves }
import ./rules/week { Weekday }

with test_tabs

// At four frames a second, a hurried frame is exactly two and a half minutes.
const frame = 250ms

// The page is paused before its first step, with Gran sent away.
fn open_paused(saved: Str? = none) -> BrowserTab {
  tab = open_page(frame_rate: 4, saved: saved)
  press_at_once(tab, "p g h")
  wait(frame * 2)
  tab
}

fn saved_monday(best: Str) -> Text { `{"by_day":[["monday",` + best + `]]}` }

fn day_shown(tab: BrowserTab) -> Text { tab.texts(css(".clock h1"))[0] }

fn day_after_reload(tab: BrowserTab) -> Text {
  tab.reload()
  tab.press("p")
  wait(frame * 2)
  day_shown(tab)
}

table key_for(how: Handling) -> Str {
  :fold     => "f"
  :peg_out  => "o"
  :bring_in => "i"
  else      => "b"
}

// Makes the moves from a clear start, and goes on until the inspection begins.
fn play_monday(tab: BrowserTab, moves: [Move]) {
  washing = Weekday.monday.washing()
  var chosen = -1
  for move in washing.map(item => Move { minute: 9 * 60, item, how: :put_in_wash }) + moves {
    if minute_shown(tab) < move.minute {
      tab.press("p")
      while minute_shown(tab) < move.minute { wait(frame) }
      tab.press("p")
    }

    while washing.get(chosen) != move.item {
      tab.press("n")
      chosen = (chosen + 1) % washing.size
    }

    tab.press(key_for(move.how))
  }

  tab.press("p")
  expect becomes_true(30s, () => tab.is_visible("Inspecting…"))
}

// The line above the stars, once they've been given.
fn headline(tab: BrowserTab) -> List<Text> {
  expect becomes_true(15s, () => not tab.is_visible("Inspecting…"))
  tab.texts(css(".stars b"))
}

test "a worse day in a second tab isn't a new best, and both tabs then open on Tuesday" {
  set_time_limit(12m)
  (first, second) = (open_paused(), open_paused())
  moves = owners_moves(:monday)
  second.hide()
  play_monday(first, moves)
  expect headline(first) == ["Finished at 2:55", "New best!"]
    and first.count(css(".is-earned")) == 3
  first.hide()
  second.show()
  play_monday(second, held_back(moves, 15, 15))
  expect headline(second) == ["Finished at 3:15"] and second.count(css(".is-earned")) == 3
  first.show()
  for tab in [first, second] {
    expect day_after_reload(tab) == "Tuesday" and read_board(tab)[..2] == ["3 of 15", "3, 2:55"]
  }

  first.store(:local, "bests", "nonsense")
  expect day_after_reload(first) == "Monday" and read_board(first)[..2] == ["0 of 15", "0, None"]

  // A page that's still open doesn't forget what it knew.
  expect read_board(second)[..2] == ["3 of 15", "3, 2:55"]
}

test "if saving is refused, play goes on, and the best lasts until the page closes" {
  set_time_limit(8m)
  tab = open_paused()
  tab.set_storage_full(true)
  play_monday(tab, owners_moves(:monday))
  expect headline(tab) == ["Finished at 2:55", "New best!"] and tab.stored_keys(:local).is_empty()
  tab.click("On to Tuesday")
  wait(frame)
  expect day_shown(tab) == "Tuesday"

  // Another tab then manages to save a worse Monday, and a Tuesday.
  tab.set_storage_full(false)
  tab.press("d")
  expect tab.has_text(css(".week"), "won't save")
  tab.click("Close")
  tab.store(:local, "bests", `{"by_day":[["monday",{"stars":1}],["tuesday",{"stars":2}]]}`)
  wait(frame)
  expect read_board(tab)[..3] == ["5 of 15", "3, 2:55", "2, None"]
}

test "a result counts as the inspection begins, and replaces saved text that can't be read" {
  set_time_limit(8m)
  tab = open_paused(saved: "nonsense")
  play_monday(tab, owners_moves(:monday))
  expect day_after_reload(tab) == "Tuesday"
  expect tab.stored(:local, "bests") == saved_monday(`{"stars":3,"finished_at":895}`)
}

test "a best that was saved a moment ago by another tab isn't overwritten" {
  set_time_limit(8m)
  tab = open_paused()
  theirs = saved_monday(`{"stars":3,"finished_at":894}`)
  tab.store(:local, "bests", theirs, is_heard: false)
  play_monday(tab, owners_moves(:monday))
  expect headline(tab) == ["Finished at 2:55"] and tab.stored(:local, "bests") == theirs
}

test "saved bests that no day could have given aren't read" {
  set_time_limit(8m)
  (monday, opens_on) = each(
    (`{"stars":1}`, "Tuesday"),
    (`{"stars":0}`, "Monday"),
    (`{"stars":4,"finished_at":895}`, "Monday"),
    (`{"stars":3,"finished_at":-1}`, "Monday"),
  )
  expect day_shown(open_paused(saved: saved_monday(monday))) == opens_on
}

test "if two tabs save at the same moment, the best that was wiped out is saved again" {
  set_time_limit(8m)
  tab = open_paused(saved: saved_monday(`{"stars":3,"finished_at":895}`))
  tab.store(:local, "bests", `{"by_day":[["tuesday",{"stars":2}]]}`)
  wait(frame)
  expect day_after_reload(tab) == "Wednesday"
  expect read_board(tab)[..3] == ["5 of 15", "3, 2:55", "2, None"]

  // Clearing the browser's storage isn't undone in that way, and nor is nonsense that's JSON.
  for text in [none, some("\{}")] {
    tab.store(:local, "bests", text)
    wait(frame)
    expect tab.stored(:local, "bests") == text
  }

  expect day_after_reload(tab) == "Monday"
}
