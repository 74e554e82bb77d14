// One race in two tabs.
import json
import random
import test_tabs { css, wait }
import ./helpers { LoadedCup, commentary, hop, open_page, roll, saved_moves, start_race, triples }
import ./rules/cup { Cup, FairCup }
import ./setup { Opponent }

with test_tabs

test "two tabs that are pressed at the same time share one roll and one hop"
    with Cup = LoadedCup { rolls: [[2, 4, 6]] } {
  set_time_limit(120s)
  (first, second) = (open_page(), open_page())
  first.press("h")
  second.press("h")
  wait(450ms)
  first.press("1")
  second.press("3")
  wait(1s)
  for tab in [first, second] {
    expect commentary(tab)[0] == "Rusty hopped 2 posts to post 2."
  }
}

test "nobody can look at a roll in one tab, and then rest in another"
    with Cup = LoadedCup { rolls: [[6, 1, 1], [1, 2, 4]] } {
  set_time_limit(120s)
  first = start_race(:friend)
  hop(first)
  roll(open_page())
  first.press("r")
  wait(1s)
  expect commentary(first) == ["Rusty rolled 1, 2 and 4.", "All ditches! Rusty, pick your splash"]
}

test "a new race in another tab replaces one that's being acted out"
    with Cup = LoadedCup { rolls: triples([3]) } {
  set_time_limit(120s)
  first = open_page()
  roll(first)
  first.press("1")
  _ = start_race(:friend)
  expect first.is_visible("Misty") and first.is_enabled(css("#roll"))
  wait(10s)
  expect commentary(first) == ["The first kangaroo to reach post 60 wins.", "Rusty, roll to hop"]
}

test "a move in a forgotten tab doesn't wipe out the race"
    with Cup = LoadedCup { rolls: triples([6, 3, 6]) } {
  set_time_limit(120s)
  (forgotten, used) = (open_page(), open_page())
  hop(used)
  hop(used)
  used.close()
  roll(forgotten)
  forgotten.reload()
  expect forgotten.texts(css(".score b")) == ["15", "0"]
}

test "a tab that slept through another's moves catches up when it wakes" {
  tab = open_page()
  tab.hide()
  elsewhere = SavedRace { moves: [:roll([6, 6, 6]), :keep(0)] }
  tab.store(:local, "race", json.encode(elsewhere), is_heard: false)
  tab.show()
  expect tab.texts(css(".score b")) == ["6", "0"]
}

test "a second tab doesn't give the rival a second try"
    with Cup = LoadedCup { rolls: triples([3, 3, 4]) } {
  set_time_limit(120s)
  first = open_page()
  hop(first)
  second = open_page()
  wait(20s)
  expect commentary(second)[0] == "Splash! Boomer hit the ditch at post 3 and is back at the start."
  expect commentary(first) == commentary(second) and Cup.roll.calls.size == 2
}

test "the rival carries on in one tab when the other is closed"
    with Cup = LoadedCup { rolls: triples([3, 4]) } {
  set_time_limit(120s)
  (first, second) = (open_page(), open_page())
  hop(first)
  wait(1s)
  first.close()
  wait(10s)
  expect commentary(second) == ["Boomer rested at post 4.", "Rusty, roll to hop"]
}

test "whatever is done in two tabs, no saved move is lost, every roll is played and the opponent stays"
    with Cup = FairCup {} {
  set_time_limit(240s)
  (opponent, name) = each((Opponent.boomer, "Boomer"), (:joey, "Joey"), (:friend, "Misty"))

  // The page opens against Boomer by itself, so those tabs begin with nothing saved.
  tabs = [if opponent == :boomer { open_page() } else { start_race(opponent) }, open_page()]
  var generator = random.new(1), kept = List<Move>()
  for _ in 0..50 {
    tab = tabs[generator.below(2)]
    if generator.below(12) == 0 { tab.reload() }
    tab.press(["h", "h", "r", "1", "2", "3"][generator.below(6)])
    wait([50ms, 500ms, 1s, 3s][generator.below(4)])

    moves = saved_moves(tab) else []
    expect moves.size >= kept.size and moves[..kept.size] == kept
    expect moves.count(move => move is :roll(_)) == Cup.roll.calls.size
    expect tab.texts(css(".lane > strong")) == ["Rusty", name]
    kept = moves
  }

  wait(1m)
  expect kept.size > 15
  expect commentary(tabs[0]) == commentary(tabs[1])
  expect tabs[0].texts(css(".score")) == tabs[1].texts(css(".score"))
}
