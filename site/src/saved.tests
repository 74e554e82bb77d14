// Saving a race and loading it in one tab. logbook.tests has two tabs.
import test_tabs { becomes_true, css, wait }
import ./helpers {
  LoadedCup, broken_fences, commentary, creek, hop, open_page, rest, roll, saved_fence, start_race,
  triples,
}
import ./rules/cup { Cup }

with test_tabs

test "a reload keeps the race, and doesn't get anyone out of a bad roll"
    with Cup = LoadedCup { rolls: [[6, 1, 1], [1, 2, 4]] } {
  tab = start_race(:friend)
  hop(tab)
  tab.click(css("#roll"))
  tab.reload()
  expect commentary(tab) == ["Rusty rolled 1, 2 and 4.", "All ditches! Rusty, pick your splash"]
  expect tab.is_visible("Misty") and tab.is_visible("Spring 6")
}

test "a reload keeps a rest, a hop or a fall that's still being acted out"
    with Cup = LoadedCup { rolls: [[6, 1, 1], [3, 1, 1]] } {
  set_time_limit(120s)
  (key, expected) = each(
    ("r", "Rusty rested at post 6."),
    ("1", "Rusty hopped 9 posts to post 15."),
    ("2", "Splash! Rusty hit the ditch at post 13 and is back at the start."),
  )
  tab = start_race(:friend)
  hop(tab)
  if key != "r" { roll(tab) }
  told = commentary(tab)
  tab.press(key)
  wait(500ms)
  expect commentary(tab) == told  // The words don't run ahead of the picture.
  tab.reload()
  expect commentary(tab)[0] == expected
}

test "the rival carries on after a reload" with Cup = LoadedCup { rolls: triples([3, 4]) } {
  tab = open_page()
  hop(tab)
  wait(1s)
  tab.reload()
  wait(5s)
  expect commentary(tab) == ["Boomer rested at post 4.", "Rusty, roll to hop"]
}

test "a race is saved in the form that earlier versions of the page read"
    with Cup = LoadedCup { rolls: [[4, 5, 3]] } {
  tab = start_race(:boomer, :paddock)
  hop(tab)
  rest(tab)
  setup = `{"course":"paddock","opponent":"page","red_name":"","blue_name":"","first":"red"}`
  moves = `[{"roll":[4,5,3]},{"keep":0},"rest"]`
  expect tab.stored(:local, "race") == `{"lineup":` + setup + `,"moves":` + moves + `}`
}

test "a damaged save, or one with illegal moves, gives a fresh race" {
  tab = open_page()
  tab.store(
    :local,
    "race",
    each("nonsense", `{"moves":[{"roll":[9,9,9]}]}`, `{"moves":["rest",{"keep":1}]}`),
  )
  tab.reload()
  expect commentary(tab) == ["The first kangaroo to reach post 60 wins.", "Rusty, roll to hop"]
}

test "a race that was saved before people had their own fences still loads" {
  tab = open_page()
  setup = `{"course":"dingo","opponent":"friend","red_name":"Ada","blue_name":"","first":"red"}`
  tab.store(:local, "race", `{"lineup":` + setup + `,"moves":[{"roll":[1,2,6]}]}`)
  tab.reload()
  expect commentary(tab) == ["Ada rolled 1, 2 and 6.", "Ada, keep a die"]
  expect tab.texts(css(".fence-name, .score")) == ["Dingo Fence", "0 / 100", "0 / 100"]
}

test "a race that was saved before there was a Joey goes on against Boomer" {
  tab = open_page()
  setup = `{"course":"paddock","opponent":"page","red_name":"","blue_name":"","first":"red"}`
  moves = `[{"roll":[4,5,3]},{"keep":0},"rest",{"roll":[2,5,1]}]`
  tab.store(:local, "race", `{"lineup":` + setup + `,"moves":` + moves + `}`)
  tab.reload()
  expect commentary(tab) == ["Boomer rolled 2, 5 and 1.", "Boomer is picking a die…"]
  expect becomes_true(3s, () => tab.is_visible("Boomer hopped 5 posts to post 5."))
}

test "a saved race keeps a rest that Joey took against its chances" {
  tab = open_page()
  setup = `{"course":"paddock","opponent":"joey","red_name":"","blue_name":"","first":"blue"}`
  moves = `[{"roll":[4,4,4]},{"keep":0},"rest"]`
  tab.store(:local, "race", `{"lineup":` + setup + `,"moves":` + moves + `}`)
  tab.reload()
  expect commentary(tab) == ["Joey rested at post 4.", "Rusty, roll to hop"]
}

test "a save of a race on someone's own fence reads back from its text" (moves: List<Move>) {
  saved = SavedRace { setup: Setup { course: :own(creek()) }, moves }
  expect json.try_decode<SavedRace>(json.encode(saved)) == saved
}

fn race_on(fence: Str) -> Text {
  `{"lineup":{"course":{"own":` + fence + `}},"moves":[{"roll":[1,2,6]}]}`
}

test "a saved race on someone's own fence has that fence and its name" {
  tab = open_page()
  tab.store(:local, "race", race_on(saved_fence("Creek", "...~~~~~..~~~~.~~~~~")))
  tab.reload()
  expect tab.texts(css(".fence-name, .score")) == ["Creek", "0 / 20", "0 / 20"]
  expect tab.texts(css(".die strong")) == ["Post 1", "Post 2", "Ditch"]
  expect tab.count(css(".ditch")) == 3
}

test "a saved race on a fence that breaks the rules can't be read" {
  set_time_limit(120s)
  tab = open_page()
  for fence in broken_fences() {
    tab.store(:local, "race", race_on(fence))
    tab.reload()
    expect commentary(tab) == ["The first kangaroo to reach post 60 wins.", "Rusty, roll to hop"]
  }
}

test "a race goes on when its save is erased or damaged"
    with Cup = LoadedCup { rolls: triples([6, 3]) } {
  set_time_limit(120s)
  tab = open_page()
  hop(tab)
  tab.store(:local, "race", each(none, some("nonsense")))
  hop(tab)
  tab.reload()
  expect commentary(tab)[0] == "Rusty hopped 9 posts to post 15."
}

test "a race goes on when it can't be saved" with Cup = LoadedCup { rolls: triples([6, 3]) } {
  set_time_limit(120s)

  // Setting up for friends leaves an older save, which mustn't come back.
  tab = if each(false, true) { start_race(:friend) } else { open_page() }
  tab.set_storage_full(true)
  hop(tab)
  hop(tab)
  expect commentary(tab)[0] == "Rusty hopped 9 posts to post 15."
}
