import test_tabs { becomes_true, css, wait }
import ./helpers { LoadedCup, commentary, open_page, start_race, triples }
import ./rules/cup { Cup }

with test_tabs

test "the keys make moves, but only a person's legal ones"
    with Cup = LoadedCup { rolls: [[1, 6, 2], [3, 4, 5]] } {
  tab = open_page()
  for key in ["r", "1", "h", "h", "r", "enter", "2"] {
    tab.press(key)
    wait(700ms)
  }

  expect commentary(tab)[0] == "Rusty hopped 6 posts to post 6."
  tab.press("r")
  expect becomes_true(2s, () => tab.is_visible("Boomer is picking a die…"))
  wait(500ms)
  tab.press("1")
  wait(4s)
  expect commentary(tab)[0] == "Boomer rested at post 4."
}

test "H that's still held from the last roll doesn't take the next gamble"
    with Cup = LoadedCup { rolls: [[6, 1, 1], [1, 2, 4]] } {
  set_time_limit(120s)
  tab = start_race(:friend)
  tab.key_down("h")
  wait(450ms)
  tab.click(css(".die:first-of-type"))
  wait(700ms)
  tab.key_repeat("h")
  expect commentary(tab)[1] == "Rusty, hop on or rest?"
}

test "no key makes a move by repeating, at any point of a turn"
    with Cup = LoadedCup { rolls: triples([6, 3]) } {
  set_time_limit(120s)
  tab = start_race(:friend)
  tab.focus(css("#roll"))
  held = commands.map(command => Text(command.keys)) + ["enter"]

  // Each key goes down while a move is in the air, and repeats once the page is ready for the next.
  for pressed in ["h", "1", "r"] {
    tab.press(pressed)
    for key in held { tab.key_down(key) }
    wait(1s)
    told = commentary(tab)
    for key in held {
      tab.key_repeat(key)
      tab.key_up(key)
    }

    wait(1s)
    expect commentary(tab) == told
  }

  expect commentary(tab) == ["Rusty rested at post 6.", "Misty, roll to hop"]
}
