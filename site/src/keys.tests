import test_tabs { css, wait }
import ./helpers { LoadedCup, commentary, start_race, triples }
import ./rules/cup { Cup }

with test_tabs

test "H that's still held from the last roll doesn't take the next gamble"
    with Cup = LoadedCup { rolls: [[6, 1, 1], [1, 2, 4]] } {
  set_time_limit(120s)
  tab = start_race(:friend)
  tab.key_down("h")
  wait(450ms)
  tab.click(css(".die:first-of-type"))
  wait(700ms)
  tab.key_repeat("h")
  expect commentary(tab)[1] == "Rusty, hop on or rest?"
}

test "no key makes a move by repeating, at any point of a turn"
    with Cup = LoadedCup { rolls: triples([6, 3]) } {
  set_time_limit(120s)
  tab = start_race(:friend)
  tab.focus(css("#roll"))
  held = commands.map(command => Text(command.keys)) + ["enter"]

  // Each key goes down while a move is in the air, and repeats once the page is ready for the next.
  for pressed in ["h", "1", "r"] {
    tab.press(pressed)
    for key in held { tab.key_down(key) }
    wait(1s)
    told = commentary(tab)
    for key in held {
      tab.key_repeat(key)
      tab.key_up(key)
    }

    wait(1s)
    expect commentary(tab) == told
  }

  expect commentary(tab) == ["Rusty rested at post 6.", "Misty, roll to hop"]
}
