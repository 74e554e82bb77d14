import test_tabs { css, wait }
import ./helpers { LoadedCup, commentary, open_for_friends }
import ./rules/cup { Cup }

with test_tabs

test "H that's still held from the last roll doesn't take the next gamble"
    with Cup = LoadedCup { rolls: [[6, 1, 1], [1, 2, 4]] } {
  set_time_limit(120s)
  tab = open_for_friends()
  tab.key_down("h")
  wait(450ms)
  tab.click(css(".die:first-of-type"))
  wait(700ms)
  tab.key_repeat("h")
  expect commentary(tab)[1] == "Rusty, hop on or rest?"
}
