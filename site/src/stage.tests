import test_tabs { css, wait }
import ./helpers { LoadedCup, commentary, open_page, roll }
import ./rules/cup { Cup }

with test_tabs

test "a move that's in the air doesn't land in a new race"
    with Cup = LoadedCup { rolls: List.filled(3, [3, 3, 3]) } {
  set_time_limit(120s)
  tab = open_page()
  roll(tab)
  tab.click(css(".die:first-of-type"))

  // These catch Rusty hopping and sinking, and then Boomer thinking, rolling and hopping.
  wait(each(500ms, 1400ms, 2s, 2600ms, 4s))
  tab.click("New race")
  expect tab.is_visible("This ends the race that's under way.")
  tab.click("Start")
  roll(tab)
  wait(10s)
  expect commentary(tab)[0] == "Rusty rolled 3, 3 and 3."
  expect tab.is_enabled(css(".die:first-of-type"))
}
