import test_tabs { css, wait }
import ./helpers { LoadedCup, commentary, open_page, roll, triples }
import ./rules/cup { Cup }

with test_tabs

test "turning on the odds by keyboard as a hop lands doesn't take the next gamble"
    with Cup = LoadedCup { rolls: triples([6, 1]) } {
  tab = open_page()
  roll(tab)
  tab.press("1")
  tab.focus("Show the odds")
  wait(700ms)
  tab.press("space")
  expect commentary(tab)[1] == "Rusty, hop on or rest?" and tab.is_checked("Show the odds")
}
