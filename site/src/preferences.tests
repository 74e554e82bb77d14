import test_tabs { css, wait }
import ./helpers { LoadedCup, hop, open_page, rest, roll, start_race, triples, winning_run }
import ./rules/cup { Cup }

with test_tabs

test "the odds show only when they're asked for" with Cup = LoadedCup { rolls: [[6, 4, 3]] } {
  tab = open_page()
  roll(tab)
  expect tab.texts(css(".die small")) == ["then 58% risk", "then 30% risk", "back to 0"]
  tab.click("Show the odds")
  tab.reload()
  expect tab.texts(css(".die small")) == ["wins 53.5%", "wins 51.1%", "back to 0"]
  tab.press("1")
  wait(1s)
  expect tab.texts(css(".choices small"))
    == ["58% ditch risk", "wins 53.5%", "save 6 posts", "wins 44.9%"]
}

test "sound is off at first, and a race with every sound plays through"
    with Cup = LoadedCup { rolls: triples([3, 1]) + winning_run } {
  set_time_limit(120s)
  tab = start_race(:friend)
  expect not tab.is_checked("Sound")
  tab.click("Sound")
  hop(tab)
  hop(tab)
  rest(tab)
  for _ in winning_run { hop(tab) }

  expect tab.is_visible("Rusty wins!") and tab.browser_messages().is_empty()
}

test "Sound and Show the odds are separate, the same in every tab, and kept after a reload" {
  (first, second) = (open_page(), open_page())
  first.click("Sound")
  expect second.is_checked("Sound") and not second.is_checked("Show the odds")
  second.click("Show the odds")
  first.reload()
  expect first.is_checked("Sound") and first.is_checked("Show the odds")
}
