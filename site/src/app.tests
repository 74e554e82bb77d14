// The page as a whole. Each part's own tests are beside that part.
import test_tabs { BrowserTab, css, open_tab, wait }
import ./helpers {
  LoadedCup, creek_ditches, ditches_in_editor, hop, open_page, rest, roll, triples,
}

with test_tabs

test "README.md's race on Creek goes as it says" with Cup = LoadedCup { rolls: triples([2, 4]) } {
  set_time_limit(120s)
  tab = open_tab("/?fence=20,3-7,10-13,15-19&name=Creek")
  wait(100ms)
  expect ditches_in_editor(tab) == creek_ditches and tab.is_visible("Going first wins 55.6%")
  tab.click("Save")
  expect tab.is_checked("Creek 20 posts")
  tab.click("Start")
  expect tab.is_visible("Rusty, roll to hop") and tab.is_visible("30% ditch risk")
  hop(tab)
  expect tab.is_visible("Rusty hopped 2 posts to post 2.") and tab.is_visible("Spring 2")
  hop(tab)
  expect tab.is_visible("Rusty hopped 6 posts to post 8.")
}

// Races Boomer along the longest fence with fair dice, resting whenever the risk is at its worst.
fn long_race_on_a_phone() -> BrowserTab {
  tab = open_page()
  tab.resize(360, 720)
  tab.click("New race")
  tab.type("Your kangaroo", "Woolloomooloo!")
  tab.click("Dingo Fence 100 posts")
  tab.click("Start")
  while tab.count(css("#afterward")) == 0 {
    expect not tab.overflows_horizontally(css("html"))
    if tab.is_disabled(css("#roll")) {
      wait(20s)
    } else if tab.is_enabled(css("#rest")) and tab.is_visible("58% ditch risk") {
      rest(tab)
    } else {
      roll(tab)
      dry = [1, 2, 3].first_where(n => tab.count(css(".die.wet:nth-of-type({n})")) == 0)
      tab.press("{dry else 1}")
      wait(1600ms)
    }
  }

  tab
}

test "a whole race fits a phone, and its review finds no fault with Boomer" {
  set_time_limit(240s)
  tab = long_race_on_a_phone()
  tab.click("Every gamble in figures")
  expect not tab.overflows_horizontally(css("html"))
  expect not tab.overflows_horizontally(css(".bars"))
  expect tab.count(css(".gamble.side-blue")) > 0 and tab.count(css(".side-blue.faulted")) == 0
  expect tab.texts(css(".scorecard.side-blue dd"))[1..3].join(" ") == "0.0 0.0"
}

test "random clicks, keys and reloads break nothing" {
  set_time_limit(120s)
  open_page().run_random_steps(60)
}
