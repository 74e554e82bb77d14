import test_tabs { css, open_tab, wait }
import ./helpers { LoadedCup, commentary, hop, rest, roll }

with test_tabs

test "the page opens on a numbered fence, with its ditches and two kangaroos" {
  tab = open_tab("/")
  expect tab.texts(css(".post-number")) == List.filled_by(60, post => "{post}")
  expect tab.count(css(".ditch")) == 14 and tab.count(css(".racer")) == 2
}

test "each die says where it leads, and the kept one becomes the spring"
    with Cup = LoadedCup { rolls: [[1, 5, 4], [6, 1, 3]] } {
  tab = open_tab("/")
  expect tab.texts(css(".choices small")) == ["4% ditch risk", "after a hop"]
  expect tab.is_disabled(css("#rest"))
  roll(tab)
  expect commentary(tab) == ["Rusty rolled 1, 5 and 4.", "Rusty, keep a die"]
  expect tab.texts(css(".die strong")) == ["Post 1", "Ditch", "Post 4"]
  expect tab.count(css(".die:nth-of-type(2) circle")) == 5
  tab.click("Keep the 4: Post 4, then 30% risk")
  wait(1s)
  expect commentary(tab) == ["Rusty hopped 4 posts to post 4.", "Rusty, hop on or rest?"]
  expect tab.is_visible("Spring 4") and tab.count(css(".coil")) == 4
  expect tab.texts(css(".choices small")) == ["30% ditch risk", "save 4 posts"]
  expect tab.attribute(css(".racer.side-red"), "style") == "translate: 184px 298px;"

  roll(tab)
  expect tab.texts(css(".die strong")) == ["Ditch", "Post 9", "Ditch"]
  expect tab.is_disabled(css("#rest")) and tab.is_disabled(css("#roll"))
}

test "a rest passes the dice, and a ditch goes back to the last rest"
    with Cup = LoadedCup { rolls: [[6, 1, 1], [3, 5, 3], [4, 1, 1], [2, 1, 1]] } {
  tab = open_tab("/")
  hop(tab)
  rest(tab)
  expect commentary(tab) == ["Rusty rested at post 6.", "Misty, roll to hop"]
  roll(tab)
  expect commentary(tab)[1] == "All ditches! Misty, pick your splash"
  tab.click("Keep the 5: Ditch, back to 0")
  wait(2s)
  expect commentary(tab)[0] == "Splash! Misty hit the ditch at post 5 and is back at the start."
  expect tab.is_visible("No spring")
  hop(tab)
  expect commentary(tab)[0] == "Rusty hopped 4 posts to post 10."
  hop(tab)
  expect commentary(tab)[0] == "Splash! Rusty hit the ditch at post 16 and is back at post 6."
}

test "a double click rolls once, and hops once"
    with Cup = LoadedCup { rolls: [[2, 4, 6], [1, 1, 1]] } {
  tab = open_tab("/")
  tab.double_click(css("#roll"))
  wait(1s)
  tab.double_click(css(".die:first-of-type"))
  wait(3s)
  expect commentary(tab)[0] == "Rusty hopped 2 posts to post 2." and Cup.roll.calls.size == 1
}

test "the picture and the lanes show the reach, the last rest and what's at stake"
    with Cup = LoadedCup { rolls: [[6, 1, 1], [2, 1, 1], [4, 1, 1], [1, 1, 3]] } {
  tab = open_tab("/")
  for _ in 0..2 {
    hop(tab)
    rest(tab)
  }

  hop(tab)
  expect tab.texts(css(".score")) == ["10 / 60", "2 / 60"]
  expect tab.attribute(css(".side-red .saved"), "width") == "6"
  expect tab.attribute(css(".side-red .reached"), "width") == "10"
  expect tab.attribute(css(".flag.side-red"), "transform") == "translate({6 * 46} 230)"
  expect tab.name_of(css(".scene"))
    == "The fence at post 10. Ditches just ahead: 11, 12, 13, 14, 16, 17, 18, 21."

  // With a spring of 4, the faces lead to posts 15 to 20. The 2, the 3 and the 4 are ditches.
  expect tab.count(css(".reach.wet circle")) == 2 + 3 + 4
  roll(tab)
  expect tab.count(css(".arc")) == 2
  expect tab.attribute(css(".reach:not(.wet):not(.missed) .face"), "transform")
    == "translate({15 * 46} 375)"
}
