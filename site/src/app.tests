import test_tabs { BrowserTab, becomes_true, css, wait }
import ./helpers {
  LoadedCup, commentary, hop, open_page, rest, roll, start_race, triples, winning_run,
}

with test_tabs

test "the page opens on a numbered fence, with its ditches and two kangaroos" {
  tab = open_page()
  expect tab.texts(css(".post-number")) == List.filled_by(60, post => "{post}")
  expect tab.count(css(".ditch")) == 14 and tab.count(css(".racer")) == 2
}

test "ditches are drawn under the posts that they're at" {
  tab = open_page()
  banks = tab.bounding_boxes(css(".bank"))
  var over_water = List<Int>()
  for post, tag in tab.bounding_boxes(css(".tag"))[..20] {
    middle = tag.x + tag.width / 2.0
    if banks.any(bank => bank.x < middle < bank.x + bank.width) { over_water.push(post) }
  }

  expect over_water == [3, 5, 7, 8, 11, 12, 13, 14, 16, 17, 18]
  fourth = css(".strip rect:nth-of-type(4)")
  expect tab.attribute(fourth, "x") == "11" and tab.attribute(fourth, "width") == "4"
}

test "each die says where it leads, and the kept one becomes the spring"
    with Cup = LoadedCup { rolls: [[1, 5, 4], [6, 1, 3]] } {
  tab = start_race(:friend)
  expect tab.texts(css(".choices small")) == ["4% ditch risk", "after a hop"]
  expect tab.is_disabled(css("#rest"))
  roll(tab)
  expect commentary(tab) == ["Rusty rolled 1, 5 and 4.", "Rusty, keep a die"]
  expect tab.texts(css(".die strong")) == ["Post 1", "Ditch", "Post 4"]
  expect tab.count(css(".die:nth-of-type(2) circle")) == 5
  tab.click("Keep the 4: Post 4, then 30% risk")
  wait(1s)
  expect commentary(tab) == ["Rusty hopped 4 posts to post 4.", "Rusty, hop on or rest?"]
  expect tab.is_visible("Spring 4") and tab.count(css(".coil")) == 4
  expect tab.texts(css(".choices small")) == ["30% ditch risk", "save 4 posts"]
  expect tab.attribute(css(".racer.side-red"), "style") == "translate: 184px 298px;"

  roll(tab)
  expect tab.texts(css(".die strong")) == ["Ditch", "Post 9", "Ditch"]
  expect tab.is_disabled(css("#rest")) and tab.is_disabled(css("#roll"))
}

test "a rest passes the dice, and a ditch goes back to the last rest"
    with Cup = LoadedCup { rolls: [[6, 1, 1], [3, 5, 3], [4, 1, 1], [2, 1, 1]] } {
  tab = start_race(:friend)
  hop(tab)
  rest(tab)
  expect commentary(tab) == ["Rusty rested at post 6.", "Misty, roll to hop"]
  roll(tab)
  expect commentary(tab)[1] == "All ditches! Misty, pick your splash"
  tab.click("Keep the 5: Ditch, back to 0")
  wait(2s)
  expect commentary(tab)[0] == "Splash! Misty hit the ditch at post 5 and is back at the start."
  expect tab.is_visible("No spring")
  hop(tab)
  expect commentary(tab)[0] == "Rusty hopped 4 posts to post 10."
  hop(tab)
  expect commentary(tab)[0] == "Splash! Rusty hit the ditch at post 16 and is back at post 6."
}

test "a double click rolls once, and hops once"
    with Cup = LoadedCup { rolls: [[2, 4, 6], [1, 1, 1]] } {
  tab = start_race(:friend)
  tab.double_click(css("#roll"))
  wait(1s)
  tab.double_click(css(".die:first-of-type"))
  wait(3s)
  expect commentary(tab)[0] == "Rusty hopped 2 posts to post 2." and Cup.roll.calls.size == 1
}

test "the picture and the lanes show the reach, the last rest and what's at stake"
    with Cup = LoadedCup { rolls: [[6, 1, 1], [2, 1, 1], [4, 1, 1], [1, 1, 3]] } {
  tab = start_race(:friend)
  for _ in 0..2 {
    hop(tab)
    rest(tab)
  }

  hop(tab)
  expect tab.texts(css(".score")) == ["10 / 60", "2 / 60"]
  expect tab.attribute(css(".side-red .saved"), "width") == "6"
  expect tab.attribute(css(".side-red .reached"), "width") == "10"
  expect tab.attribute(css(".flag.side-red"), "transform") == "translate({6 * 46} 230)"
  expect tab.name_of(css(".scene"))
    == "The fence at post 10. Ditches just ahead: 11, 12, 13, 14, 16, 17, 18, 21."

  // With a spring of 4, the faces lead to posts 15 to 20. The 2, the 3 and the 4 are ditches.
  expect tab.count(css(".reach.wet circle")) == 2 + 3 + 4
  roll(tab)
  expect tab.count(css(".arc")) == 2
  expect tab.attribute(css(".reach:not(.wet):not(.missed) .face"), "transform")
    == "translate({15 * 46} 375)"
}

test "the rival takes its own turn, and rests when that's its better chance"
    with Cup = LoadedCup { rolls: [[3, 3, 3], [3, 6, 5], [1, 2, 3], [3, 4, 3]] } {
  tab = open_page()
  hop(tab)
  expect commentary(tab)[1] == "Boomer's turn…" and tab.is_disabled(css("#roll"))
  expect becomes_true(2s, () => tab.is_visible("Boomer is picking a die…"))
  wait(500ms)
  expect tab.is_disabled(css(".die:first-of-type"))
  wait(30s)
  expect commentary(tab) == ["Boomer rested at post 22.", "Rusty, roll to hop"]
  expect Cup.roll.calls.size == 4 and tab.is_focused(css("#roll"))
}

test "the rival has to play a roll that's all ditches, and loses what it had at stake"
    with Cup = LoadedCup { rolls: [[3, 3, 3], [6, 6, 6], [1, 2, 4], [3, 3, 3]] } {
  tab = open_page()
  hop(tab)
  expect becomes_true(10s, () => tab.is_visible("Boomer rolled 1, 2 and 4."))
  if each(false, true) { tab.reload() }
  wait(10s)
  expect commentary(tab)[0] == "Splash! Boomer hit the ditch at post 16 and is back at the start."
  expect Cup.roll.calls.size == 3
}

test "a win ends the race, and the other side starts the rematch"
    with Cup = LoadedCup { rolls: winning_run } {
  set_time_limit(120s)
  tab = start_race(:friend)
  for _ in winning_run { hop(tab) }

  expect commentary(tab) == ["Rusty hopped 10 posts and is home.", "Rusty wins!"]
  expect tab.texts(css(".score")) == ["60 / 60", "0 / 60"] and tab.count(css("#roll")) == 0
  expect tab.count(css(".confetti.side-red")) == 1
  tab.click("Race again")
  expect commentary(tab) == ["The first kangaroo to reach post 60 wins.", "Misty, roll to hop"]
}

test "after a win, the picture's label says who's home"
    with Cup = LoadedCup { rolls: winning_run } {
  set_time_limit(120s)
  tab = open_page()
  for _ in winning_run { hop(tab) }

  expect tab.name_of(css(".board .scene")) == "Rusty is home."
  tab.reload()
  expect tab.name_of(css(".board .scene")) == "Rusty is home."
  expect tab.name_of(css(".moment .scene")).starts_with("The fence at post 42.")
  expect tab.count(css(".bar")) == 6 and tab.count(css(".bar.down")) == 1
}

test "a hop that ends right on the last post is home too"
    with Cup = LoadedCup { rolls: triples([6, 3, 6, 3, 6, 4, 4]) } {
  set_time_limit(120s)
  tab = open_page()
  for _ in 0..7 { hop(tab) }

  expect commentary(tab) == ["Rusty hopped 8 posts and is home.", "Rusty wins!"]
}

test "the rival starts its rematch by itself, and a reload remembers who went first"
    with Cup = LoadedCup { rolls: winning_run + triples([4]) } {
  set_time_limit(120s)
  tab = open_page()
  for _ in winning_run { hop(tab) }

  tab.click("Race again")
  wait(10s)
  expect commentary(tab) == ["Boomer rested at post 4.", "Rusty, roll to hop"]
  tab.reload()
  expect commentary(tab) == ["Boomer rested at post 4.", "Rusty, roll to hop"]
}

test "the setup changes nothing until it's started, and a blank name gets the usual one" {
  tab = start_race(:friend)
  tab.click("New race")
  tab.type("Your kangaroo", "Zed")
  tab.click("Dingo Fence 100 posts")
  tab.click("Cancel")
  expect tab.texts(css(".lane > strong, .score")) == ["Rusty", "0 / 60", "Misty", "0 / 60"]

  tab.click("New race")
  expect tab.value("Your kangaroo") == ""
  tab.type("Your kangaroo", "  ")
  tab.type("Your friend's", " Ada ")
  tab.click("Home Paddock 40 posts")
  tab.click("Start")
  expect tab.texts(css(".lane > strong, .score")) == ["Rusty", "0 / 40", "Ada", "0 / 40"]
}

test "a move that's in the air doesn't land in a new race"
    with Cup = LoadedCup { rolls: List.filled(3, [3, 3, 3]) } {
  set_time_limit(120s)
  tab = open_page()
  roll(tab)
  tab.click(css(".die:first-of-type"))

  // These catch Rusty hopping and sinking, and then Boomer thinking, rolling and hopping.
  wait(each(500ms, 1400ms, 2s, 2600ms, 4s))
  tab.click("New race")
  expect tab.is_visible("This ends the race that's under way.")
  tab.click("Start")
  roll(tab)
  wait(10s)
  expect commentary(tab)[0] == "Rusty rolled 3, 3 and 3."
  expect tab.is_enabled(css(".die:first-of-type"))
}

test "the keys make moves, but only a person's legal ones"
    with Cup = LoadedCup { rolls: [[1, 6, 2], [3, 4, 5]] } {
  tab = open_page()
  for key in ["r", "1", "h", "h", "r", "enter", "2"] {
    tab.press(key)
    wait(700ms)
  }

  expect commentary(tab)[0] == "Rusty hopped 6 posts to post 6."
  tab.press("r")
  expect becomes_true(2s, () => tab.is_visible("Boomer is picking a die…"))
  wait(500ms)
  tab.press("1")
  wait(4s)
  expect commentary(tab)[0] == "Boomer rested at post 4."
}

test "the odds show only when they're asked for" with Cup = LoadedCup { rolls: [[6, 4, 3]] } {
  tab = open_page()
  roll(tab)
  expect tab.texts(css(".die small")) == ["then 58% risk", "then 30% risk", "back to 0"]
  tab.click("Show the odds")
  tab.reload()
  expect tab.texts(css(".die small")) == ["wins 53.5%", "wins 51.1%", "back to 0"]
  tab.press("1")
  wait(1s)
  expect tab.texts(css(".choices small"))
    == ["58% ditch risk", "wins 53.5%", "save 6 posts", "wins 44.9%"]
}

test "sound is off at first, and a race with every sound plays through"
    with Cup = LoadedCup { rolls: triples([3, 1]) + winning_run } {
  set_time_limit(120s)
  tab = start_race(:friend)
  expect not tab.is_checked("Sound")
  tab.click("Sound")
  hop(tab)
  hop(tab)
  rest(tab)
  for _ in winning_run { hop(tab) }

  expect tab.is_visible("Rusty wins!") and tab.browser_messages().is_empty()
}

// Races the rival along the longest fence with fair dice, resting whenever the risk is at its
// worst.
fn long_race_on_a_phone() -> BrowserTab {
  tab = open_page()
  tab.resize(360, 720)
  tab.click("New race")
  tab.type("Your kangaroo", "Woolloomooloo!")
  tab.click("Dingo Fence 100 posts")
  tab.click("Start")
  while tab.count(css("#afterward")) == 0 {
    expect not tab.overflows_horizontally(css("html"))
    if tab.is_disabled(css("#roll")) {
      wait(20s)
    } else if tab.is_enabled(css("#rest")) and tab.is_visible("58% ditch risk") {
      rest(tab)
    } else {
      roll(tab)
      dry = [1, 2, 3].first_where(n => tab.count(css(".die.wet:nth-of-type({n})")) == 0)
      tab.press("{dry else 1}")
      wait(1600ms)
    }
  }

  tab
}

test "a whole race fits a phone, and its review finds no fault with the rival" {
  set_time_limit(240s)
  tab = long_race_on_a_phone()
  tab.click("Every gamble in figures")
  expect not tab.overflows_horizontally(css("html"))
  expect not tab.overflows_horizontally(css(".bars"))
  expect tab.count(css(".gamble.side-blue")) > 0 and tab.count(css(".side-blue.faulted")) == 0
  expect tab.texts(css(".scorecard.side-blue dd"))[1..3].join(" ") == "0.0 0.0"
}

test "random clicks, keys and reloads break nothing" {
  set_time_limit(120s)
  open_page().run_random_steps(60)
}
