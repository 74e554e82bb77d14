import test_tabs { BoundingBox, css, wait }
import ./helpers {
  LoadedCup, comeback, commentary, hop, open_page, race_to_mistys_last_hop, rest, roll, start_race,
  triples, winning_run,
}
import ./rules/cup { Cup }

with test_tabs

test "each die says where it leads, and the kept one becomes the spring"
    with Cup = LoadedCup { rolls: [[1, 5, 4], [6, 1, 3]] } {
  tab = start_race(:friend)
  expect tab.texts(css(".choices small")) == ["4% ditch risk", "after a hop"]
  expect tab.is_disabled(css("#rest"))
  roll(tab)
  expect commentary(tab) == ["Rusty rolled 1, 5 and 4.", "Rusty, keep a die"]
  expect tab.texts(css(".die strong")) == ["Post 1", "Ditch", "Post 4"]
  expect tab.count(css(".die:nth-of-type(2) circle")) == 5
  tab.click("Keep the 4: Post 4, then 30% risk")
  wait(1s)
  expect commentary(tab) == ["Rusty hopped 4 posts to post 4.", "Rusty, hop on or rest?"]
  expect tab.is_visible("Spring 4") and tab.count(css(".coil")) == 4
  expect tab.texts(css(".choices small")) == ["30% ditch risk", "save 4 posts"]
  expect tab.attribute(css(".racer.side-red"), "style") == "translate: 184px 298px;"

  roll(tab)
  expect tab.texts(css(".die strong")) == ["Ditch", "Post 9", "Ditch"]
  expect tab.is_disabled(css("#rest")) and tab.is_disabled(css("#roll"))
}

test "a double click rolls once, and hops once"
    with Cup = LoadedCup { rolls: [[2, 4, 6], [1, 1, 1]] } {
  tab = start_race(:friend)
  tab.double_click(css("#roll"))
  wait(1s)
  tab.double_click(css(".die:first-of-type"))
  wait(3s)
  expect commentary(tab)[0] == "Rusty hopped 2 posts to post 2." and Cup.roll.calls.size == 1
}

test "turning on the odds by keyboard as a hop lands doesn't take the next gamble"
    with Cup = LoadedCup { rolls: triples([6, 1]) } {
  tab = open_page()
  roll(tab)
  tab.press("1")
  tab.focus("Show the odds")
  wait(700ms)
  tab.press("space")
  expect commentary(tab)[1] == "Rusty, hop on or rest?" and tab.is_checked("Show the odds")
}

test "no move, by either side, takes the focus from a control in the masthead"
    with Cup = LoadedCup { rolls: triples([3, 4]) + winning_run } {
  set_time_limit(120s)
  tab = open_page()
  for at in 0..=winning_run.size {
    control = ["Sound", "Show the odds", "New race"][at % 3]
    for key in ["h", "1"] {
      tab.press(key)
      tab.focus(control)
      wait(8s)
      expect tab.is_focused(control)
    }
  }

  expect tab.is_visible("Rusty wins!")
}

test "the focus leads through a race, so that Enter and Tab can play it"
    with Cup = LoadedCup { rolls: winning_run } {
  set_time_limit(120s)
  tab = open_page()
  for _ in winning_run {
    for key in ["enter", "tab", "enter"] {
      tab.press(key)
      wait(700ms)
    }
  }

  expect tab.is_focused("See the gambles")
}

test "the rival's turn doesn't disturb someone who's setting up a race"
    with Cup = LoadedCup { rolls: triples([3, 4]) } {
  set_time_limit(120s)
  tab = open_page()
  hop(tab)
  tab.click("New race")
  tab.focus("Your kangaroo")
  wait(10s)
  expect tab.is_focused("Your kangaroo") and Cup.roll.calls.size == 2
}

test "a die that reaches the finish says that it wins the race"
    with Cup = LoadedCup { rolls: comeback } {
  set_time_limit(120s)
  tab = race_to_mistys_last_hop()
  roll(tab)
  expect tab.texts(css(".die strong")) == ["Home!", "Home!", "Home!"]
  expect tab.texts(css(".die small")) == ["wins the race", "wins the race", "wins the race"]
}

// Rusty ends up at post 52, where a hop wins 99.954% of races.
test "a hop that can still lose isn't shown as certain to win"
    with Cup = LoadedCup { rolls: triples([6, 3, 6, 3, 6, 2, 2, 1, 4, 6]) } {
  set_time_limit(120s)
  tab = start_race(:friend)
  for hops in [5, 1] {
    for _ in 0..hops { hop(tab) }
    rest(tab)
  }

  for _ in 0..3 { hop(tab) }
  tab.click("Show the odds")
  expect tab.texts(css("#roll small")) == ["<1% ditch risk", "wins >99.9%"]

  hop(tab)
  tab.click(css(".gamble:last-of-type"))
  tab.click("Every gamble in figures")
  expect tab.texts(css(".moment b"))[0] == "wins >99.9%"
  expect tab.texts(css("tbody tr:last-of-type td"))[5] == ">99.9%"
}

fn are_apart(boxes: [BoundingBox]) -> Bool {
  boxes.all(box => boxes.count(other => box.overlaps(other)) == 1)
}

test "the risks under the dice can be read on a small phone"
    with Cup = LoadedCup { rolls: [[6, 4, 6]] } {
  tab = open_page()
  tab.resize(360, 720)
  roll(tab)
  expect are_apart(tab.bounding_boxes(css(".die small")))
}

test "at any width, no words in the controls overlap, and a roll doesn't shift the buttons"
    with Cup = LoadedCup { rolls: [[6, 4, 6]] } {
  set_time_limit(120s)
  widths = [320, 340, 360, 390, 420, 440, 700, 1001, 1280]
  tab = open_page()
  var places = List<BoundingBox>()
  for width in widths {
    tab.resize(width, 1200)
    places.push(tab.bounding_box(css("#roll")))
  }

  roll(tab)
  for shows_odds in [false, true] {
    if shows_odds { tab.click("Show the odds") }
    for at, width in widths {
      tab.resize(width, 1200)
      expect are_apart(tab.bounding_boxes(css(".controls :is(strong, small)")))
      expect tab.bounding_box(css("#roll")) == places[at]
    }
  }
}
