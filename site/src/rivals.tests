// Races against Boomer and Joey on the page, and what keeps a race's rival the same.
import test_tabs { BrowserTab, becomes_true, css, wait }
import ./helpers {
  LoadedCup, commentary, creek, gamble_labels, hop, open_page, option_for, rest, saved_moves,
  start_race, triples, winning_run,
}
import ./rules/cup { Cup }
import ./rules/dice { Roll }
import ./setup { Opponent }

with test_tabs

// The place of each die that either side has kept, from 0 for the left one.
fn kept_slots(tab: BrowserTab) -> List<Int> {
  moves = saved_moves(tab) else panic("the race wasn't saved")
  moves.filter_map(move => if move is :keep(slot) { Int(slot) } else { none })
}

test "Boomer takes its own turn, and rests when that's its better chance"
    with Cup = LoadedCup { rolls: [[3, 3, 3], [3, 6, 5], [1, 2, 3], [3, 4, 3]] } {
  tab = open_page()
  hop(tab)
  expect commentary(tab)[1] == "Boomer's turn…" and tab.is_disabled(css("#roll"))
  expect becomes_true(2s, () => tab.is_visible("Boomer is picking a die…"))
  wait(500ms)
  expect tab.is_disabled(css(".die:first-of-type"))
  wait(30s)
  expect commentary(tab) == ["Boomer rested at post 22.", "Rusty, roll to hop"]
  expect Cup.roll.calls.size == 4 and tab.is_focused(css("#roll"))
}

test "Boomer has to play a roll that's all ditches, and loses what it had at stake"
    with Cup = LoadedCup { rolls: [[3, 3, 3], [6, 6, 6], [1, 2, 4], [3, 3, 3]] } {
  tab = open_page()
  hop(tab)
  expect becomes_true(10s, () => tab.is_visible("Boomer rolled 1, 2 and 4."))
  if each(false, true) { tab.reload() }
  wait(10s)
  expect commentary(tab)[0] == "Splash! Boomer hit the ditch at post 16 and is back at the start."
  expect Cup.roll.calls.size == 3
}

test "Boomer starts its rematch by itself, and a reload remembers who went first"
    with Cup = LoadedCup { rolls: winning_run + triples([4]) } {
  set_time_limit(120s)
  tab = open_page()
  for _ in winning_run { hop(tab) }

  tab.click("Race again")
  wait(10s)
  expect commentary(tab) == ["Boomer rested at post 4.", "Rusty, roll to hop"]
  tab.reload()
  expect commentary(tab) == ["Boomer rested at post 4.", "Rusty, roll to hop"]
}

test "a rival that's free to rest is said to be weighing it up"
    with Cup = LoadedCup { rolls: triples([3, 4]) } {
  tab = open_page()
  hop(tab)
  expect becomes_true(5s, () => tab.is_visible("Boomer is weighing it up…"))
  expect commentary(tab) == ["Boomer hopped 4 posts to post 4.", "Boomer is weighing it up…"]
  wait(5s)
  expect commentary(tab)[0] == "Boomer rested at post 4."
}

test "on Creek, Joey takes short hops, rests at a risk of 58% and gets home"
    with Cup = LoadedCup {
      rolls: [[5, 6, 4], [2, 4, 3], [1, 5, 4], [4, 6, 5], [6, 4, 3], [1, 4, 1]],
    } {
  set_time_limit(120s)
  tab = start_race(:joey, :own(creek()))
  hop(tab, slot: 1)
  expect commentary(tab)[1] == "Joey's turn…" and tab.is_disabled(css("#roll"))
  wait(30s)
  expect commentary(tab) == ["Joey rested at post 8.", "Rusty, roll to hop"]
  hop(tab)
  wait(30s)
  expect commentary(tab) == ["Joey hopped 7 posts and is home.", "Joey wins!"]
  expect kept_slots(tab) == [1, 0, 2, 0, 0, 0]
  expect gamble_labels(tab) == [
    "1. Joey at post 2: Worth it",
    "2. Joey at post 8: Wise rest",
    "3. Joey at post 14: Worth it",
  ]
  tab.click("2. Joey at post 8: Wise rest")
  expect tab.has_text(css(".account p"), "a ditch risk of 58%, Joey rested.")
}

test "when all three are ditches, Joey keeps the first of the smallest"
    with Cup = LoadedCup { rolls: [[5, 6, 4], [6, 3, 3]] } {
  set_time_limit(120s)
  tab = start_race(:joey, :own(creek()))
  hop(tab, slot: 1)
  wait(30s)
  expect commentary(tab)[0] == "Splash! Joey hit the ditch at post 3 and is back at the start."
  expect kept_slots(tab) == [1, 1]
}

test "Joey hops on unless the risk is over half and its chances favor resting"
    with Cup = LoadedCup { rolls: [[3, 3, 3], [4, 4, 4], [1, 3, 5], [6, 5, 4], [2, 1, 6]] } {
  set_time_limit(120s)
  tab = start_race(:joey, :paddock)
  hop(tab)

  // Hopping is better at post 4, and resting at post 19.
  for (posts, post, risk) in [(4, 4, 58), (7, 11, 30), (8, 19, 30), (6, 25, 58)] {
    expect becomes_true(5s, () => tab.is_visible("Joey hopped {posts} posts to post {post}."))
    expect tab.texts(css("#roll small")) == ["{risk}% ditch risk"]
  }

  wait(30s)
  expect commentary(tab) == ["Joey rested at post 25.", "Rusty, roll to hop"]
}

const paddock_rolls: List<Roll> = [
  [4, 5, 3],
  [2, 5, 1],
  [2, 3, 2],
  [2, 5, 3],
  [3, 6, 6],
  [3, 4, 5],
  [2, 5, 4],
  [4, 5, 3],
  [4, 6, 5],
]

// Rusty rests at post 4 of the Home Paddock, and the rival's first roll is showing.
fn begin_on_paddock(opponent: Opponent, name: Str) -> BrowserTab {
  tab = start_race(opponent, :paddock)
  hop(tab)
  rest(tab)
  expect becomes_true(2s, () => tab.is_visible("{name} rolled 2, 5 and 1."))
  tab
}

fn finish_against_joey(tab: BrowserTab) {
  wait(30s)
  expect commentary(tab) == ["Joey rested at post 25.", "Rusty, roll to hop"]
  hop(tab, slot: 2)
  wait(30s)
  expect commentary(tab) == ["Joey hopped 10 posts and is home.", "Joey wins!"]
  expect gamble_labels(tab) == [
    "1. Rusty at post 4: Too careful",
    "2. Joey at post 1: Got away with it",
    "3. Joey at post 4: Worth it",
    "4. Joey at post 11: Worth it",
    "5. Joey at post 19: Got away with it",
    "6. Joey at post 25: Wise rest",
    "7. Joey at post 30: Worth it",
  ]
  expect tab.texts(css(".scorecard.side-blue :is(h3, dd)"))
    == ["Joey", "4 of 6", "−11.8", "−0.9", "+42.2"]
}

test "Joey's mistakes show in the chart and on its scorecard"
    with Cup = LoadedCup { rolls: paddock_rolls } {
  set_time_limit(120s)
  tab = begin_on_paddock(:joey, "Joey")
  finish_against_joey(tab)
  tab.click("Every gamble in figures")
  expect not tab.screen().contains("Boomer")
}

test "from the roll where Joey keeps the 1, Boomer keeps the 5"
    with Cup = LoadedCup { rolls: paddock_rolls } {
  set_time_limit(120s)
  tab = begin_on_paddock(:boomer, "Boomer")
  expect becomes_true(3s, () => tab.is_visible("Boomer hopped 5 posts to post 5."))
}

test "a cancelled New race, a reload, a second tab and Race again all keep Joey"
    with Cup = LoadedCup { rolls: paddock_rolls + [[2, 5, 1]] } {
  set_time_limit(120s)
  tab = begin_on_paddock(:joey, "Joey")
  for target in ["New race", option_for(:boomer), "Cancel"] { tab.click(target) }
  tab.reload()
  expect commentary(tab) == ["Joey rolled 2, 5 and 1.", "Joey is picking a die…"]
  wait(300ms)
  second = open_page()
  expect second.texts(css(".lane > strong")) == ["Rusty", "Joey"]
  finish_against_joey(tab)
  expect commentary(second) == commentary(tab)

  tab.click("Race again")
  expect commentary(tab)[1] == "Joey's turn…" and commentary(second)[1] == "Joey's turn…"
  tab.click("New race")
  expect tab.is_checked(option_for(:joey))

  // Joey plays on as Joey, whoever is picked in front of it.
  tab.click(option_for(:boomer))
  expect becomes_true(4s, () => commentary(tab)[0] == "Joey hopped 1 post to post 1.")
}
