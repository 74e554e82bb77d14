import json
import random
import test_tabs { BrowserTab, css, wait }
import ./helpers { commentary, joey_option, open_for_friends, open_page }
import ./rules/cup { Cup, FairCup }
import ./setup { Opponent }

fn saved_moves(tab: BrowserTab) -> List<Move> {
  stored = tab.stored(:local, "race") else return []
  json.decode<SavedRace>(stored).moves
}

fn open_against(opponent: Opponent) -> BrowserTab {
  if opponent == :friend { return open_for_friends() }
  tab = open_page()
  if opponent == :joey {
    for target in ["New race", joey_option, "Start"] { tab.click(target) }
  }

  tab
}

test "whatever is done in two tabs, no saved move is lost, every roll is played and the opponent stays"
    with test_tabs, Cup = FairCup {} {
  set_time_limit(240s)
  (opponent, name) = each((Opponent.boomer, "Boomer"), (:joey, "Joey"), (:friend, "Misty"))
  tabs = [open_against(opponent), open_page()]
  var generator = random.new(1), kept = List<Move>()
  for _ in 0..50 {
    tab = tabs[generator.below(2)]
    if generator.below(12) == 0 { tab.reload() }
    tab.press(["h", "h", "r", "1", "2", "3"][generator.below(6)])
    wait([50ms, 500ms, 1s, 3s][generator.below(4)])

    moves = saved_moves(tab)
    expect moves.size >= kept.size and moves[..kept.size] == kept
    expect moves.count(move => move is :roll(_)) == Cup.roll.calls.size
    expect tab.texts(css(".lane > strong")) == ["Rusty", name]
    kept = moves
  }

  wait(1m)
  expect kept.size > 15
  expect commentary(tabs[0]) == commentary(tabs[1])
  expect tabs[0].texts(css(".score")) == tabs[1].texts(css(".score"))
}
