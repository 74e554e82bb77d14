import random
import test_tabs { css, wait }
import ./helpers { commentary, open_page, saved_moves, start_race }
import ./rules/cup { Cup, FairCup }
import ./setup { Opponent }

test "whatever is done in two tabs, no saved move is lost, every roll is played and the opponent stays"
    with test_tabs, Cup = FairCup {} {
  set_time_limit(240s)
  (opponent, name) = each((Opponent.boomer, "Boomer"), (:joey, "Joey"), (:friend, "Misty"))

  // The page opens against Boomer by itself, so those tabs begin with nothing saved.
  tabs = [if opponent == :boomer { open_page() } else { start_race(opponent) }, open_page()]
  var generator = random.new(1), kept = List<Move>()
  for _ in 0..50 {
    tab = tabs[generator.below(2)]
    if generator.below(12) == 0 { tab.reload() }
    tab.press(["h", "h", "r", "1", "2", "3"][generator.below(6)])
    wait([50ms, 500ms, 1s, 3s][generator.below(4)])

    moves = saved_moves(tab) else []
    expect moves.size >= kept.size and moves[..kept.size] == kept
    expect moves.count(move => move is :roll(_)) == Cup.roll.calls.size
    expect tab.texts(css(".lane > strong")) == ["Rusty", name]
    kept = moves
  }

  wait(1m)
  expect kept.size > 15
  expect commentary(tabs[0]) == commentary(tabs[1])
  expect tabs[0].texts(css(".score")) == tabs[1].texts(css(".score"))
}
