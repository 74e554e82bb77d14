import json
import test_tabs { css }
import ../helpers { hops_of, open_page, triples }
import ../rules/design { Design }
import ../rules/fence { Fence }
import ../rules/race { Side }
import ../saved { SavedRace }
import ../setup { Opponent, Setup }

test "whoever wins, and by however much, no label or text tells of a post past the fence"
    with test_tabs {
  set_time_limit(120s)
  (opponent, first, winner) = each(
    (Opponent.boomer, Side.red, "Zed"),
    (:boomer, :blue, "Boomer"),
    (:joey, :blue, "Joey"),
    (:friend, :blue, "Misty"),
  )

  // These land on posts 6, 18 and 30.
  moves = hops_of(triples([6, 6, 6]))
  tab = open_page()
  for finish in 20..=30 {
    bare = Design { name: "Bare", fence: Fence(".".repeat(finish)) }
    setup = Setup { course: :own(bare), opponent, first, red_name: "Zed" }
    tab.store(:local, "race", json.encode(SavedRace { setup, moves }))
    expect tab.texts(css(".score b")).has("{finish}")

    shown = tab.screen()
    for post in finish..=30 {
      expect tab.count(css("[aria-label*='post {post}']")) == 0
      expect not shown.contains("post {post}")
    }

    expect tab.name_of(css(".board .scene")) == "{winner} is home."
    expect tab.count(css(".gamble[aria-label*='post 18']")) == 1
  }
}
