import json
import test_tabs { css }
import ../helpers {
  LoadedCup, hop, hops_of, open_page, rest, roll, start_race, triples, winning_run,
}
import ../rules/cup { Cup }
import ../rules/design { Design }
import ../rules/fence { Fence }
import ../rules/race { Side }
import ../saved { SavedRace }
import ../setup { Opponent, Setup }

with test_tabs

test "the page opens on a numbered fence, with its ditches and two kangaroos" {
  tab = open_page()
  expect tab.texts(css(".post-number")) == List.filled_by(60, post => "{post}")
  expect tab.count(css(".ditch")) == 14 and tab.count(css(".racer")) == 2
}

test "ditches are drawn under the posts that they're at" {
  tab = open_page()
  banks = tab.bounding_boxes(css(".bank"))
  var over_water = List<Int>()
  for post, tag in tab.bounding_boxes(css(".tag"))[..20] {
    middle = tag.x + tag.width / 2.0
    if banks.any(bank => bank.x < middle < bank.x + bank.width) { over_water.push(post) }
  }

  expect over_water == [3, 5, 7, 8, 11, 12, 13, 14, 16, 17, 18]
  fourth = css(".strip rect:nth-of-type(4)")
  expect tab.attribute(fourth, "x") == "11" and tab.attribute(fourth, "width") == "4"
}

test "the picture and the lanes show the reach, the last rest and what's at stake"
    with Cup = LoadedCup { rolls: [[6, 1, 1], [2, 1, 1], [4, 1, 1], [1, 1, 3]] } {
  tab = start_race(:friend)
  for _ in 0..2 {
    hop(tab)
    rest(tab)
  }

  hop(tab)
  expect tab.texts(css(".score")) == ["10 / 60", "2 / 60"]
  expect tab.attribute(css(".side-red .saved"), "width") == "6"
  expect tab.attribute(css(".side-red .reached"), "width") == "10"
  expect tab.attribute(css(".flag.side-red"), "transform") == "translate({6 * 46} 230)"
  expect tab.name_of(css(".scene"))
    == "The fence at post 10. Ditches just ahead: 11, 12, 13, 14, 16, 17, 18, 21."

  // With a spring of 4, the faces lead to posts 15 to 20. The 2, the 3 and the 4 are ditches.
  expect tab.count(css(".reach.wet circle")) == 2 + 3 + 4
  roll(tab)
  expect tab.count(css(".arc")) == 2
  expect tab.attribute(css(".reach:not(.wet):not(.missed) .face"), "transform")
    == "translate({15 * 46} 375)"
}

test "after a win, the picture's label says who's home"
    with Cup = LoadedCup { rolls: winning_run } {
  set_time_limit(120s)
  tab = open_page()
  for _ in winning_run { hop(tab) }

  expect tab.name_of(css(".board .scene")) == "Rusty is home."
  tab.reload()
  expect tab.name_of(css(".board .scene")) == "Rusty is home."
  expect tab.name_of(css(".moment .scene")).starts_with("The fence at post 42.")
  expect tab.count(css(".bar")) == 6 and tab.count(css(".bar.down")) == 1
}

test "whoever wins, and by however much, no label or text tells of a post past the fence" {
  set_time_limit(120s)
  (opponent, first, winner) = each(
    (Opponent.boomer, Side.red, "Zed"),
    (:boomer, :blue, "Boomer"),
    (:joey, :blue, "Joey"),
    (:friend, :blue, "Misty"),
  )

  // These land on posts 6, 18 and 30.
  moves = hops_of(triples([6, 6, 6]))
  tab = open_page()
  for finish in 20..=30 {
    bare = Design { name: "Bare", fence: Fence(".".repeat(finish)) }
    setup = Setup { course: :own(bare), opponent, first, red_name: "Zed" }
    tab.store(:local, "race", json.encode(SavedRace { setup, moves }))
    expect tab.texts(css(".score b")).has("{finish}")

    shown = tab.screen()
    for post in finish..=30 {
      expect tab.count(css("[aria-label*='post {post}']")) == 0
      expect not shown.contains("post {post}")
    }

    expect tab.name_of(css(".board .scene")) == "{winner} is home."
    expect tab.count(css(".gamble[aria-label*='post 18']")) == 1
  }
}
