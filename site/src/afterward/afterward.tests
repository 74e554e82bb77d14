import json
import test_tabs { BrowserTab, css, open_tab, wait }
import ../helpers {
  LoadedCup, comeback, gamble_labels, hop, hops_of, race_to_mistys_last_hop, rest, start_race,
  triples, winning_run,
}
import ../rules/cup { Cup }
import ../rules/dice { Roll }
import ../saved { SavedRace }

with test_tabs
with Cup = LoadedCup { rolls: first_turn + triples([6, 3, 4, 3, 4, 6, 3, 5, 5, 3, 3, 6]) }

// Rusty keeps the 5 from the last of these, though it isn't the best die.
const first_turn: List<Roll> = [[6, 4, 3], [3, 3, 3], [5, 6, 1]]

// This race has every clear verdict in it. The chances that these tests expect were worked out by a
// separate program.
fn finished_race() -> BrowserTab {
  tab = start_race(:friend)
  for hops in [3, 1] {
    for _ in 0..hops { hop(tab) }
    rest(tab)
  }

  for _ in 0..10 { hop(tab) }
  expect tab.count(css("#afterward")) == 0
  hop(tab)
  tab
}

test "the chart has each gamble's verdict and edge" {
  set_time_limit(120s)
  tab = finished_race()
  tab.click("See the gambles")
  expect tab.is_focused(css("#afterward"))
  expect gamble_labels(tab) == [
    "1. Rusty at post 6: Worth it",
    "2. Rusty at post 15: Worth it",
    "3. Rusty at post 23: Wise rest",
    "4. Misty at post 6: Too careful",
    "5. Rusty at post 26: Worth it",
    "6. Rusty at post 33: Worth it, but splashed",
    "7. Misty at post 10: Worth it",
    "8. Misty at post 20: Not worth it",
    "9. Rusty at post 28: Worth it",
    "10. Rusty at post 38: Got away with it",
    "11. Rusty at post 46: Got away with it",
    "12. Rusty at post 52: Worth it",
  ]
  expect tab.texts(css(".edge")).join(" ")
    == "+8.6 +12.4 −3.0 +8.9 +31.3 +23.3 +16.8 −10.9 +8.7 −1.0 −8.0 +8.9"
  expect tab.texts(css(".gamble:has(.wrong) .edge")) == ["+8.9", "−10.9", "−1.0", "−8.0"]
  expect tab.texts(css(".gamble:has(.did-fell) .edge")) == ["+23.3", "−10.9"]
  expect tab.texts(css(".gamble.side-blue .edge")) == ["+8.9", "+16.8", "−10.9"]
}

test "bars are drawn to one scale, up or down from one line" {
  set_time_limit(120s)
  tab = finished_race()
  bars = tab.bounding_boxes(css(".bar"))
  (up, down) = (bars[4], bars[7])
  expect (up.y + up.height - down.y).abs() < 1.0
  expect (up.height / down.height - 31.3 / 10.9).abs() < 0.05

  gauges = tab.bounding_boxes(css(".gauge span"))
  expect (gauges[0].width / gauges[1].width - 33.6 / 44.5).abs() < 0.01
}

test "the close-up opens on the costliest call, and follows the picked bar" {
  set_time_limit(120s)
  tab = finished_race()
  expect tab.texts(css(".moment :is(h3, p, b)")) == [
    "Misty at post 20 Not worth it",
    "With a spring of 6, 14 posts at stake and a ditch risk of 58%, Misty hopped on and fell in. "
      + "Rusty was at post 23.",
    "wins 33.6%",
    "wins 44.5%",
  ]

  tab.click("3. Rusty at post 23: Wise rest")
  expect tab.texts(css(".moment b")) == ["wins 61.1%", "wins 64.1%"]
  expect tab.is_visible("Resting (chosen)")
  expect tab.name_of(css(".moment .scene")).starts_with("The fence at post 23.")

  tab.click("Later")
  expect tab.is_visible("Gamble 4 of 12")
  expect tab.texts(css(".moment h3")) == ["Misty at post 6 Too careful"]
  for _ in 0..3 { tab.click("Earlier") }
  expect tab.is_visible("Gamble 1 of 12") and tab.is_disabled("Earlier")

  tab.click("Race again")
  expect tab.count(css("#afterward")) == 0
}

test "the scorecards and the line tell luck from judgment" {
  set_time_limit(120s)
  tab = finished_race()
  expect tab.texts(css(".scorecard.side-red dd")) == ["7 of 9", "−9.0", "−1.4", "+36.6"]
  expect tab.texts(css(".scorecard.side-blue dd")) == ["1 of 3", "−19.8", "0.0", "+0.7"]

  // The line is drawn downward from 100%.
  line = tab.attribute(css(".swings polyline"), "points") else panic("the line has no points")
  expect line.starts_with("0,45.3 1,46.5 2,46.5 3,35.3 4,35.3 5,34.5 6,35.9 7,35.9 8,34.9 ")
  expect line.ends_with(" 28,12.9 29,1.3 30,1.3 31,0.0 32,0.0")

  // Nine hops of two moves each, and two rests, came before Misty's costliest call.
  expect tab.attribute(css(".swings .marked"), "d") == "M 20 0 V 100"
}

test "the table has the figures of each gamble" {
  set_time_limit(120s)
  tab = finished_race()
  tab.click("Every gamble in figures")
  cells = tab.texts(css("tbody td"))
  expect cells.size == 12 * 9
  expect cells[7 * 9..8 * 9].join("|")
    == "8|Misty|20|14|58%|33.6%|44.5%|Hopped and fell|Not worth it"
}

test "the table is sorted by the chance of a hop, up and then down"
    with Cup = LoadedCup { rolls: comeback } {
  set_time_limit(120s)
  tab = race_to_mistys_last_hop()
  hop(tab)
  tab.click("Every gamble in figures")
  for order in ["2 1 4 3 6 5 7", "7 5 6 3 4 1 2"] {
    tab.click(css("th button", text: "Hop wins"))
    expect tab.texts(css("tbody td:first-child")).join(" ") == order
  }
}

test "when the second side wins, the chart has the loser's toss-up, and the line falls to nothing"
    with Cup = LoadedCup { rolls: comeback } {
  set_time_limit(120s)
  tab = race_to_mistys_last_hop()
  hop(tab)
  expect gamble_labels(tab)[0] == "1. Rusty at post 4: A toss-up"
  expect tab.texts(css(".edge"))[0] == "−0.1"
  expect tab.texts(css(".scorecard.side-red dd"))[0] == "1 of 1"
  expect tab.texts(css(".scorecard.side-blue dd"))[0] == "5 of 6"
  expect tab.name_of(css(".swings"))
    == "The chance was 0.0% at its lowest and 54.7% at its highest."
  expect tab.name_of(css(".lane.side-red svg")) == "Rusty last rested at post 4"
}

test "a tab that wakes to another finished race opens that race's chart afresh" {
  set_time_limit(120s)
  tab = finished_race()
  shorter = SavedRace { moves: hops_of(winning_run) }
  tab.click(css(".gamble:last-of-type"))
  tab.store(:local, "race", json.encode(shorter))
  expect tab.texts(css(".stepper > span")) == ["Gamble 5 of 6"]
}

// The two take turns to gamble at post 1 and fall in, 49 times, and then Boomer runs home.
fn race_of_55_gambles(width: Int) -> BrowserTab {
  moves = hops_of(List.filled(49 * 2, [1, 1, 1]) + winning_run)
  tab = open_tab("/")
  tab.resize(width, 720)
  tab.store(:local, "race", json.encode(SavedRace { moves }))
  wait(100ms)
  tab
}

fn is_picked_bar_in_view(tab: BrowserTab) -> Bool {
  (row, bar) = (tab.bounding_box(css(".bars")), tab.bounding_box(css(".gamble[aria-pressed=true]")))
  row.x <= bar.x and bar.x + bar.width <= row.x + row.width
}

test "on a phone, the picked bar of a long race is in view at every step" {
  set_time_limit(240s)
  tab = race_of_55_gambles(360)
  expect tab.is_visible("Gamble 54 of 55") and is_picked_bar_in_view(tab)
  for (button, steps) in [("Later", 1), ("Earlier", 54), ("Later", 54)] {
    for _ in 0..steps {
      tab.click(button)
      expect is_picked_bar_in_view(tab)
    }

    expect tab.is_disabled(button)
  }

  expect not tab.overflows_horizontally(css("html"))
}

test "the chart says on which side there's more, and doesn't scroll the page" {
  set_time_limit(120s)
  tab = race_of_55_gambles(1200)
  expect tab.count(css(".more span")) == 0
  tab.resize(360, 720)
  wait(100ms)
  expect tab.texts(css(".more span")) == ["← More gambles"] and is_picked_bar_in_view(tab)
  expect tab.bounding_box(css("h1")).y >= 0.0

  tab.scroll_by(css(".bars"), -50, 0)
  wait(100ms)
  expect tab.texts(css(".more span")) == ["← More gambles", "More gambles →"]
  tab.scroll_by(css(".bars"), -500, 0)
  wait(100ms)
  expect tab.texts(css(".more span")) == ["More gambles →"]
}
