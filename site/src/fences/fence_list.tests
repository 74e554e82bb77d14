import json
import test_tabs { BrowserTab, css, wait }
import ../helpers {
  LoadedCup, commentary, creek, gamble_labels, hop, open_list, open_page, own_fences, rest,
  saved_fence, start_race,
}
import ../rules/cup { Cup }
import ../rules/dice { Roll }

with test_tabs

test "a kept fence is listed fourth, with its length and its ditches, and can be raced" {
  tab = open_list([creek()])
  expect own_fences(tab) == ["Creek 20 posts"] and tab.count(css(".listed .strip")) == 4
  second = css(".listed:nth-of-type(4) .strip rect:nth-of-type(2)")
  expect tab.attribute(second, "x") == "10" and tab.attribute(second, "width") == "4"
  tab.click("Creek 20 posts")
  tab.click("Start")
  expect tab.texts(css(".fence-name, .score")) == ["Creek", "0 / 20", "0 / 20"]
}

test "a race starts on the fence that's listed, though another tab changed it once it was picked" {
  tab = open_list([creek()])
  tab.click("Creek 20 posts")
  (now_kept, name, length) =
    each((saved_fence("Creek", ".".repeat(25)), "Creek", 25), ("", "Rabbit Fence", 60))
  tab.store(:local, "fences", "[{now_kept}]")
  expect tab.is_checked("{name} {length} posts")
  tab.click("Start")
  expect tab.texts(css(".fence-name, .score")).join(", ") == "{name}, 0 / {length}, 0 / {length}"
}

test "a tab that slept while another kept a fence lists it when it wakes" {
  tab = open_list([])
  tab.hide()
  tab.store(:local, "fences", "[{json.encode(creek())}]", is_heard: false)
  tab.show()
  expect own_fences(tab) == ["Creek 20 posts"]
}

test "one's own fence is deleted after confirming, and a standard one can only be copied" {
  set_time_limit(120s)
  tab = open_list([creek()])
  expect tab.texts(css(".listed:nth-of-type(-n+3) button")) == ["Copy", "Copy", "Copy"]
  tab.click("Delete Creek")
  tab.click("Cancel")
  expect own_fences(tab) == ["Creek 20 posts"]
  tab.click("Delete Creek")
  tab.click("Delete")
  expect own_fences(tab).is_empty()

  // The focus is still in the dialog, though its button has gone.
  tab.press("h")
  expect tab.stored(:local, "race") is none
}

test "if the browser won't save a deletion, the page says so and the fence stays" {
  set_time_limit(120s)
  tab = open_list([creek()])
  tab.set_storage_full(true)
  for target in ["Delete Creek", "Delete"] { tab.click(target) }
  expect tab.is_visible("This browser couldn't save that. Its storage may be full or turned off.")
  expect own_fences(tab) == ["Creek 20 posts"]
}

const creek_rolls: List<Roll> = [[2, 2, 2], [2, 2, 2], [4, 5, 1], [6, 6, 6], [6, 6, 6]]

fn edit_and_delete_creek(tab: BrowserTab) {
  for target in ["New race", "Edit Creek", "Ditch at post 1", "Save", "Delete Creek", "Delete"] {
    tab.click(target)
  }
}

test "a race on Creek goes the same way, whether or not another tab edits and deletes Creek"
    with Cup = LoadedCup { rolls: creek_rolls } {
  set_time_limit(240s)
  is_deleted = each(false, true)
  tab = start_race(:boomer, :own(creek()))
  tab.click("Show the odds")
  hop(tab)
  expect tab.texts(css(".choices small:last-child")) == ["wins 62.9%", "wins 45.8%"]
  rest(tab)
  if is_deleted {
    edit_and_delete_creek(open_page())
    tab.reload()
  }

  wait(30s)
  expect commentary(tab)[0] == "Boomer rested at post 8."
  for _ in 0..2 { hop(tab) }
  expect commentary(tab) == ["Rusty hopped 12 posts and is home.", "Rusty wins!"]
  expect tab.texts(css(".fence-name")) == ["Creek"]
  expect gamble_labels(tab) == [
    "1. Rusty at post 2: Too careful",
    "2. Boomer at post 2: Worth it",
    "3. Boomer at post 8: Wise rest",
    "4. Rusty at post 8: Worth it",
  ]
  tab.click("3. Boomer at post 8: Wise rest")
  expect tab.texts(css(".moment b")) == ["wins 63.9%", "wins 71.4%"]

  tab.click("Race again")
  expect commentary(tab)[1] == "Boomer's turn…" and tab.texts(css(".fence-name")) == ["Creek"]
  expect tab.name_of(css(".scene"))
    == "The fence at post 0. Ditches just ahead: 3, 4, 5, 6, 7, 10, 11, 12."
  tab.click("New race")
  expect own_fences(tab).is_empty() == is_deleted
}
