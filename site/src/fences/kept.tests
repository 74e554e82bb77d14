// The kept fences in two tabs: what each lists and races, and saving or deleting while the other
// changes the list.
import json
import test_tabs { BrowserTab, css, wait }
import ../helpers {
  LoadedCup, commentary, creek, creek_ditches, ditches_in_editor, edit_creek, gamble_labels, hop,
  open_list, open_page, own_fences, refusals, rest, save_as, saved_fence, start_race, switch_posts,
}
import ../rules/cup { Cup }
import ../rules/design { Design }
import ../rules/dice { Roll }

with test_tabs

test "a fence that's built is listed fourth, in a second tab and after a reload too" {
  set_time_limit(120s)
  (tab, second) = (open_list([]), open_list([]))
  tab.click("Build a fence")
  expect tab.value("Posts") == "40" and ditches_in_editor(tab).is_empty()
  expect tab.texts(css(".posts button")) == List.filled_by(39, at => "{at + 1}")
  tab.type("Posts", "20")
  switch_posts(tab, creek_ditches)
  save_as(tab, " Creek ")
  expect tab.is_checked("Creek 20 posts") and own_fences(second) == ["Creek 20 posts"]

  tab.reload()
  tab.click("New race")
  expect own_fences(tab) == ["Creek 20 posts"]
  tab.click("Copy Creek")
  expect ditches_in_editor(tab) == creek_ditches
}

test "a tab that slept while another kept a fence lists it when it wakes" {
  tab = open_list([])
  tab.hide()
  tab.store(:local, "fences", "[{json.encode(creek())}]", is_heard: false)
  tab.show()
  expect own_fences(tab) == ["Creek 20 posts"]
}

test "a race starts on the fence that's listed, though another tab changed it once it was picked" {
  tab = open_list([creek()])
  tab.click("Creek 20 posts")
  (now_kept, name, length) =
    each((saved_fence("Creek", ".".repeat(25)), "Creek", 25), ("", "Rabbit Fence", 60))
  tab.store(:local, "fences", "[{now_kept}]")
  expect tab.is_checked("{name} {length} posts")
  tab.click("Start")
  expect tab.texts(css(".fence-name, .score")).join(", ") == "{name}, 0 / {length}, 0 / {length}"
}

const creek_rolls: List<Roll> = [[2, 2, 2], [2, 2, 2], [4, 5, 1], [6, 6, 6], [6, 6, 6]]

fn edit_and_delete_creek(tab: BrowserTab) {
  for target in ["New race", "Edit Creek", "Ditch at post 1", "Save", "Delete Creek", "Delete"] {
    tab.click(target)
  }
}

test "a race on Creek goes the same way, whether or not another tab edits and deletes Creek"
    with Cup = LoadedCup { rolls: creek_rolls } {
  set_time_limit(240s)
  is_deleted = each(false, true)
  tab = start_race(:boomer, :own(creek()))
  tab.click("Show the odds")
  hop(tab)
  expect tab.texts(css(".choices small:last-child")) == ["wins 62.9%", "wins 45.8%"]
  rest(tab)
  if is_deleted {
    edit_and_delete_creek(open_page())
    tab.reload()
  }

  wait(30s)
  expect commentary(tab)[0] == "Boomer rested at post 8."
  for _ in 0..2 { hop(tab) }
  expect commentary(tab) == ["Rusty hopped 12 posts and is home.", "Rusty wins!"]
  expect tab.texts(css(".fence-name")) == ["Creek"]
  expect gamble_labels(tab) == [
    "1. Rusty at post 2: Too careful",
    "2. Boomer at post 2: Worth it",
    "3. Boomer at post 8: Wise rest",
    "4. Rusty at post 8: Worth it",
  ]
  tab.click("3. Boomer at post 8: Wise rest")
  expect tab.texts(css(".moment b")) == ["wins 63.9%", "wins 71.4%"]

  tab.click("Race again")
  expect commentary(tab)[1] == "Boomer's turn…" and tab.texts(css(".fence-name")) == ["Creek"]
  expect tab.name_of(css(".scene"))
    == "The fence at post 0. Ditches just ahead: 3, 4, 5, 6, 7, 10, 11, 12."
  tab.click("New race")
  expect own_fences(tab).is_empty() == is_deleted
}

const nothing_deleted = "That fence was changed in another tab, so nothing was deleted."

fn give_creeks_name_to_another(tab: BrowserTab) {
  tab.click("Edit Creek")
  save_as(tab, "Old Creek")
  tab.click("Copy Dingo Fence")
  save_as(tab, "Creek")
}

test "two tabs that rename one fence at the same time both keep their work" {
  set_time_limit(120s)
  (first, second) = (edit_creek(), edit_creek())
  save_as(first, "River")
  save_as(second, "Brook")
  for tab in [first, second] {
    expect own_fences(tab) == ["River 20 posts", "Brook 20 posts"]
  }
}

test "saving an edit leaves alone another fence that has since taken its name" {
  set_time_limit(120s)
  (first, second) = (edit_creek(), open_list([creek()]))
  give_creeks_name_to_another(second)
  save_as(first, "Brook")

  all_three: List<Text> = ["Old Creek 20 posts", "Creek 100 posts", "Brook 20 posts"]
  for tab in [first, second] {
    expect own_fences(tab) == all_three
    tab.reload()
    tab.click("New race")
    expect own_fences(tab) == all_three
  }
}

test "saving an edit doesn't undo another tab's change to that fence" {
  set_time_limit(120s)
  (first, second) = (edit_creek(), open_list([creek()]))
  ditches = ditches_in_editor(first)
  second.click("Edit Creek")
  second.type("Posts", "60")
  second.click("Save")

  first.click("Save")
  expect refusals(first) == ["Another fence already has that name."]
  expect ditches_in_editor(first) == ditches and first.value("Posts") == "20"
  save_as(first, "Brook")
  expect own_fences(first) == ["Creek 60 posts", "Brook 20 posts"]
}

test "an edit keeps its place if another tab has only changed some other fence" {
  set_time_limit(120s)
  (first, second) = (edit_creek(), open_list([creek()]))
  second.click("Copy Dingo Fence")
  save_as(second, "Long")
  save_as(first, "Brook")
  expect own_fences(first) == ["Brook 20 posts", "Long 100 posts"]
}

test "a yes doesn't delete a fence that took the name while the question was showing" {
  set_time_limit(120s)
  (first, second) = (open_list([creek()]), open_list([creek()]))
  first.click("Delete Creek")
  give_creeks_name_to_another(second)
  first.click("Delete")
  expect own_fences(first) == ["Old Creek 20 posts", "Creek 100 posts"]
  expect first.is_visible(nothing_deleted)

  for target in ["Delete Creek", "Delete"] { first.click(target) }
  expect own_fences(first) == ["Old Creek 20 posts"] and not first.is_visible(nothing_deleted)
}

// What another tab may have made of the list. Creek is gone, or has one of these names and layouts.
// The other fences, which fill the list or don't, have the layout that Creek had.
fn later_lists() -> List<List<Design>> {
  var switched = creek().fence
  switched.switch(1)

  var lists = List<List<Design>>()
  for count in [2, 12] {
    others = List.filled_by(count, at => Design { ..creek(), name: "Other {at}" })
    lists.push(others)
    for name in ["Creek", "CREEK", "River"] {
      for fence in [creek().fence, switched, creek().fence.with_finish(21)] {
        var list = others
        list[1] = Design { name, fence }
        lists.push(list)
      }
    }
  }

  lists
}

fn open_then_change(tab: BrowserTab, button: Str, later: List<Design>) {
  tab.store(:local, "fences", json.encode([creek()]))
  tab.click(button)
  tab.store(:local, "fences", json.encode(later))
}

fn in_browser(tab: BrowserTab) -> List<Design> {
  json.decode<List<Design>>(tab.stored(:local, "fences") else panic("the list was saved"))
}

test "whatever another tab has done, Save replaces only the fence as it was opened" {
  set_time_limit(240s)
  mine = Design { name: each("Creek", "Brook"), fence: creek().fence.with_finish(30) }
  tab = open_list([])
  for later in later_lists() {
    open_then_change(tab, "Edit Creek", later)
    tab.type("Posts", "30")
    save_as(tab, mine.name)

    is_taken = later.any(other => other.name.lower_ascii() == mine.name.lower_ascii())
    if later.has(creek()) {
      expect in_browser(tab) == later.map(other => if other == creek() { mine } else { other })
    } else if later.size < 12 and not is_taken {
      expect in_browser(tab) == later + [mine]
    } else {
      expect in_browser(tab) == later
      why = if later.size == 12 { "You already have 12 fences" } else { "already has that name" }
      expect tab.has_text(css(".editor [role=alert]"), why)
      tab.click(css(".editor button", text: "Cancel"))
    }
  }
}

test "whatever another tab has done, Delete removes only the fence as it was asked about" {
  set_time_limit(240s)
  tab = open_list([])
  for later in later_lists() {
    open_then_change(tab, "Delete Creek", later)
    tab.click("Delete")
    expect in_browser(tab) == later.filter(other => other != creek())
    expect tab.is_visible(nothing_deleted) == not later.has(creek())
  }
}

test "the reason that nothing was deleted is in view, however far down the list goes" {
  set_time_limit(120s)
  others = List.filled_by(11, at => Design { ..creek(), name: "Other {at}" })
  tab = open_list([creek()] + others)
  tab.resize(320, 640)
  tab.click("Delete Creek")
  tab.store(:local, "fences", json.encode(others))
  tab.click("Delete")
  wait(100ms)
  reason = tab.bounding_box(css(".new-race [role=alert]"))
  expect reason.y >= 0.0 and reason.y + reason.height <= tab.bounding_box(css(".new-race footer")).y
}
