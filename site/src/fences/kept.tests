// Saving and deleting a fence while another tab changes the list.
import json
import test_tabs { BrowserTab, css, wait }
import ../helpers { creek, ditches_in_editor, open_list, own_fences, save_as }
import ../rules/design { Design }

with test_tabs

const nothing_deleted = "That fence was changed in another tab, so nothing was deleted."

fn give_creeks_name_to_another(tab: BrowserTab) {
  tab.click("Edit Creek")
  save_as(tab, "Old Creek")
  tab.click("Copy Dingo Fence")
  save_as(tab, "Creek")
}

test "saving an edit leaves alone another fence that has since taken its name" {
  set_time_limit(120s)
  (first, second) = (open_list([creek()]), open_list([creek()]))
  first.click("Edit Creek")
  give_creeks_name_to_another(second)
  save_as(first, "Brook")

  all_three: List<Text> = ["Old Creek 20 posts", "Creek 100 posts", "Brook 20 posts"]
  for tab in [first, second] {
    expect own_fences(tab) == all_three
    tab.reload()
    tab.click("New race")
    expect own_fences(tab) == all_three
  }
}

test "saving an edit doesn't undo another tab's change to that fence" {
  set_time_limit(120s)
  (first, second) = (open_list([creek()]), open_list([creek()]))
  first.click("Edit Creek")
  ditches = ditches_in_editor(first)
  second.click("Edit Creek")
  second.type("Posts", "60")
  second.click("Save")

  first.click("Save")
  expect first.texts(css(".editor [role=alert]")) == ["Another fence already has that name."]
  expect ditches_in_editor(first) == ditches and first.value("Posts") == "20"
  save_as(first, "Brook")
  expect own_fences(first) == ["Creek 60 posts", "Brook 20 posts"]
}

test "an edit keeps its place if another tab has only changed some other fence" {
  set_time_limit(120s)
  (first, second) = (open_list([creek()]), open_list([creek()]))
  first.click("Edit Creek")
  second.click("Copy Dingo Fence")
  save_as(second, "Long")
  save_as(first, "Brook")
  expect own_fences(first) == ["Brook 20 posts", "Long 100 posts"]
}

test "a yes doesn't delete a fence that took the name while the question was showing" {
  set_time_limit(120s)
  (first, second) = (open_list([creek()]), open_list([creek()]))
  first.click("Delete Creek")
  give_creeks_name_to_another(second)
  first.click("Delete")
  expect own_fences(first) == ["Old Creek 20 posts", "Creek 100 posts"]
  expect first.is_visible(nothing_deleted)

  for target in ["Delete Creek", "Delete"] { first.click(target) }
  expect own_fences(first) == ["Old Creek 20 posts"] and not first.is_visible(nothing_deleted)
}

// What another tab may have made of the list. Creek is gone, or has one of these names and layouts.
// The other fences, which fill the list or don't, have the layout that Creek had.
fn later_lists() -> List<List<Design>> {
  var switched = creek().fence
  switched.switch(1)

  var lists = List<List<Design>>()
  for count in [2, 12] {
    others = List.filled_by(count, at => Design { ..creek(), name: "Other {at}" })
    lists.push(others)
    for name in ["Creek", "CREEK", "River"] {
      for fence in [creek().fence, switched, creek().fence.with_finish(21)] {
        var list = others
        list[1] = Design { name, fence }
        lists.push(list)
      }
    }
  }

  lists
}

fn open_then_change(tab: BrowserTab, button: Str, later: List<Design>) {
  tab.store(:local, "fences", json.encode([creek()]))
  tab.click(button)
  tab.store(:local, "fences", json.encode(later))
}

fn in_browser(tab: BrowserTab) -> List<Design> {
  json.decode<List<Design>>(tab.stored(:local, "fences") else panic("the list was saved"))
}

test "whatever another tab has done, Save replaces only the fence as it was opened" {
  set_time_limit(240s)
  mine = Design { name: each("Creek", "Brook"), fence: creek().fence.with_finish(30) }
  tab = open_list([])
  for later in later_lists() {
    open_then_change(tab, "Edit Creek", later)
    tab.type("Posts", "30")
    save_as(tab, mine.name)

    is_taken = later.any(other => other.name.lower_ascii() == mine.name.lower_ascii())
    if later.has(creek()) {
      expect in_browser(tab) == later.map(other => if other == creek() { mine } else { other })
    } else if later.size < 12 and not is_taken {
      expect in_browser(tab) == later + [mine]
    } else {
      expect in_browser(tab) == later
      why = if later.size == 12 { "You already have 12 fences" } else { "already has that name" }
      expect tab.has_text(css(".editor [role=alert]"), why)
      tab.click(css(".editor button", text: "Cancel"))
    }
  }
}

test "whatever another tab has done, Delete removes only the fence as it was asked about" {
  set_time_limit(240s)
  tab = open_list([])
  for later in later_lists() {
    open_then_change(tab, "Delete Creek", later)
    tab.click("Delete")
    expect in_browser(tab) == later.filter(other => other != creek())
    expect tab.is_visible(nothing_deleted) == not later.has(creek())
  }
}

test "the reason that nothing was deleted is in view, however far down the list goes" {
  set_time_limit(120s)
  others = List.filled_by(11, at => Design { ..creek(), name: "Other {at}" })
  tab = open_list([creek()] + others)
  tab.resize(320, 640)
  tab.click("Delete Creek")
  tab.store(:local, "fences", json.encode(others))
  tab.click("Delete")
  wait(100ms)
  reason = tab.bounding_box(css(".new-race [role=alert]"))
  expect reason.y >= 0.0 and reason.y + reason.height <= tab.bounding_box(css(".new-race footer")).y
}
