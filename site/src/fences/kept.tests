// Saving and deleting a fence while another tab changes the list.
import test_tabs { BrowserTab, css }
import ../helpers { creek, ditches_in_editor, open_list, own_fences, save_as }

with test_tabs

const nothing_deleted = "That fence was changed in another tab, so nothing was deleted."

fn give_creeks_name_to_another(tab: BrowserTab) {
  tab.click("Edit Creek")
  save_as(tab, "Old Creek")
  tab.click("Copy Dingo Fence")
  save_as(tab, "Creek")
}

test "saving an edit leaves alone another fence that has since taken its name" {
  set_time_limit(120s)
  (first, second) = (open_list([creek()]), open_list([creek()]))
  first.click("Edit Creek")
  give_creeks_name_to_another(second)
  save_as(first, "Brook")

  all_three: List<Text> = ["Old Creek 20 posts", "Creek 100 posts", "Brook 20 posts"]
  for tab in [first, second] {
    expect own_fences(tab) == all_three
    tab.reload()
    tab.click("New race")
    expect own_fences(tab) == all_three
  }
}

test "saving an edit doesn't undo another tab's change to that fence" {
  set_time_limit(120s)
  (first, second) = (open_list([creek()]), open_list([creek()]))
  first.click("Edit Creek")
  ditches = ditches_in_editor(first)
  second.click("Edit Creek")
  second.type("Posts", "60")
  second.click("Save")

  first.click("Save")
  expect first.texts(css(".editor [role=alert]")) == ["Another fence already has that name."]
  expect ditches_in_editor(first) == ditches and first.value("Posts") == "20"
  save_as(first, "Brook")
  expect own_fences(first) == ["Creek 60 posts", "Brook 20 posts"]
}

test "an edit keeps its place if another tab has only changed some other fence" {
  set_time_limit(120s)
  (first, second) = (open_list([creek()]), open_list([creek()]))
  first.click("Edit Creek")
  second.click("Copy Dingo Fence")
  save_as(second, "Long")
  save_as(first, "Brook")
  expect own_fences(first) == ["Brook 20 posts", "Long 100 posts"]
}

test "a yes doesn't delete a fence that took the name while the question was showing" {
  set_time_limit(120s)
  (first, second) = (open_list([creek()]), open_list([creek()]))
  first.click("Delete Creek")
  give_creeks_name_to_another(second)
  first.click("Delete")
  expect own_fences(first) == ["Old Creek 20 posts", "Creek 100 posts"]
  expect first.is_visible(nothing_deleted)

  for target in ["Delete Creek", "Delete"] { first.click(target) }
  expect own_fences(first) == ["Old Creek 20 posts"] and not first.is_visible(nothing_deleted)
}
