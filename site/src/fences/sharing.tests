import test_tabs { css, open_tab, wait }
import ../helpers { commentary, creek, ditches_in_editor, open_list, own_fences, roll, save_as }

with test_tabs

fn query_in(whole_link: Str) -> Text { whole_link.cut('?').1 else panic("a link has a query") }

test "Share shows the page's address with the fence after it, and copies it" {
  set_time_limit(120s)
  tab = open_list([creek()])
  tab.visit("/?from=chat#afterward")
  for target in ["New race", "Share Creek", "Copy the link"] { tab.click(target) }
  shown = tab.value("Link")
  expect shown.starts_with("http") and shown.cut('?').0.ends_with("/")
  expect query_in(shown) == "fence=20,3-7,10-13,15-19&name=Creek"
  expect tab.copied() == shown and tab.is_visible("Copied.")
}

test "in another browser, a link opens that very fence, and Cancel leaves no trace" {
  set_time_limit(120s)
  tab = open_list([])
  tab.click("Copy Home Paddock")
  tab.type("Posts", "28")
  save_as(tab, "Mum & Dad's #1")
  tab.click("Share Mum & Dad's #1")

  other = open_tab("/", browser: "other")
  roll(other)
  waiting = commentary(other)
  other.visit("/?{query_in(tab.value("Link"))}")
  expect other.value("Name") == "Mum & Dad's #1" and other.value("Posts") == "28"
  expect ditches_in_editor(other) == [3, 6, 8, 9, 10, 12, 13, 14, 15, 17, 18, 20, 23, 26, 27]

  // Outside the editor, this key would keep a die.
  other.click(css(".editor h2"))
  other.press("1")
  wait(2s)
  other.click("Cancel")
  other.reload()
  expect other.count(css(".editor")) == 0
  expect commentary(other) == waiting and waiting[0].starts_with("Rusty rolled")
  other.click("New race")
  expect own_fences(other).is_empty()
}

test "a link's fence doesn't replace one of the same name, and once saved isn't offered again" {
  set_time_limit(120s)
  tab = open_list([creek()])
  tab.visit("/?fence=21,4&name=Creek")
  tab.click("Save")
  expect tab.is_visible("Another fence already has that name.")
  save_as(tab, "Their creek")
  expect own_fences(tab) == ["Creek 20 posts", "Their creek 21 posts"]
  expect tab.is_checked("Their creek 21 posts") and tab.stored(:local, "race") is none
  tab.reload()
  expect tab.count(css(".editor")) == 0
}

test "a link's name is only checked at Save, and can be mended" {
  set_time_limit(120s)
  taken = "Another fence already has that name."
  tab = open_tab("/?fence=20,3-7,10-13,15-19&name=rabbit+fence")
  wait(100ms)
  expect tab.texts(css(".editor h2")) == ["New fence"] and tab.value("Name") == "rabbit fence"
  expect tab.is_visible("Going first wins 55.6%") and not tab.is_visible(taken)
  tab.click("Save")
  expect tab.is_visible(taken)
  tab.type("Name", "Creek")
  expect not tab.is_visible(taken)
  tab.click("Save")
  expect tab.texts(css(".new-race h2")) == ["New race"] and tab.is_checked("Creek 20 posts")
}

test "a bad link is refused, and the race and the list are as they were" {
  set_time_limit(120s)
  tab = open_list([creek()])
  tab.click("Cancel")
  roll(tab)
  was = (commentary(tab), tab.stored(:local, "race"), tab.stored(:local, "fences"))
  message = "That link's fence is garbled or breaks the rules, so it wasn't opened."
  for layout in ["20,3-8", "19", "101", "20,0", "20,20", "20,7-3", "20,3-5,6-8", "twenty"] {
    tab.visit("/?fence={layout}")
    expect tab.is_visible(message) and tab.count(css(".editor")) == 0
    expect (commentary(tab), tab.stored(:local, "race"), tab.stored(:local, "fences")) == was
  }

  tab.click("Dismiss")
  expect not tab.is_visible(message)
}
