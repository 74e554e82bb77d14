import test_tabs { BoundingBox, BrowserTab, css, wait }
import ./helpers {
  LoadedCup, comeback, commentary, creek, hop, open_list, option_for, race_to_mistys_last_hop, roll,
  save_as, start_race, triples,
}
import ./rules/cup { Cup }

with test_tabs
with Cup = LoadedCup { rolls: triples([1]) }

const warning = "This ends the race that's under way."

test "Joey is offered between Boomer and a friend, and Boomer is the default" {
  tab = open_list([])
  expect tab.texts(css(".option")) == [option_for(:boomer), option_for(:joey), option_for(:friend)]
  expect tab.is_checked(option_for(:boomer))
  tab.click(option_for(:joey))
  expect tab.count(css(".names input")) == 1
  tab.click("Start")
  expect tab.texts(css(".lane > strong")) == ["Rusty", "Joey"]
  expect tab.texts(css(".lane.side-blue > strong")) == ["Joey"]
}

test "the setup changes nothing until it's started, and a blank name gets the usual one" {
  tab = start_race(:friend)
  tab.click("New race")
  tab.type("Your kangaroo", "Zed")
  tab.click("Dingo Fence 100 posts")
  tab.click("Cancel")
  expect tab.texts(css(".lane > strong, .score")) == ["Rusty", "0 / 60", "Misty", "0 / 60"]

  tab.click("New race")
  expect tab.value("Your kangaroo") == ""
  tab.type("Your kangaroo", "  ")
  tab.type("Your friend's", " Ada ")
  tab.click("Home Paddock 40 posts")
  tab.click("Start")
  expect tab.texts(css(".lane > strong, .score")) == ["Rusty", "0 / 40", "Ada", "0 / 40"]
}

test "the side that went second starts a rematch, but Rusty starts a new race"
    with Cup = LoadedCup { rolls: comeback } {
  set_time_limit(120s)
  tab = race_to_mistys_last_hop()
  hop(tab)
  tab.click("Race again")
  expect commentary(tab)[1] == "Misty, roll to hop"
  for target in ["New race", "Start"] { tab.click(target) }
  expect commentary(tab)[1] == "Rusty, roll to hop"
}

test "New race opens on the race's fence, or on the Rabbit Fence once that has been renamed" {
  set_time_limit(120s)
  tab = start_race(:boomer, :own(creek()))
  tab.click("New race")
  expect tab.is_checked("Creek 20 posts")
  tab.click("Edit Creek")
  expect tab.texts(css(".editor h2")) == ["Edit fence"]
  save_as(tab, "Brook")
  expect tab.is_checked("Brook 20 posts")

  tab.click("Cancel")
  expect tab.texts(css(".fence-name")) == ["Creek"]
  tab.click("New race")
  expect tab.is_checked("Rabbit Fence 60 posts")
}

// New race has just been opened, with twelve fences kept.
fn crowded_dialog(width: Int, height: Int, is_under_way: Bool) -> BrowserTab {
  tab = open_list(List.filled_by(12, at => Design { ..creek(), name: "Creek {at + 1}" }))
  tab.click("Cancel")
  tab.resize(width, height)
  if is_under_way { roll(tab) }
  tab.click("New race")
  wait(500ms)
  tab
}

fn is_between(box: BoundingBox, top: F64, bottom: F64) -> Bool {
  top <= box.y and box.y + box.height <= bottom
}

fn expect_in_view(tab: BrowserTab, target: Str, height: Int) {
  frame = tab.bounding_box(css(".new-race"))
  expect is_between(frame, 0.0, F64(height))
  expect is_between(tab.bounding_box(target), frame.y, frame.y + frame.height)
}

fn is_focus_clear_of_footer(tab: BrowserTab) -> Bool {
  (frame, footer) = (tab.bounding_box(css(".new-race")), tab.bounding_box(css(".new-race footer")))
  is_between(tab.bounding_box(css(".new-race :focus")), frame.y, footer.y)
}

test "on a phone, Start, Cancel and the warning are in view however far New race is scrolled" {
  set_time_limit(120s)
  (width, height) = each((320, 640), (640, 320))
  tab = crowded_dialog(width, height, true)
  for distance in [0, 500, 2000] {
    tab.scroll_by(css(".new-race"), 0, F64(distance))
    wait(100ms)
    for target in ["Start", "Cancel", css("p", text: warning)] {
      expect_in_view(tab, target, height)
    }
  }

  // The last field can be scrolled clear of them.
  field = tab.bounding_box(css(".names input"))
  expect is_between(field, 0.0, tab.bounding_box(css(".new-race footer")).y)
  expect not tab.overflows_horizontally(css(".new-race"))
}

test "on a phone, nothing that takes the keyboard's focus is hidden behind Start and Cancel" {
  set_time_limit(120s)
  tab = crowded_dialog(320, 640, each(false, true))
  for target in ["Start", "Cancel"] { expect_in_view(tab, target, 640) }

  // Tab stops at the picked fence, at each fence's buttons, at Build a fence and at both names.
  for key in ["down", "down"] { tab.press(key) }
  for _ in 0..1 + 3 + 12 * 4 + 1 + 2 {
    tab.press("tab")
    expect is_focus_clear_of_footer(tab)
  }

  expect tab.is_focused("Your friend's")

  // The arrow keys go through the fences themselves.
  tab.focus("Rabbit Fence 60 posts")
  for _ in 0..13 {
    tab.press("down")
    expect is_focus_clear_of_footer(tab)
  }

  expect tab.is_checked("Creek 12 20 posts")
}
