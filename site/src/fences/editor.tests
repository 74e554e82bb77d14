import random
import test_tabs { BrowserTab, css, open_blank_tab, wait }
import ../helpers {
  creek, creek_ditches, ditches_in_editor, edit_creek, open_list, own_fences, refusals, save_as,
  switch_posts,
}
import ../rules/cup { Cup, FairCup }
import ../rules/design { Design }

with test_tabs

fn verdict(tab: BrowserTab) -> Text { tab.texts(css(".verdict p")).join(" ") }

// The start and the finish have no button, so this is one less than the length.
fn last_post_showing(tab: BrowserTab) -> Int { tab.count(css(".posts button")) }

test "a name that's taken or too long is refused, with the reason" {
  set_time_limit(120s)
  tab = open_list([creek()])
  tab.click("Copy Creek")
  for taken in [" creek ", "RABBIT FENCE"] {
    save_as(tab, taken)
    expect refusals(tab) == ["Another fence already has that name."]
  }

  save_as(tab, "x".repeat(25))
  expect refusals(tab) == ["Give the fence a name of 1 to 24 characters."]
}

test "a ditch that's too wide is marked and named, and can't be saved until it's mended" {
  set_time_limit(120s)
  tab = edit_creek()
  switch_posts(tab, [14])
  wait(100ms)
  expect verdict(tab)
    == "The ditch at posts 10–19 is too wide. A ditch can be 5 posts wide at most."
  expect tab.texts(css(".too-wide")).join(" ") == "10 11 12 13 14 15 16 17 18 19"
  tab.press_in("Name", "enter")
  expect tab.is_disabled("Save")
  switch_posts(tab, [2])
  expect verdict(tab).starts_with("The ditches at posts 2–7, 10–19 are too wide.")
  switch_posts(tab, [2, 14])
  wait(100ms)
  expect verdict(tab) == "Going first wins 55.6%"
  expect tab.is_enabled("Save") and tab.count(css(".too-wide")) == 0
}

test "the chance is never an earlier layout's, and editing goes on while it's worked out" {
  set_time_limit(120s)
  tab = edit_creek()

  // Creek's figure has either been shown, or is still on its way.
  if each(true, false) {
    wait(100ms)
    expect verdict(tab) == "Going first wins 55.6%"
  }

  switch_posts(tab, [5])
  expect verdict(tab) == "Working out the chances…"
  always(() => not verdict(tab).contains("55.6%"), () => wait(100ms))
  expect verdict(tab).starts_with("Going first wins")
}

test "on a bare fence going first always wins, and it can be saved" {
  set_time_limit(120s)
  tab = open_list([])
  tab.click("Build a fence")
  tab.type("Posts", "20")
  wait(100ms)
  expect verdict(tab) == "Going first wins 100.0%"
  save_as(tab, "Bare")
  expect own_fences(tab) == ["Bare 20 posts"]
}

test "shortening hides the ditches at or past the finish, and lengthening brings them back" {
  set_time_limit(120s)
  tab = open_list([])
  tab.click("Copy Home Paddock")
  wait(100ms)
  expect verdict(tab) == "Going first wins 55.2%"
  before_28: List<Int> = [3, 6, 8, 9, 10, 12, 13, 14, 15, 17, 18, 20, 23, 26, 27]
  tab.type("Posts", "28")
  expect ditches_in_editor(tab) == before_28
  tab.type("Posts", "45")
  expect ditches_in_editor(tab) == before_28 + [28, 29, 31, 32, 33, 34, 36]
  expect last_post_showing(tab) == 44
}

test "the chance leaves out the hidden ditches" {
  set_time_limit(120s)
  tab = edit_creek()
  tab.type("Posts", "30")
  switch_posts(tab, [20, 21, 22, 25])
  tab.type("Posts", "20")
  wait(100ms)
  expect verdict(tab) == "Going first wins 55.6%"
}

test "correcting a length loses no ditch, and a surprise forgets the hidden ones" {
  set_time_limit(120s)
  tab = open_list([])
  tab.click("Copy Dingo Fence")
  dingo = ditches_in_editor(tab)
  tab.type("Posts", "200")
  for key in ["backspace", "backspace", "backspace", "1", "0", "0"] { tab.press(key) }
  expect tab.value("Posts") == "100" and ditches_in_editor(tab).size == 55
  tab.type("Posts", "30")
  expect ditches_in_editor(tab).size == 17
  tab.type("Posts", "100")
  expect ditches_in_editor(tab) == dingo

  tab.type("Posts", "30")
  tab.click("Surprise me")
  wait(100ms)
  surprising = ditches_in_editor(tab)
  tab.type("Posts", "100")
  expect not dingo.starts_with(surprising) and ditches_in_editor(tab) == surprising
  expect last_post_showing(tab) == 99
}

test "hidden ditches aren't marked as too wide or saved, and don't outlast the editor" {
  set_time_limit(120s)
  showing: List<Int> = [3, 6, 8, 9, 10, 12, 13, 14, 15, 17, 18, 20, 23, 24, 25, 26, 27]
  tab = open_list([])
  tab.click("Copy Home Paddock")
  tab.type("Posts", "28")
  switch_posts(tab, [24, 25])
  expect tab.is_enabled("Save") and tab.count(css(".too-wide")) == 0
  tab.type("Posts", "45")
  expect ditches_in_editor(tab) == showing + [28, 29, 31, 32, 33, 34, 36]
  expect verdict(tab).starts_with("The ditch at posts 23–29 is too wide.")
  expect tab.is_disabled("Save")

  tab.type("Posts", "28")
  save_as(tab, "Short")
  tab.click("Share Short")
  expect tab.value("Link").ends_with("?fence=28,3,6,8-10,12-15,17-18,20,23-27&name=Short")
  for target in ["Close", "Edit Short"] { tab.click(target) }
  tab.type("Posts", "45")
  expect ditches_in_editor(tab) == showing and last_post_showing(tab) == 44
}

test "whatever is typed in Posts, only a switch or a surprise changes which posts are ditches" {
  set_time_limit(240s)
  tab = open_list([])
  tab.click(each("Copy Home Paddock", "Copy Dingo Fence"))
  var ditches = ditches_in_editor(tab), generator = random.new(1)
  for _ in 0..80 {
    match generator.below(12) {
      0..=3 => tab.type("Posts", "{generator.below(110)}")
      4 | 5 => tab.press_in("Posts", "backspace")
      6 | 7 => tab.press_in("Posts", "{generator.below(10)}")
      8 => if tab.is_enabled("Surprise me") {
        tab.click("Surprise me")
        wait(100ms)
        ditches = ditches_in_editor(tab)
      }
      else => {
        post = 1 + generator.below(last_post_showing(tab))
        switch_posts(tab, [post])
        if ditches.has(post) { ditches.retain(other => other != post) } else { ditches.push(post) }
      }
    }

    finish = last_post_showing(tab) + 1
    showing = ditches.filter(post => post < finish).sorted()
    expect ditches_in_editor(tab) == showing

    typed = tab.value("Posts").to_int() else 0
    is_too_wide = showing.any(post => [1, 2, 3, 4, 5].all(gap => showing.has(post + gap)))
    expect (finish == typed) == (20 <= typed <= 100)
    expect (tab.count(css(".too-wide")) > 0) == is_too_wide
    expect tab.is_enabled("Save") == (finish == typed and not is_too_wide)
  }
}

test "a length that isn't allowed can't be saved, and typing it loses no ditch" {
  set_time_limit(120s)
  tab = open_list([])
  tab.click("Copy Home Paddock")
  ditches = ditches_in_editor(tab)
  for typed in ["", "19", "101", "250", "20.5", "-30"] {
    tab.type("Posts", typed)  // This goes a key at a time.
    expect verdict(tab) == "A fence has a whole number of posts, from 20 to 100."
    expect tab.is_disabled("Save") and ditches_in_editor(tab) == ditches
  }
}

test "a refused length shows the posts from before it was typed, or as they were at a switch" {
  set_time_limit(120s)
  tab = open_list([])
  tab.click("Copy Dingo Fence")
  tab.type("Posts", "250")
  expect last_post_showing(tab) == 99
  tab.press("backspace")
  expect last_post_showing(tab) == 24 and tab.is_enabled("Save")
  tab.press("backspace")
  expect last_post_showing(tab) == 24 and tab.is_disabled("Save") and tab.is_disabled("Surprise me")

  tab.press("5")
  switch_posts(tab, [1])
  tab.press_in("Posts", "0")
  expect tab.value("Posts") == "250" and last_post_showing(tab) == 24
  tab.type("Posts", "100")
  expect ditches_in_editor(tab).size == 56
}

test "each surprise is a new fence of the present length, and takes none of the race's dice"
    with Cup = FairCup {} {
  set_time_limit(120s)
  tab = edit_creek()
  tab.type("Posts", "23")
  var seen = Set.of([creek_ditches])
  for _ in 0..3 {
    tab.click("Surprise me")
    wait(100ms)
    expect seen.add(ditches_in_editor(tab)) and last_post_showing(tab) == 22
    expect verdict(tab).starts_with("Going first wins 5") and tab.is_enabled("Save")
  }

  expect Cup.roll.calls.size == 0 and tab.stored(:local, "race") is none
}

test "a surprise that's still on its way doesn't undo a later edit" {
  set_time_limit(120s)
  tab = edit_creek()
  tab.click("Surprise me")
  if each(true, false) { switch_posts(tab, [1]) } else { tab.type("Posts", "30") }
  edited = (ditches_in_editor(tab), last_post_showing(tab))
  wait(100ms)
  expect (ditches_in_editor(tab), last_post_showing(tab)) == edited
  expect edited.0.ends_with(creek_ditches)
}

test "Cancel and Escape change nothing, and no key in the editor makes a move" {
  set_time_limit(120s)
  tab = edit_creek()
  stored = tab.stored(:local, "fences")
  tab.type("Name", "River")
  switch_posts(tab, [1])
  tab.press("h")
  if each(true, false) { tab.click("Cancel") } else { tab.press("escape") }
  expect own_fences(tab) == ["Creek 20 posts"] and tab.is_checked("Rabbit Fence 60 posts")
  expect tab.stored(:local, "fences") == stored and tab.stored(:local, "race") is none
}

test "a thirteenth is refused and stays in the editor, and one of the twelve keeps its place" {
  set_time_limit(120s)
  tab = open_list(List.filled_by(12, at => Design { ..creek(), name: "Creek {at}" }))
  tab.click("Copy Creek 0")
  switch_posts(tab, [1])
  save_as(tab, "One more")
  expect refusals(tab) == ["You already have 12 fences, which is all that can be kept."]
  expect ditches_in_editor(tab) == [1] + creek_ditches

  tab.click("Cancel")
  tab.click("Edit Creek 4")
  tab.type("Posts", "22")
  tab.click("Save")
  expect own_fences(tab)
    == List.filled_by(12, at => "Creek {at} {if at == 4 { 22 } else { 20 }} posts")
}

test "a fence that the browser can't save stays in the editor, and isn't listed" {
  set_time_limit(120s)
  tab = edit_creek()
  tab.set_storage_full(true)
  save_as(tab, "A longer name")
  expect refusals(tab)
    == ["This browser couldn't save that. Its storage may be full or turned off."]
  expect ditches_in_editor(tab) == creek_ditches
  tab.click("Cancel")
  expect own_fences(tab) == ["Creek 20 posts"]
}

test "the posts can be switched from the keyboard" {
  set_time_limit(120s)
  tab = open_list([])
  tab.click("Build a fence")
  tab.focus("Surprise me")
  for key in ["tab", "space", "right", "tab", "enter", "end", "space", "left", "space"] {
    tab.press(key)
  }

  expect ditches_in_editor(tab) == [1, 3, 38, 39]
}

test "the longest fence can be built by touch on a phone 320 pixels wide" {
  set_time_limit(120s)
  tab = open_blank_tab()
  tab.add_touch_screen()
  tab.resize(320, 568)
  tab.visit("/")
  for target in ["New race", "Build a fence"] { tab.tap(target) }
  tab.type("Posts", "100")
  for post in [1, 50, 99] { tab.tap("Ditch at post {post}") }

  expect ditches_in_editor(tab) == [1, 50, 99] and not tab.overflows_horizontally(css(".editor"))
  expect tab.bounding_boxes(css(".posts button")).all(box => {
    box.x >= 0.0 and box.x + box.width <= 320.0 and min(box.width, box.height) >= 38.0
  })

  save_as(tab, "W".repeat(24))
  expect own_fences(tab).size == 1 and not tab.overflows_horizontally(css(".new-race"))
}

test "a double click on Save doesn't go through to Start, which is behind it on a phone" {
  set_time_limit(120s)
  tab = open_list([creek()])
  tab.resize(320, 640)
  tab.scroll_by(css(".new-race"), 0, 2000)
  start = tab.bounding_box("Start")
  tab.click("Edit Creek")
  tab.type("Posts", "100")
  expect tab.bounding_box("Save").overlaps(start)
  tab.double_click("Save")
  expect tab.stored(:local, "race") is none and own_fences(tab) == ["Creek 100 posts"]
}

test "a post stays under the pointer when it makes a ditch too wide" {
  set_time_limit(120s)
  tab = edit_creek()
  tab.resize(320, 720)
  place = tab.bounding_box("Ditch at post 14")
  switch_posts(tab, [14])
  expect tab.bounding_box("Ditch at post 14") == place
}
