import json
import test_tabs { css }
import ../helpers { creek, open_list, own_fences, saved_fence }

with test_tabs

test "a kept fence is listed fourth, with its length and its ditches, and can be raced" {
  tab = open_list([creek()])
  expect own_fences(tab) == ["Creek 20 posts"] and tab.count(css(".listed .strip")) == 4
  second = css(".listed:nth-of-type(4) .strip rect:nth-of-type(2)")
  expect tab.attribute(second, "x") == "10" and tab.attribute(second, "width") == "4"
  tab.click("Creek 20 posts")
  tab.click("Start")
  expect tab.texts(css(".fence-name, .score")) == ["Creek", "0 / 20", "0 / 20"]
}

test "a race starts on the fence that's listed, though another tab changed it once it was picked" {
  tab = open_list([creek()])
  tab.click("Creek 20 posts")
  (now_kept, name, length) =
    each((saved_fence("Creek", ".".repeat(25)), "Creek", 25), ("", "Rabbit Fence", 60))
  tab.store(:local, "fences", "[{now_kept}]")
  expect tab.is_checked("{name} {length} posts")
  tab.click("Start")
  expect tab.texts(css(".fence-name, .score")).join(", ") == "{name}, 0 / {length}, 0 / {length}"
}

test "a tab that slept while another kept a fence lists it when it wakes" {
  tab = open_list([])
  tab.hide()
  tab.store(:local, "fences", "[{json.encode(creek())}]", is_heard: false)
  tab.show()
  expect own_fences(tab) == ["Creek 20 posts"]
}
