import test_tabs { css }
import ../helpers { creek, open_list, own_fences }

with test_tabs

test "a kept fence is listed fourth, with its length and its ditches, and can be raced" {
  tab = open_list([creek()])
  expect own_fences(tab) == ["Creek 20 posts"] and tab.count(css(".listed .strip")) == 4
  second = css(".listed:nth-of-type(4) .strip rect:nth-of-type(2)")
  expect tab.attribute(second, "x") == "10" and tab.attribute(second, "width") == "4"
  tab.click("Creek 20 posts")
  tab.click("Start")
  expect tab.texts(css(".fence-name, .score")) == ["Creek", "0 / 20", "0 / 20"]
}

test "one's own fence is deleted after confirming, and a standard one can only be copied" {
  set_time_limit(120s)
  tab = open_list([creek()])
  expect tab.texts(css(".listed:nth-of-type(-n+3) button")) == ["Copy", "Copy", "Copy"]
  tab.click("Delete Creek")
  tab.click("Cancel")
  expect own_fences(tab) == ["Creek 20 posts"]
  tab.click("Delete Creek")
  tab.click("Delete")
  expect own_fences(tab).is_empty()

  // The focus is still in the dialog, though its button has gone.
  tab.press("h")
  expect tab.stored(:local, "race") is none
}

test "if the browser won't save a deletion, the page says so and the fence stays" {
  set_time_limit(120s)
  tab = open_list([creek()])
  tab.set_storage_full(true)
  for target in ["Delete Creek", "Delete"] { tab.click(target) }
  expect tab.is_visible("This browser couldn't save that. Its storage may be full or turned off.")
  expect own_fences(tab) == ["Creek 20 posts"]
}
