import test_tabs
import ./helpers { open_page }

with test_tabs

test "Sound and Show the odds are separate, the same in every tab, and kept after a reload" {
  (first, second) = (open_page(), open_page())
  first.click("Sound")
  expect second.is_checked("Sound") and not second.is_checked("Show the odds")
  second.click("Show the odds")
  first.reload()
  expect first.is_checked("Sound") and first.is_checked("Show the odds")
}
