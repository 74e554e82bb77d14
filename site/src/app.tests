import test_tabs { css, open_tab }

with test_tabs

test "the page opens on a numbered fence, with its ditches and two kangaroos" {
  tab = open_tab("/")
  expect tab.texts(css(".post-number")) == List.filled_by(60, post => "{post}")
  expect tab.count(css(".ditch")) == 14 and tab.count(css(".racer")) == 2
}
