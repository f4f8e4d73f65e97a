import test_tabs { open_tab, role }

with test_tabs

test "the title is stitched" {
  tab = open_tab("/")
  expect tab.is_visible(role(:img, "And Finally, My Mother"))
}
