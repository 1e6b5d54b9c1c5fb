import test_tabs { becomes_true, css, open_tab }

test "the die is bright brass, with dark hollows" with test_tabs {
  tab = open_tab("/")
  expect becomes_true(5s, () => tab.is_visible("In pale, an acorn above a rose"))
  width = tab.bounding_box(css("#brass")).width
  expect tab.color_at(css("#brass"), width * 0.35, width * 0.45).r > 180
  expect tab.color_at(css("#brass"), width * 0.49, width * 0.36).r < 110
}
