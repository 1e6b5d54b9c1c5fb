import test_tabs { css }
import ../player { open_bench }

with test_tabs

test "the page and its help fit a phone" {
  set_time_limit(120s)
  tab = open_bench("/?name=WWWWWWWWWWWWWWWWWWWWWWWWWWWWWWWW")
  tab.resize(360, 740)
  expect tab.bounding_boxes(css("button, h2, #stage"))
    .all(box => box.x >= 0.0 and box.x + box.width <= 360.0)
  tab.click("How to play")
  expect tab.is_visible("Let the air out") and not tab.overflows_horizontally(css("dialog"))
}

test "How to play explains the loupe, and lists its keys" {
  set_time_limit(120s)
  tab = open_bench()
  tab.click("How to play")
  expect tab.is_visible("Use the loupe")
  expect ["Look", "Zoom in", "Zoom out"].all(label => tab.count(css("dialog dt", text: label)) == 1)
}

test "How to play mentions warming the die" {
  set_time_limit(120s)
  tab = open_bench()
  tab.click("How to play")
  expect tab.has_text(css("dialog"), "Warm the die gives the molten wax 20° more")
}
