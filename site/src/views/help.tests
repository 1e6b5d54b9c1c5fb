import test_tabs { BrowserTab, css }
import ../player { color_at, cut, open_bench, press_all, scars, stage }
import ../rules/point { Point }

with test_tabs

test "a groove can be cut, dropped and undone with the keyboard alone" {
  set_time_limit(120s)
  tab = open_bench()
  tab.focus(stage)
  press_all(tab, "2 down right right space right right right right space right")
  expect scars(tab) == 5 and color_at(tab, "grooves", 3.46, 1.25).a > 0
  press_all(tab, "1 space up up")
  expect scars(tab) == 11
  press_all(tab, "escape up")
  expect scars(tab) == 5
  tab.press("ctrl+z")
  expect scars(tab) == 0
}

test "pouring finishes a stroke that's under way, and Undo waits until the die is recut" {
  set_time_limit(120s)
  tab = open_bench()
  player.point_at(tab, 8.66, -5.0)
  tab.pointer_down()
  player.point_at(tab, 8.66, 4.0)
  tab.press("p")
  player.point_at(tab, 8.66, 9.0)
  tab.pointer_up()
  press_all(tab, "ctrl+z p p p")
  expect scars(tab) == 20
}

test "the page and its help fit a phone" {
  set_time_limit(120s)
  tab = open_bench("/?name=WWWWWWWWWWWWWWWWWWWWWWWWWWWWWWWW")
  tab.resize(360, 740)
  expect tab.bounding_boxes(css("button, h2, #stage"))
    .all(box => box.x >= 0.0 and box.x + box.width <= 360.0)
  tab.click("How to play")
  expect tab.is_visible("Let the air out") and not tab.overflows_horizontally(css("dialog"))
}

test "tabbing away from the die raises the tool, and keeps its groove" {
  set_time_limit(120s)
  tab = open_bench()
  tab.focus(stage)
  press_all(tab, "down space right tab")
  expect scars(tab) == 4 and tab.is_enabled("Undo")
}

test "while the next die is being sunk, Undo leaves the last one alone" {
  set_time_limit(120s)
  tab = open_bench()
  cut(tab, "Wide", (8.66, -5.0), (8.66, 4.0))
  tab.click("Cabinet")
  tab.click(css(".tile:nth-child(2)"))
  tab.focus("Cabinet")
  expect tab.is_visible("Sinking the die…")
  tab.press("ctrl+z")
  tab.back()
  player.wait_for_die(tab)
  expect scars(tab) == 20
}

test "once Narrow is chosen, even in the middle of a stroke, nothing more is cut wide" {
  set_time_limit(120s)
  tab = open_bench()
  tab.focus(stage)
  press_all(tab, "down space 1 right 2 right right right")
  expect scars(tab) == 4
  press_all(tab, "space right space")
  expect scars(tab) == 6
}

fn lifted_seal() -> BrowserTab {
  tab = open_bench()
  player.cut_down_the_middle(tab)
  player.pour(tab)
  tab.click("Lift the signet")
  tab.focus(stage)
  tab
}

fn light_on_acorns_left(tab: BrowserTab) -> Int { color_at(tab, "seal", -2.0, -7.0).r }

test "the arrows move the light on a seal" {
  set_time_limit(120s)
  tab = lifted_seal()
  facing_the_lamp = light_on_acorns_left(tab)
  press_all(tab, "right right right right")
  expect light_on_acorns_left(tab) < facing_the_lamp - 30
}

test "they light it from every side, just as the pointer does" {
  set_time_limit(180s)
  tab = lifted_seal()
  var by_key = List<Int>()
  for _ in 0..12 {
    tab.press("left")
    by_key.push(light_on_acorns_left(tab))
  }

  // The lamp starts at the upper left, and each press takes it 30° round.
  for i, level in by_key {
    side = Point.polar(22.0, (-127.3 - 30.0 * F64(i + 1)).to_radians())
    player.point_at(tab, side.x, side.y)
    expect (light_on_acorns_left(tab) - level).abs() <= 1
  }
}

test "How to play explains the loupe, and lists its keys" {
  set_time_limit(120s)
  tab = open_bench()
  tab.click("How to play")
  expect tab.is_visible("Use the loupe")
  expect ["Look", "Zoom in", "Zoom out"].all(label => tab.count(css("dialog dt", text: label)) == 1)
}

test "it mentions warming the die" {
  set_time_limit(120s)
  tab = open_bench()
  tab.click("How to play")
  expect tab.has_text(css("dialog"), "Warm the die gives the molten wax 20° more")
}
