import test_tabs { BrowserTab }
import ../player { color_at, cut_down_the_middle, open_bench, point_at, pour, press_all, stage }

with test_tabs

fn lifted_seal() -> BrowserTab {
  tab = open_bench()
  cut_down_the_middle(tab)
  pour(tab)
  tab.click("Lift the signet")
  tab.focus(stage)
  tab
}

fn light_on_acorns_left(tab: BrowserTab) -> Int { color_at(tab, "seal", -2.0, -7.0).r }

test "the arrows move the light on a seal" {
  set_time_limit(120s)
  tab = lifted_seal()
  facing_the_lamp = light_on_acorns_left(tab)
  press_all(tab, "right right right right")
  expect light_on_acorns_left(tab) < facing_the_lamp - 30
}

test "the arrows light a seal from every side, just as the pointer does" {
  set_time_limit(180s)
  tab = lifted_seal()
  var by_key = List<Int>()
  for _ in 0..12 {
    tab.press("left")
    by_key.push(light_on_acorns_left(tab))
  }

  // The lamp starts at the upper left, and each press takes it 30° round.
  for i, level in by_key {
    held_at = Point.polar(22.0, (-127.3 - 30.0 * F64(i + 1)).to_radians())
    point_at(tab, held_at.x, held_at.y)
    expect (light_on_acorns_left(tab) - level).abs() <= 1
  }
}
