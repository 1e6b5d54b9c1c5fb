import test_tabs { BrowserTab, css }
import ../player {
  cut, cut_down_the_middle, mark_at, open_bench, point_at, pour, press_all, replay_at, wheel,
}

with test_tabs

// Tells a cell's kind as a player would, from the color at its middle.
fn look_of(tab: BrowserTab, place: Point) -> Str {
  color = mark_at(tab, place.x, place.y, layer: "cells")
  if color.a == 0 { return "untinted" }
  if color.g > 150 { return "Brass" }
  if color.r > 120 { return "Wide groove" }
  if color.g > 60 { "Narrow groove" } else { "Hollow" }
}

test "there are outlines from 2× up, and not below" {
  set_time_limit(120s)
  tab = open_bench()
  expect tab.count(css("#cells")) == 0
  wheel(tab, 2)
  expect player.power(tab) == "1.8×" and tab.count(css("#cells")) == 0
  for _ in 0..2 {
    tab.click("Zoom in")
    expect mark_at(tab, 0.0, 1.5, layer: "cells").r < 160
    expect mark_at(tab, 0.0, 1.4, layer: "cells").r > 200
  }
}

test "in an odd view, a cell is drawn as what it reads, and is the one that a click cuts" {
  set_time_limit(300s)
  tab = open_bench()
  cut(tab, "Wide", (5.2, 2.0), (5.2, 9.0))
  cut(tab, "Narrow", (6.93, 2.0), (6.93, 9.0))
  point_at(tab, 10.39, 9.0)
  wheel(tab, 4)
  var kinds = Set<Text>()
  for column in 2..=9 {
    center = grid.center_of(grid.cell_at_clamped(Point(0.866 * F64(column), 6.1)))
    edge = center.plus(Point.polar(0.44, F64(column)))
    kind = player.reading_at(tab, edge.x, edge.y)
    expect look_of(tab, center) == kind
    kinds.add(kind)
  }

  expect kinds.size == 4
  cut(tab, "Wide", (8.66, 6.45), (8.66, 6.45))
  expect [5.0, 6.0, 7.0].map(y => look_of(tab, Point(8.66, y))) == ["Brass", "Wide groove", "Brass"]
}

test "a cell loses its tint at the tick that wax fills it, and keeps its border" {
  set_time_limit(120s)
  tab = open_bench()
  cut_down_the_middle(tab)
  pour(tab)
  press_all(tab, "+")
  replay_at(tab, 29)
  expect look_of(tab, Point(0.0, 2.0)) == "Wide groove"
  replay_at(tab, 30)
  expect look_of(tab, Point(0.0, 2.0)) == "untinted" and look_of(tab, Point(0.0, 8.0)) == "Hollow"
  expect mark_at(tab, 0.0, 2.36, layer: "cells").r == 255
}
