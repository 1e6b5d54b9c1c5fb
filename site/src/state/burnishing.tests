// How far Burnish reaches from off the die.
import json { Json }
import random
import test_tabs { BrowserTab, css }
import ../player { cut, open_laptop, point_at, power, scars, wheel }
import ../rules/grid { Cell }
import ../rules/point { Point }

with test_tabs

// The vent's mouth is at (16.45, 16.5).
fn bench_with_a_slanting_vent() -> BrowserTab {
  tab = open_laptop()
  cut(tab, "Wide", (0.0, -17.0), (0.0, 8.0))
  cut(tab, "Narrow", (0.0, 10.0), (18.0, 18.0))
  expect scars(tab) == 30
  tab
}

fn burnish(tab: BrowserTab, stops: [(F64, F64)]) {
  tab.click("Burnish")
  for i, (x, y) in stops {
    point_at(tab, x, y)
    if i == 0 { tab.pointer_down() }
  }

  tab.pointer_up()
}

test "Burnish's click or drag off the die leaves the vent alone, and adds no step to Undo" {
  set_time_limit(120s)
  tab = bench_with_a_slanting_vent()
  burnish(tab, [(19.5, 19.5)])
  expect scars(tab) == 30
  burnish(tab, [(22.0, 16.0), (19.5, 19.5), (16.0, 22.0)])
  expect scars(tab) == 30
  point_at(tab, 19.0, 19.0)
  wheel(tab, 1)
  burnish(tab, [(25.0, 25.0)])
  expect power(tab) == "1.3×" and scars(tab) == 30
  tab.click("Undo")
  expect scars(tab) == 16
}

test "Burnish's click on a vent's mouth or on the next cell out reaches one cell each way" {
  set_time_limit(120s)
  tab = bench_with_a_slanting_vent()
  burnish(tab, [(16.45, 16.5)])
  expect scars(tab) == 28
  tab.click("Undo")
  burnish(tab, [(17.32, 17.0)])
  expect scars(tab) == 29
}

test "Burnish's ring goes off the die with the pointer, and Space there rubs nothing out" {
  set_time_limit(120s)
  tab = bench_with_a_slanting_vent()
  tab.click("Burnish")
  tab.focus(player.stage)
  point_at(tab, 19.05, 19.0)
  (frame, ring) = (tab.bounding_box(player.stage), tab.bounding_box(css(".cursor")))
  (x, y) = player.place_of(tab, 19.05, 19.0)
  expect (ring.x + ring.width / 2.0 - frame.x).is_near(x, 1.0)
  expect (ring.y + ring.height / 2.0 - frame.y).is_near(y, 1.0)
  player.press_all(tab, "space space")
  expect scars(tab) == 30 and player.reading(tab) == ""
}

data Draft { wide: List<Cell>, narrow: List<Cell> }

Draft is Json

const outer_cells: List<Cell> =
  grid.cells_where(cell => grid.is_on_face(cell) and grid.center_of(cell).length() > 18.0)

// Cuts all of those cells, drags Burnish, and returns the middles of the ones that it rubbed out.
fn rubbed_out(tab: BrowserTab, from: Point, to: Point) -> List<Point> {
  tab.store(
    :local,
    "drafts",
    `{"wat":` + json.encode(Draft { wide: [], narrow: outer_cells }) + "\}",
  )
  expect scars(tab) == outer_cells.size
  burnish(tab, [(from.x, from.y), (to.x, to.y)])
  left = json.decode<Map<Text, Draft>>(tab.stored(:local, "drafts") else "")["wat"].narrow
  outer_cells.filter(cell => not left.has(cell)).map(grid.center_of)
}

// The middle of a cell near the right of the rim, or of where one would be if they went on past it.
fn some_middle(farthest: F64, edit rng: random.Rng) -> Point {
  near = Point.polar(21.5 + (farthest - 21.5) * rng.float(), 0.7 * (rng.float() - 0.5))
  column = (near.x / 0.866025).round()
  Point(column * 0.866025, (near.y - column / 2.0).round() + column / 2.0)
}

test "Burnish rubs out what's within its reach of the pointer's path, and nothing else" {
  set_time_limit(300s)
  tab = open_laptop()
  var rng = random.new(0)
  for (notches, reach, farthest) in [(0, 1.0, 45.0), (1, 1.0, 26.5), (2, 0.0, 26.5)] {
    point_at(tab, 27.5, 0.0)
    wheel(tab, notches)
    for _ in 0..5 {
      (from, to) = (some_middle(26.5, edit rng), some_middle(farthest, edit rng))
      expect rubbed_out(tab, from, from)
        == outer_cells.map(grid.center_of).filter(it => it.distance_to(from) < reach + 0.01)

      // A run of cells strays from a straight line by less than 0.6.
      rubbed = rubbed_out(tab, from, to)
      for middle in outer_cells.map(grid.center_of) {
        distance = middle.distance_to_segment(from, to)
        if distance > reach + 0.6 { expect not rubbed.has(middle) }
        if distance < 0.2 + reach / 2.0 { expect rubbed.has(middle) }
      }
    }
  }
}
