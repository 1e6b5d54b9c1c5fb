import ../rules/grid { Cell }

fn is_near(a: Point, b: Point) -> Bool { a.distance_to(b) < 1e-6 }

// The points of the die at the view's top left and bottom right.
fn runs(view: Lens, from: Point, to: Point) -> Bool {
  is_near(view.point_under(Point(-28.0, -28.0)), from)
    and is_near(view.point_under(Point(28.0, 28.0)), to)
}

fn at_power(power: F64) -> Lens {
  var view = Lens()
  view.zoom_to(power)
  view
}

test "the steps go to the next of 1, 2 and 4, from wherever the power is" {
  views = [1.0, 1.3, 2.0, 3.0, 4.0].map(at_power)
  expect views.map(Lens.stop_above) == [some(2.0), some(2.0), some(4.0), some(4.0), none]
  expect views.map(Lens.stop_below) == [none, some(1.0), some(1.0), some(2.0), some(2.0)]
  expect views.map(Lens.is_close) == [false, false, true, true, true]
}

test "the power is shown to a tenth, and as a stop only when it's at one" {
  expect [1.0, 1.01, 1.5, 1.99, 2.0, 2.01, 2.98, 3.99, 4.0].map(power => at_power(power).label())
    == ["1×", "1.1×", "1.5×", "1.9×", "2×", "2.1×", "3×", "3.9×", "4×"]
}

test "a drag stops at the edge of what 1× shows, and zooming out centers the die again" {
  var view = at_power(4.0)
  expect runs(view, Point(-7.0, -7.0), Point(7.0, 7.0))
  view.follow(Motion { x: 280.0, y: 560.0, dx: -40.0, dy: 9000.0 }, 560.0)
  expect runs(view, Point(-6.0, -28.0), Point(8.0, -14.0))
  view.zoom_to(2.0)
  expect runs(view, Point(-13.0, -28.0), Point(15.0, 0.0))
  view.zoom_to(1.0)
  expect view == Lens()
}

test "zooming keeps the point under the pointer, even as it reaches 4×" {
  var view = Lens()
  for scale in [1.3, 2.9, 7.0] {
    view.follow(Motion { x: 380.0, y: 100.0, scale }, 560.0)
    expect is_near(view.point_under(Point(10.0, -18.0)), Point(10.0, -18.0))
  }

  expect view.power() == 4.0
}

type Step =
  | drag(dx: i16, dy: i16)
  | zoom(x: u8, y: u8, percent: u8)
  | step_in
  | step_out
  | show(Cell)

test "whatever is done, the view is within bounds and each cell is found where it's drawn" (
  steps: List<Step>,
  cell: Cell,
) {
  var view = Lens()
  for step in steps {
    match step {
      :drag(dx, dy) => view.follow(Motion { x: 0.0, y: 0.0, dx: F64(dx), dy: F64(dy) }, 255.0)
      :zoom(x, y, percent) =>
        view.follow(Motion { x: F64(x), y: F64(y), scale: 0.5 + F64(percent) / 100.0 }, 255.0)
      :step_in => if view.stop_above() is some(stop) {
        view.zoom_to(stop)
        expect view.power() == stop
      }
      :step_out => if view.stop_below() is some(stop) {
        view.zoom_to(stop)
        expect view.power() == stop
      }
      :show(target) => {
        center = grid.center_of(grid.cell_at_clamped(grid.center_of(target)))
        view.bring_into_sight(center)
        expect [-1.0, 1.0].all(it => is_in_frame(view.spot_of(center.plus(Point(it, it)))))
      }
    }

    expect 1.0 <= view.power() <= 4.0
    for corner in [-28.0, 28.0] {
      expect is_in_frame(view.point_under(Point(corner, corner)).times(1.0 - 1e-9))
    }

    expect is_near(view.point_under(view.spot_of(grid.center_of(cell))), grid.center_of(cell))
  }
}

test "a point that's well in sight doesn't move the view" {
  var view = at_power(4.0)
  view.bring_into_sight(Point(-5.0, 5.0))
  expect view == at_power(4.0)
}

expect is_near(exit_of(Point(0.0, -12.0), Point(0.0, 80.0)), Point(0.0, 28.0))
expect is_near(exit_of(Point(8.0, 0.0), Point(48.0, -40.0)), Point(28.0, -20.0))
expect is_near(exit_of(Point(-28.0, 3.0), Point(-40.0, 90.0)), Point(-28.0, 3.0))
