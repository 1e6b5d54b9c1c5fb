import random
import test_tabs { BrowserTab, css }
import ../player {
  change_to_margerys_die, cut, cut_down_the_middle, in_view, mark_at, open_bench, place_of,
  point_at, pour, power, press_all, reading, reading_at, replay_at, saved_picture, scars, stage,
  text_of, wheel, whole_die,
}

with test_tabs

fn zoom_to_four(tab: BrowserTab) {
  tab.click("Zoom in")
  tab.click("Zoom in")
}

test "the buttons and the keys step the power, and each stops at its end" {
  set_time_limit(120s)
  tab = open_bench()
  expect power(tab) == "1×" and in_view(tab) == whole_die
  expect tab.is_disabled("Zoom out") and tab.is_enabled("Zoom in")
  tab.click("Zoom in")
  expect power(tab) == "2×" and in_view(tab) == "x -14 to 14, y -14 to 14"
  tab.click("Zoom in")
  expect power(tab) == "4×" and in_view(tab) == "x -7 to 7, y -7 to 7"
  expect tab.is_disabled("Zoom in") and tab.is_enabled("Zoom out")
  for (key, shown) in [("+", "4×"), ("-", "2×"), ("-", "1×"), ("-", "1×"), ("+", "2×")] {
    tab.press(key)
    expect power(tab) == shown
  }

  // This is a plus that's typed without Shift, as on a keypad.
  tab.key_down("+")
  expect power(tab) == "4×"
}

test "a stroke that's dragged out of view is cut to the edge, and doesn't start again" {
  set_time_limit(120s)
  tab = open_bench()

  // This leaves room on the screen for where (0, 20) would be.
  tab.resize(400, 1000)
  zoom_to_four(tab)
  point_at(tab, 0.0, -3.0)
  tab.pointer_down()
  point_at(tab, 0.0, 20.0)
  expect scars(tab) == 8 and tab.is_enabled("Undo") and reading(tab) == "Hollow"
  point_at(tab, 6.06, 0.5)
  point_at(tab, -6.06, 0.5)
  tab.pointer_up()
  expect scars(tab) == 8
  press_all(tab, "- -")
  expect reading_at(tab, 0.0, 3.0) == "Wide groove" and reading_at(tab, 0.0, 14.0) == "Brass"
  tab.click("Undo")
  cut(tab, "Wide", (0.0, -3.0), (0.0, 20.0))
  expect scars(tab) == 22
}

test "zooming ends a stroke and keeps it, unless there's no further to go" {
  set_time_limit(120s)
  tab = open_bench()
  point_at(tab, 8.66, -5.0)
  tab.pointer_down()
  tab.press("-")
  point_at(tab, 8.66, 4.0)
  tab.press("+")
  expect scars(tab) == 20 and tab.is_enabled("Undo")
  point_at(tab, 8.66, 9.0)
  tab.pointer_up()
  expect scars(tab) == 20
}

test "a resting mouse reads and cuts the cell that a zoom brings under it" {
  set_time_limit(120s)
  tab = open_bench()
  tab.focus(stage)
  expect reading_at(tab, 0.0, 8.0) == "Hollow"
  press_all(tab, "+ +")
  expect reading(tab) == "Brass"
  press_all(tab, "space space")
  expect scars(tab) == 2 and reading_at(tab, 0.0, 2.0) == "Wide groove"
}

fn is_tool_in_sight(tab: BrowserTab) -> Bool {
  (frame, tool) = (tab.bounding_box(stage), tab.bounding_box(css(".cursor")))
  frame.x <= tool.x <= frame.x + frame.width - tool.width
    and frame.y <= tool.y <= frame.y + frame.height - tool.height
}

test "the arrows bring the view along, without ending the stroke" {
  set_time_limit(180s)
  tab = open_bench()
  tab.focus(stage)
  for key in "+ + 2 space {"down ".repeat(20)}space".split(' ') {
    tab.press(key)
    expect is_tool_in_sight(tab)
  }

  expect scars(tab) == 11 and reading(tab) == "Narrow groove"
  tab.click("Undo")
  expect scars(tab) == 0
}

test "Space brings back a tool that a zoom has left out of sight" {
  set_time_limit(120s)
  tab = open_bench()
  point_at(tab, -17.32, -10.0)
  zoom_to_four(tab)
  expect not is_tool_in_sight(tab)
  tab.press_in(stage, "space")
  expect is_tool_in_sight(tab) and reading_at(tab, -17.32, -10.0) == "Wide groove"
}

test "the chalk is drawn afresh where the view has it, with a pixel for each of the screen's" {
  set_time_limit(120s)
  tab = open_bench()
  tab.click("Hint")
  tab.resize(360, 740, pixel_ratio: 3.0)
  zoom_to_four(tab)
  expect tab.attribute(css("#marks"), "width") == "1080"
  expect mark_at(tab, 0.0, 2.0).r == 255 and mark_at(tab, -3.46, 2.0).a == 0
}

fn drag(tab: BrowserTab, from: (F64, F64), to: (F64, F64)) {
  end = place_of(tab, to.0, to.1)
  point_at(tab, from.0, from.1)
  tab.pointer_down()
  tab.point_at(stage, end.0, end.1)
  tab.pointer_up()
}

test "Look drags the view until it stops at the edge, and never cuts" {
  set_time_limit(120s)
  tab = open_bench()
  zoom_to_four(tab)
  tab.click("Look")
  drag(tab, (0.0, -6.0), (0.0, 6.0))
  expect in_view(tab) == "x -7 to 7, y -19 to -5"
  drag(tab, (0.0, -18.0), (0.0, -6.0))
  expect in_view(tab) == "x -7 to 7, y -28 to -14"
  expect reading_at(tab, 0.0, -21.0) == "Brass" and reading_at(tab, 0.0, -17.0) == "Well"
  press_all(tab, "1 4 space up up up space")
  expect scars(tab) == 0 and tab.is_disabled("Undo")
  tab.click("Zoom out")
  tab.click("Zoom out")
  expect in_view(tab) == whole_die
}

test "the wheel zooms smoothly about the pointer, and ends a stroke" {
  set_time_limit(120s)
  tab = open_bench()
  point_at(tab, 0.0, 14.0)
  tab.pointer_down()
  wheel(tab, -1)
  point_at(tab, 0.0, 18.0)
  wheel(tab, 1)
  expect power(tab) == "1.3×" and scars(tab) == 10 and tab.is_enabled("Undo")
  wheel(tab, 5)
  expect power(tab) == "4×" and in_view(tab) == "x -7 to 7, y 6.5 to 20.5"
  expect reading(tab) == "Wide groove"
  point_at(tab, 0.0, 20.0)
  tab.pointer_up()
  expect scars(tab) == 10
  wheel(tab, -1)
  tab.click("Zoom out")
  expect power(tab) == "2×"
  wheel(tab, -3)
  expect power(tab) == "1×" and in_view(tab) == whole_die
}

test "while the die holds wax a cutting tool drags the view, and reads as it does at 1×" {
  set_time_limit(180s)
  tab = open_bench()
  cut_down_the_middle(tab)
  pour(tab)
  press_all(tab, "+ +")
  expect reading_at(tab, 0.0, 2.0) == "Wide groove: filled at tick 30, at 50°"
  drag(tab, (0.0, -6.0), (0.0, 6.0))
  expect reading_at(tab, 0.0, -17.0) == "Well: filled at tick 1, at 79°"
  drag(tab, (0.0, -6.0), (0.0, -18.0))
  drag(tab, (6.0, 6.0), (2.0, -7.0))
  drag(tab, (4.0, 10.0), (4.0, 9.0))
  expect in_view(tab) == "x -3 to 11, y 7 to 21"
  expect reading_at(tab, 0.0, 8.0) == "Hollow: filled at tick 41, at 39°"
  expect reading_at(tab, 0.0, 14.0) == "Narrow groove: filled at tick 53, at 20°"
  expect reading_at(tab, 3.46, 13.0) == "Hollow: air trapped at tick 53"
  expect reading_at(tab, 0.0, 20.0) == "Narrow groove: stayed empty"
  expect reading_at(tab, 8.66, 8.0) == "Brass"
  replay_at(tab, 40)
  expect reading_at(tab, 0.0, 8.0) == "Hollow: empty so far"
  expect in_view(tab) == "x -3 to 11, y 7 to 21"
  press_all(tab, "p p")
  expect scars(tab) == 26
}

fn cells_across_cursor(tab: BrowserTab) -> Text {
  (tab.bounding_box(css(".cursor")).width * 56.0 / tab.bounding_box(css("#brass")).width).to_fixed(
    0
  )
}

test "from 2× up, Burnish rubs out one cell at a time, and its cursor shrinks to match" {
  set_time_limit(180s)
  tab = open_bench()
  cut_down_the_middle(tab)
  for (notches, shown, left, across) in [
    (0, "1×", 23, "3"), (2, "1.8×", 23, "3"), (3, "4×", 25, "1"),
  ] {
    point_at(tab, 0.0, 18.0)
    wheel(tab, notches)
    expect power(tab) == shown and reading(tab) == "Narrow groove"
    view = in_view(tab)
    cut(tab, "Burnish", (0.0, 18.0), (0.0, 18.0))
    expect scars(tab) == left and cells_across_cursor(tab) == across
    tab.click("Undo")
    expect scars(tab) == 26 and in_view(tab) == view
  }

  tab.click("Zoom out")
  cut(tab, "Burnish", (0.0, 17.0), (0.0, 18.0))
  expect power(tab) == "2×" and scars(tab) == 24 and cells_across_cursor(tab) == "1"
}

test "the seal and its picture are whole, and recutting returns to the view and the readings" {
  set_time_limit(300s)
  tab = open_bench()
  cut_down_the_middle(tab)
  pour(tab)
  tab.click("Lift the signet")
  from_afar = saved_picture(tab)
  tab.click("Recut the die")
  zoom_to_four(tab)
  tab.click("Look")
  drag(tab, (0.0, 6.0), (0.0, -1.0))
  drag(tab, (0.0, 13.0), (0.0, 6.0))
  left = "x -7 to 7, y 7 to 21"
  pour(tab)
  expect in_view(tab) == left and tab.count(css("#cells, #reading")) == 2

  // Nothing zooms or drags a seal, or the view that's waiting behind it.
  tab.click("Lift the signet")
  press_all(tab, "-")
  drag(tab, (0.0, 0.0), (9.0, 9.0))
  tab.scroll_by(stage, 0.0, 100.0)
  expect in_view(tab) == whole_die and tab.count(css("#cells, #reading")) == 0
  expect text_of(tab, ".measure") == "95% of the crest filled, with 26 scars. Par is 32."
  expect saved_picture(tab) == from_afar

  tab.click("Recut the die")
  expect in_view(tab) == left and reading_at(tab, 3.46, 13.0) == "Hollow: air trapped at tick 53"
  expect [0.25, 0.34, 0.43].map(out => mark_at(tab, 3.464 + out, 13.0).b) == [0, 255, 0]
  cut(tab, "Wide", (0.0, 14.0), (0.0, 14.0))
  expect reading(tab) == "Wide groove"
  tab.click("Undo")
  expect reading(tab) == "Narrow groove: filled at tick 53, at 20°"
  tab.click("Clear")
  tab.click("Restore best")
  expect scars(tab) == 26 and in_view(tab) == left
  player.reload(tab)
  expect power(tab) == "1×" and reading_at(tab, 0.0, 14.0) == "Narrow groove"
}

test "each tab has its own view of the grooves that they share, and another die begins at 1×" {
  set_time_limit(240s)
  (near, far) = (open_bench(), open_bench())
  zoom_to_four(near)
  cut(far, "Narrow", (0.0, 0.0), (0.0, 1.0))
  cut(near, "Wide", (0.0, 2.0), (0.0, 3.0))
  expect (power(near), power(far)) == ("4×", "1×") and scars(near) == 6 and scars(far) == 6
  expect reading_at(near, 0.0, 1.0) == "Narrow groove"
    and reading_at(far, 0.0, 2.0) == "Wide groove"
  change_to_margerys_die(near)
  expect power(near) == "1×" and in_view(near) == whole_die
}

type Glance = step_in | step_out | turn_wheel | point | arrow | pinch | drag_with_look

// Each kind of glance is taken in turn with each tool, at places that are drawn at random.
test "zooming, moving the view and reading never change the grooves or the pour" {
  set_time_limit(300s)
  var rng = random.new(each(0, 1))
  tab = open_bench()
  cut_down_the_middle(tab)
  (saved, width) = (tab.stored(:local, "drafts"), tab.bounding_box(stage).width)
  var glances = Glance.all.flat_map(glance => ["1", "2", "3"].map(key => (glance, key)))
  rng.shuffle(edit glances)
  for (glance, key) in glances {
    [x, y, other_x, other_y] =
      List.filled_by(4, _ => width * (0.2 + 0.6 * rng.float())) else continue
    tab.press_in(stage, key)
    match glance {
      :step_in => tab.press("+")
      :step_out => tab.press("-")
      :turn_wheel => tab.scroll_by(stage, 0.0, x - y)
      :point => tab.point_at(stage, x, y)
      :arrow => press_all(tab, "down left")
      :pinch => {
        tab.finger_down(stage, x, y)
        tab.finger_down(stage, other_x, other_y, finger: 2)
        tab.finger_move(stage, y, other_x)
        tab.finger_up()
        tab.finger_move(stage, other_y, x, finger: 2)
        tab.finger_up(finger: 2)
      }
      :drag_with_look => {
        tab.press("4")
        tab.point_at(stage, x, y)
        tab.pointer_down()
        tab.press(key)
        tab.point_at(stage, other_x, other_y)
        tab.pointer_up()
      }
    }

    expect scars(tab) == 26 and tab.stored(:local, "drafts") == saved
  }

  pour(tab)
  tab.click("Lift the signet")
  expect text_of(tab, ".measure") == "95% of the crest filled, with 26 scars. Par is 32."
}
