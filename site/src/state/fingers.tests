// Which fingers cut, mostly on a phone.
import random
import test_tabs { BrowserTab }
import ../player {
  cut, cut_down_the_middle, land, lift_both, middle_of, open_bench, open_phone, place_at_1x,
  place_of, power, reload, scars, slide, stage,
}

with test_tabs

// Each finger goes from one point of the die to another, as they're drawn before the pinch.
fn spread(tab: BrowserTab, fingers: [((F64, F64), (F64, F64))]) {
  ends = fingers.map(((_, to)) => place_of(tab, to.0, to.1))
  for i, (from, _) in fingers { land(tab, i + 1, place_of(tab, from.0, from.1)) }
  for i, end in ends { slide(tab, i + 1, end) }

  lift_both(tab)
}

test "a pinch with a finger in the view's corner zooms and cuts nothing, whichever lands first" {
  set_time_limit(120s)
  tab = open_phone()
  on_brass = ((12.0, 12.0), (4.0, 4.0))
  in_corner = ((21.0, 21.0), (26.0, 26.0))
  spread(tab, each([on_brass, in_corner], [in_corner, on_brass]))
  expect scars(tab) == 0 and tab.is_disabled("Undo")

  // The fingers were 9 cells apart each way, and are now 22.
  expect power(tab) == "2.4×"
}

test "a pinch with a finger in the view's corner rubs nothing out with Burnish" {
  set_time_limit(120s)
  tab = open_phone()
  cut_down_the_middle(tab)
  tab.click("Burnish")
  spread(tab, [((0.0, 20.0), (0.0, 12.0)), ((-20.0, 22.0), (-26.0, 27.0))])
  expect scars(tab) == 26
  reload(tab)
  expect scars(tab) == 26
}

test "a finger just below the view stops the stroke of one inside it, which then drags the view" {
  set_time_limit(120s)
  tab = open_phone()
  tab.click("Zoom in")
  end = place_of(tab, 8.66, 0.0)
  land(tab, 1, place_of(tab, 8.66, 9.0))
  land(tab, 2, (180.0, 362.0))
  slide(tab, 1, end)
  lift_both(tab)
  expect scars(tab) == 0 and tab.is_disabled("Undo")

  // The finger that's inside the view drags it, and doesn't zoom.
  expect power(tab) == "2×" and player.in_view(tab) == "x -14 to 14, y -5 to 23"
}

test "a finger sets off at 10 pixels, even if it then comes back" {
  set_time_limit(120s)
  tab = open_bench()
  (x, y) = place_at_1x(tab, 8.66, 0.0)
  for (drift, left) in [(9.5, 0), (10.5, 2)] {
    land(tab, 1, (x, y))
    slide(tab, 1, (x, y + drift))
    slide(tab, 1, (x, y))
    land(tab, 2, place_at_1x(tab, -8.66, 0.0))
    lift_both(tab)
    expect scars(tab) == left and tab.is_disabled("Undo") == (left == 0)
  }
}

// The first finger cuts 20 scars, and stays down. Halfway along, a second either comes to rest in
// the view's corner, or is dragged over the brass and lifted.
fn cut_past_a_late_finger(tab: BrowserTab, rests_in_corner: Bool) {
  land(tab, 1, place_of(tab, 8.66, -5.0))
  slide(tab, 1, place_of(tab, 8.66, 0.0))
  if rests_in_corner {
    land(tab, 2, place_of(tab, 21.0, 21.0))
  } else {
    land(tab, 2, place_of(tab, -8.66, 0.0))
    slide(tab, 2, place_of(tab, -18.0, 9.0))
    tab.finger_up(finger: 2)
  }

  slide(tab, 1, place_of(tab, 8.66, 4.0))
}

test "a second finger that lands once the first has set off doesn't zoom or cut" {
  set_time_limit(120s)
  tab = if each(true, false) { open_phone() } else { open_bench() }
  for rests_in_corner in [false, true] {
    cut_past_a_late_finger(tab, rests_in_corner)
    if rests_in_corner { lift_both(tab) } else { tab.finger_up() }
    expect scars(tab) == 20 and power(tab) == "1×"
    tab.click("Undo")
  }
}

test "a touch that's canceled cuts nothing, however far it has gone" {
  set_time_limit(120s)
  tab = open_bench()
  cut_past_a_late_finger(tab, rests_in_corner: false)
  expect scars(tab) == 20
  tab.cancel_touch()
  expect scars(tab) == 0 and tab.is_disabled("Undo")
}

test "a lone finger in a corner scrolls the page, and cuts nothing on its way over the die" {
  set_time_limit(120s)
  tab = open_phone()
  top = tab.bounding_box(stage).y
  land(tab, 1, place_of(tab, 21.0, 21.0))
  slide(tab, 1, place_of(tab, 18.0, 0.0))
  tab.finger_up()
  expect tab.bounding_box(stage).y < top - 20.0 and scars(tab) == 0
}

// Any cut at all would enable Undo on this die, and disable Redo.
fn phone_with_a_step_to_redo() -> BrowserTab {
  tab = open_phone()
  cut(tab, "Wide", (8.66, -5.0), (8.66, 4.0))
  tab.click("Undo")
  tab
}

fn is_untouched(tab: BrowserTab, saved: Text?) -> Bool {
  scars(tab) == 0
    and tab.is_disabled("Undo")
    and tab.is_enabled("Redo")
    and tab.stored(:local, "drafts") == saved
}

table Landing | is_in_view: Bool {
  brass       | true
  corner      | true
  heading     | false
  under_view  | false
  button      | false
  dead_button | false
}

// The view is 360 pixels square.
fn somewhere_on(tab: BrowserTab, landing: Landing, edit rng: random.Rng) -> (F64, F64) {
  (across, down) = (rng.float(), rng.float())
  match landing {
    :brass => (200.0 + 60.0 * across, 150.0 + 60.0 * down)
    :corner => (
      5.0 + 30.0 * across + 320.0 * F64(rng.below(2)),
      5.0 + 30.0 * down + 320.0 * F64(rng.below(2)),
    )
    :heading => (5.0 + 350.0 * across, -2.0 - 40.0 * down)
    :under_view => (5.0 + 350.0 * across, 362.0)
    :button => middle_of(tab, "Redo")
    :dead_button => middle_of(tab, "Undo")
  }
}

test "two fingers never cut, wherever the other lands and whichever lands or lifts first" {
  set_time_limit(300s)
  zooms = each(0, 1)
  var rng = random.new(zooms)
  tab = phone_with_a_step_to_redo()
  saved = tab.stored(:local, "drafts")
  for landing in Landing.all {
    for on_die in [1, 2] {
      player.press_all(tab, "- -{" +".repeat(zooms)}")
      before = power(tab)
      mine = (110.0 + 20.0 * rng.float(), 130.0 + 100.0 * rng.float())
      other = somewhere_on(tab, landing, edit rng)
      (first, second) = if on_die == 1 { (mine, other) } else { (other, mine) }
      land(tab, 1, first)
      slide(tab, 1, (first.0, first.1 - 4.0 * rng.float()))
      land(tab, 2, second)
      slide(tab, on_die, (mine.0 + (mine.0 - other.0) / 3.0, mine.1 + (mine.1 - other.1) / 3.0))
      lifts_first = 1 + rng.below(2)
      tab.finger_up(finger: lifts_first)
      tab.finger_up(finger: 3 - lifts_first)
      expect is_untouched(tab, saved)
      expect (power(tab) != before) == landing.is_in_view
    }
  }
}

test "beside a thumb that rests off the view, no finger cuts, and two still zoom" {
  set_time_limit(120s)
  tab = phone_with_a_step_to_redo()
  saved = tab.stored(:local, "drafts")
  land(tab, 3, (5.0, 362.0))
  land(tab, 1, place_of(tab, 8.66, 0.0))
  tab.finger_up()
  expect is_untouched(tab, saved)
  spread(tab, [((8.66, -2.0), (8.66, -6.0)), ((8.66, 2.0), (8.66, 6.0))])
  tab.finger_up(finger: 3)
  expect is_untouched(tab, saved) and power(tab) == "3×"

  // Once they've all lifted, a finger is alone again.
  land(tab, 1, place_of(tab, 8.66, 0.0))
  tab.finger_up()
  expect scars(tab) == 2
}

test "no finger cuts beside one that's scrolling the page" {
  set_time_limit(120s)
  tab = open_phone()
  land(tab, 1, place_of(tab, 21.0, 21.0))
  slide(tab, 1, place_of(tab, 21.0, 12.0))
  land(tab, 2, place_of(tab, 8.66, 0.0))
  tab.finger_up(finger: 2)
  tab.finger_up()
  expect scars(tab) == 0 and tab.is_disabled("Undo")
}

test "two fingers that are both in the view's corners zoom" {
  set_time_limit(120s)
  tab = open_phone()
  spread(tab, [((-21.0, 21.0), (-27.0, 21.0)), ((21.0, 21.0), (27.0, 21.0))])
  expect power(tab) == "1.3×" and scars(tab) == 0
}

test "a lone finger that only just misses the magnified view cuts nothing" {
  set_time_limit(120s)
  tab = open_phone()
  tab.click("Zoom in")
  player.point_at(tab, 8.66, 0.0)
  land(tab, 1, (338.0, 362.0))
  tab.finger_up()
  expect scars(tab) == 0 and tab.is_disabled("Undo")
}

// The finger lands on the rose's vent, 4 pixels above the view's lower edge, and moves 6 down.
fn phone_with_a_slipped_finger() -> BrowserTab {
  tab = open_phone()
  cut_down_the_middle(tab)
  tab.click("Burnish")
  tab.click("Zoom in")
  (x, y) = place_of(tab, 0.0, 13.7)
  land(tab, 1, (x, y))
  slide(tab, 1, (x, y + 6.0))
  tab
}

test "a pinch whose first finger has slipped over the view's edge rubs nothing out" {
  set_time_limit(120s)
  tab = phone_with_a_slipped_finger()
  (x, y) = place_of(tab, 0.0, 6.0)
  land(tab, 2, (x, y))
  slide(tab, 2, (x, y - 40.0))
  lift_both(tab)
  expect power(tab) == "2.8×" and scars(tab) == 26
  reload(tab)
  expect scars(tab) == 26
}

test "a lone finger that slips over the view's edge cuts as far as that, as one step of Undo" {
  set_time_limit(120s)
  tab = phone_with_a_slipped_finger()
  tab.finger_up()
  expect scars(tab) == 25
  tab.click("Undo")
  expect scars(tab) == 26
}

// All that can end a stroke while its finger has hardly moved, and leave the die as the one to cut.
type Interruption = top | right | bottom | left | zoom | wheel | other_tool | lost_focus

fn leave_room_round_the_view(tab: BrowserTab) { tab.resize(1000, 900) }

// Begins a stroke of one cell of brass at 2×, and has it ended.
fn interrupt(tab: BrowserTab, interruption: Interruption) {
  player.press_all(tab, "1 - - +")
  tab.focus(stage)
  far = tab.bounding_box(stage).width
  (x, y) = place_of(tab, 8.66, 0.0)
  (from, to) = match interruption {
    :top => ((x, 2.0), (x, -2.0))
    :right => ((far - 2.0, y), (far + 2.0, y))
    :bottom => ((x, far - 2.0), (x, far + 2.0))
    :left => ((2.0, y), (-2.0, y))
    :zoom | :wheel | :other_tool | :lost_focus => ((x, y), (x + 1.0, y))
  }

  land(tab, 1, from)
  slide(tab, 1, to)
  match interruption {
    :top | :right | :bottom | :left => {}
    :zoom => tab.press("+")
    :wheel => tab.scroll_by(stage, 0.0, -100.0)
    :other_tool => tab.press("2")
    :lost_focus => tab.focus("Hint")
  }
}

test "however a finger's stroke is ended, it's dropped if a second comes before it sets off" {
  set_time_limit(300s)
  tab = phone_with_a_step_to_redo()
  leave_room_round_the_view(tab)
  saved = tab.stored(:local, "drafts")
  for interruption in Interruption.all {
    for second in [(180.0, 180.0), (180.0, -10.0)] {
      interrupt(tab, interruption)

      // Another tab would take up a stroke that was saved even for a moment.
      expect tab.stored(:local, "drafts") == saved
      land(tab, 2, second)
      lift_both(tab)
      expect is_untouched(tab, saved)
    }
  }
}

test "a finger's ended stroke is kept, and goes no further, if the finger lifts or sets off alone" {
  set_time_limit(300s)
  tab = open_phone()
  leave_room_round_the_view(tab)
  for interruption in Interruption.all {
    for sets_off in [false, true] {
      interrupt(tab, interruption)
      expect scars(tab) == 2
      if sets_off {
        slide(tab, 1, (250.0, 200.0))
        land(tab, 2, (180.0, 180.0))
        tab.finger_up(finger: 2)
      }

      tab.finger_up()
      expect scars(tab) == 2
      tab.click("Undo")
      expect scars(tab) == 0 and tab.is_disabled("Undo")
    }
  }
}

test "a pinch cuts nothing if the wax is poured between its fingers' landings" {
  set_time_limit(120s)
  tab = phone_with_a_step_to_redo()
  saved = tab.stored(:local, "drafts")
  land(tab, 1, place_of(tab, 8.66, 0.0))
  tab.press("p")
  land(tab, 2, place_of(tab, -8.66, 0.0))
  lift_both(tab)
  for _ in 0..3 {
    if not tab.is_visible("Pour the wax") { tab.press("p") }
  }

  expect is_untouched(tab, saved)
}
