// A press that follows the click or tap that closed a dialog.
import test_tabs { BrowserTab, css, wait }
import ../player {
  cut_down_the_middle, middle_of, open_laptop, reload, scars, window_pixel, within,
}

with test_tabs

const wats_tile = css(".tile:nth-child(1)")

type Pointer = mouse | finger

// Places here are in the stage's pixels.
fn press(tab: BrowserTab, pointer: Pointer, place: (F64, F64)) {
  front = css(if tab.count(css("dialog")) > 0 { "dialog" } else { "main" })
  (x, y) = within(tab, front, place)
  match pointer {
    :mouse => {
      tab.point_at(front, x, y)
      tab.pointer_down()
      tab.pointer_up()
    }
    :finger => {
      tab.finger_down(front, x, y)
      tab.finger_up()
    }
  }
}

test "a double click or tap on the open die's tile cuts nothing, but a later click does" {
  set_time_limit(120s)
  pointer = each(Pointer.all)
  tab = open_laptop()
  cut_down_the_middle(tab)
  tab.click("Wide")
  for (pause, left) in [(100ms, 26), (1s, 28)] {
    tab.click("Cabinet")
    wait(1s)
    place = middle_of(tab, wats_tile)
    press(tab, pointer, place)
    wait(pause)
    press(tab, pointer, place)
    expect tab.count(css("dialog")) == 0 and scars(tab) == left
    reload(tab)
    expect scars(tab) == left
  }
}

table Exit         | opener: Str {
  tile             | "Cabinet"
  cabinet_backdrop | "Cabinet"
  help_backdrop    | "How to play"
}

// Opens a dialog and closes it with a press. Returns its place, which has brass all round it.
fn open_and_close(tab: BrowserTab, exit: Exit, pointer: Pointer) -> (F64, F64) {
  tab.click(exit.opener)
  wait(1s)
  place = if exit == :tile { middle_of(tab, wats_tile) } else { window_pixel(tab, 150.0, 400.0) }
  press(tab, pointer, place)
  expect tab.count(css("dialog")) == 0
  place
}

test "whatever press closed a dialog, just those within 30 pixels and half a second don't cut" {
  set_time_limit(300s)
  tab = open_laptop()
  for exit in Exit.all {
    for pointer in Pointer.all {
      (x, y) = open_and_close(tab, exit, pointer)
      press(tab, pointer, (x, y))
      press(tab, pointer, (x, y + 29.0))
      expect scars(tab) == 0 and tab.is_disabled("Undo")

      // This is 22 pixels off each way, which makes 31.
      press(tab, pointer, (x - 22.0, y - 22.0))
      expect scars(tab) == 2
      wait(450ms)
      press(tab, pointer, (x - 20.0, y + 20.0))
      expect scars(tab) == 2
      wait(100ms)
      press(tab, pointer, (x, y))
      expect scars(tab) == 4
      tab.click("Clear")
      reload(tab)
    }
  }
}

test "a press cuts at once if it was a key that closed the dialog, even just after a click" {
  set_time_limit(120s)
  tab = open_laptop()
  tab.click(each("Cabinet", "How to play"))
  wait(1s)

  // This is in the dialog's margin.
  place = window_pixel(tab, tab.bounding_box(css("dialog")).x + 10.0, 400.0)
  press(tab, :mouse, place)
  expect tab.count(css("dialog")) == 1
  tab.press("escape")
  press(tab, :mouse, place)
  expect scars(tab) == 2
}
