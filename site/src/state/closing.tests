// A press that follows the click or tap that closed a dialog.
import test_tabs { BrowserTab, css, wait }
import ../player { cut_down_the_middle, open_bench, reload, scars }

with test_tabs

const wats_tile = css(".tile:nth-child(1)")

type Pointer = mouse | finger

// Places here are in the window's pixels.
fn press(tab: BrowserTab, pointer: Pointer, place: (F64, F64)) {
  front = css(if tab.count(css("dialog")) > 0 { "dialog" } else { "main" })
  box = tab.bounding_box(front)
  (x, y) = (place.0 - box.x, place.1 - box.y)
  match pointer {
    :mouse => {
      tab.point_at(front, x, y)
      tab.pointer_down()
      tab.pointer_up()
    }
    :finger => {
      tab.finger_down(front, x, y)
      tab.finger_up()
    }
  }
}

fn middle_of(tab: BrowserTab, target: Str) -> (F64, F64) {
  box = tab.bounding_box(target)
  ((box.x + box.width / 2.0).round(), (box.y + box.height / 2.0).round())
}

test "a double click or tap on the open die's tile cuts nothing, but a later click does" {
  set_time_limit(120s)
  pointer = each(Pointer.all)
  tab = open_bench()
  tab.resize(1280, 800)
  cut_down_the_middle(tab)
  tab.click("Wide")
  for (pause, left) in [(100ms, 26), (1s, 28)] {
    tab.click("Cabinet")
    wait(1s)
    place = middle_of(tab, wats_tile)
    press(tab, pointer, place)
    wait(pause)
    press(tab, pointer, place)
    expect tab.count(css("dialog")) == 0 and scars(tab) == left
    reload(tab)
    expect scars(tab) == left
  }
}
