import test_tabs { BrowserTab, css }
import ../player {
  cut, cut_down_the_middle, land, open_bench, open_phone, pour, press_all, reading_at, replay_at,
  scars, place_at_1x, stage, text_of,
}

with test_tabs

fn touch(tab: BrowserTab, x: F64, y: F64) {
  land(tab, 1, place_at_1x(tab, x, y))
  tab.finger_up()
}

test "the reading names the cell that's pointed at, and is blank off the die" {
  set_time_limit(120s)
  tab = open_bench()
  expect player.reading(tab) == ""
  cut_down_the_middle(tab)
  expect [-21.0, -17.0, -8.0, 2.0, 23.0, 24.2, 27.0].map(y => reading_at(tab, 0.0, y))
    == ["Brass", "Well", "Hollow", "Wide groove", "Narrow groove", "", ""]
  expect reading_at(tab, 0.0, -17.0) == "Well"
  tab.point_at(css(".work"), 9.0, 9.0)
  expect player.reading(tab) == ""
}

test "the readings of the one-star die follow the replay, which shows its tick" {
  set_time_limit(180s)
  tab = open_bench()
  cut_down_the_middle(tab)
  pour(tab)
  expect text_of(tab, "#tick") == "Tick 80 of 80"
  expect reading_at(tab, 0.0, -17.0) == "Well: filled at tick 1, at 79°"
  expect reading_at(tab, 0.0, 2.0) == "Wide groove: filled at tick 30, at 50°"
  expect reading_at(tab, 0.0, 14.0) == "Narrow groove: filled at tick 53, at 20°"
  expect reading_at(tab, 3.46, 13.0) == "Hollow: air trapped at tick 53"
  expect reading_at(tab, 0.0, 20.0) == "Narrow groove: stayed empty"
  expect reading_at(tab, 8.66, 0.0) == "Brass"
  expect reading_at(tab, 0.0, 8.0) == "Hollow: filled at tick 41, at 39°"
  replay_at(tab, 40)
  expect text_of(tab, "#tick") == "Tick 40 of 80" and player.reading(tab) == "Hollow: empty so far"
  replay_at(tab, 41)
  expect player.reading(tab) == "Hollow: filled at tick 41, at 39°"
  replay_at(tab, 79)
  expect reading_at(tab, 3.46, 13.0) == "Hollow: empty so far"
}

test "a finger and the arrow keys read a die that holds wax, and cut nothing" {
  set_time_limit(180s)
  tab = open_bench()
  cut(tab, "Narrow", (0.0, -17.0), (0.0, 26.0))
  pour(tab)
  touch(tab, 0.0, -6.0)
  expect player.reading(tab) == "Hollow: filled at tick 29, at 23°"
  touch(tab, 0.0, 3.0)
  tab.focus(stage)
  press_all(tab, "space down down down down down")
  expect player.reading(tab) == "Hollow: the wax set too soon"
  touch(tab, 8.66, 0.0)
  press_all(tab, "p p")
  expect scars(tab) == 18
}

test "a seal has no reading, and another die has none of the last one's pour" {
  set_time_limit(180s)
  tab = open_bench()
  pour(tab)
  expect reading_at(tab, 0.0, 8.0) == "Hollow: had no runner"
  tab.click("Lift the signet")
  expect tab.count(css("#reading")) == 0
  tab.click("Recut the die")
  expect player.reading(tab) == "Hollow: had no runner"
  tab.click("Cabinet")
  tab.press_in(css(".tile:nth-child(2)"), "enter")
  player.wait_for_die(tab)
  expect player.reading(tab) == ""
  tab.back()
  player.wait_for_die(tab)
  expect reading_at(tab, 0.0, 8.0) == "Hollow"
}

test "on a phone, the die, the zoom buttons and the reading are in sight together" {
  set_time_limit(240s)
  tab = open_phone(each("/", "/?name=WWWWWWWWWWWWWWWWWWWWWWWWWWWW"))
  pour(tab)
  tab.tap("Zoom in")
  touch(tab, 0.0, 16.0)
  expect player.reading(tab) != "" and not tab.overflows_horizontally(css("html"))
  boxes = tab.bounding_boxes(css("#stage, .loupe button, #power, #reading"))
  expect boxes.size == 5
  for box in boxes {
    expect 0.0 <= box.x <= 360.0 - box.width and 0.0 <= box.y <= 740.0 - box.height
  }
}
