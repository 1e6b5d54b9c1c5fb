import test_tabs { BrowserTab, TestColor, css, wait }
import ../player {
  cast_seal, change_to_margerys_die, cut, cut_down_the_middle, open_bench, pour, text_of,
  wait_for_die,
}

with test_tabs

test "venting the bubbles earns more stars, and the cabinet keeps the best seal" {
  set_time_limit(180s)
  tab = open_bench()
  cut_down_the_middle(tab)
  expect cast_seal(tab).title == "It will serve ★☆☆"

  tab.click("Undo")
  cut(tab, "Narrow", (-1.73, 12.0), (-1.73, 26.0))
  cut(tab, "Narrow", (1.73, 12.0), (1.73, 26.0))
  expect cast_seal(tab).title == "A flawless seal ★★☆"
  tab.click("Undo")
  expect cast_seal(tab).title == "It will serve ★☆☆"

  tab.click("Cabinet")
  expect text_of(tab, ".total") == "2 of 24 stars"
  expect tab.texts(css(".tile .stars"))[..2] == ["★★☆", "☆☆☆"]

  // Wat's tile shows red wax, and the next is still brass.
  wait(1s)
  sealed = tab.color_at(css(".tile:nth-child(1) canvas"), 60.0, 70.0)
  expect sealed.r > 100 and sealed.g < 60
  expect tab.color_at(css(".tile:nth-child(2) canvas"), 52.0, 80.0).g > 100
}

// Samples Wat's tile from top to bottom, half a cell left of the middle.
fn wats_picture(tab: BrowserTab) -> List<TestColor> {
  tab.click("Cabinet")
  wait(1s)
  canvas = css(".tile:nth-child(1) canvas")
  cell = tab.bounding_box(canvas).width / 56.0
  List.filled_by(56, row => tab.color_at(canvas, 27.5 * cell, F64(row) * cell))
}

test "a tile pictures the best seal, whatever has been cut since" {
  set_time_limit(300s)
  tab = player.bench_with_one_star()
  before = wats_picture(tab)
  tab.click("Close")
  tab.click("Clear")
  player.reload(tab)
  after = wats_picture(tab)
  expect after == before and tab.texts(css(".tile .stars"))[0] == "★☆☆"

  // Poured wax is brighter than the wafer, whose red is under 140.
  (acorn, rose) = (after[28 - 8], after[28 + 6])
  expect acorn.r > 160 and rose.r > 160
}

test "a tile opens its commission, even in the middle of a pour, and Back returns" {
  set_time_limit(120s)
  tab = open_bench()
  cut_down_the_middle(tab)
  tab.click("Pour the wax")
  change_to_margerys_die(tab)
  expect text_of(tab, "h2") == "Margery the Pilgrim"
  expect tab.is_visible("Pour the wax") and tab.is_disabled("Undo") and player.scars(tab) == 0
  tab.back()
  wait_for_die(tab)
  expect text_of(tab, "h2") == "Wat the Forester" and player.scars(tab) == 26
}

test "a name is granted arms, but a blank one isn't" {
  set_time_limit(120s)
  tab = open_bench()
  tab.click("Cabinet")
  tab.type("Engrave a signet for any name", "  ")
  expect tab.is_disabled("Grant arms")
  tab.type("Engrave a signet for any name", " Zoë & Co #1 ")
  tab.click("Grant arms")
  wait_for_die(tab)
  expect text_of(tab, "h2") == "Zoë & Co #1"
}

test "a worse seal in one tab never replaces a better one from another" {
  set_time_limit(180s)
  (first, second) = (open_bench(), open_bench())
  cut_down_the_middle(second)
  pour(second)
  cut(first, "Wide", (0.0, -17.0), (0.0, 8.0))
  cut(first, "Narrow", (-1.73, 12.0), (-1.73, 26.0))
  cut(first, "Narrow", (1.73, 12.0), (1.73, 26.0))
  expect cast_seal(first).title == "A flawless seal ★★☆"
  second.click("Lift the signet")
  second.click("Cabinet")
  expect text_of(second, ".total") == "2 of 24 stars"
}

test "a warmed pour with fewer scars doesn't replace the kept seal, or what's restored" {
  set_time_limit(300s)
  tab = player.bench_with_one_star()
  (before, kept) = (wats_picture(tab), tab.stored(:local, "seals"))
  tab.click("Close")
  player.pinch_the_runner(tab)
  pour(tab)
  player.warm_at(tab, 20)
  tab.click("Lift the signet")
  expect text_of(tab, ".measure") == "95% of the crest filled, with 22 scars. Par is 32."
  expect wats_picture(tab) == before and tab.stored(:local, "seals") == kept
  tab.click("Close")
  tab.click("Recut the die")
  tab.click("Restore best")
  expect player.scars(tab) == 26
  tab.click("Undo")
  player.reload(tab)
  expect player.scars(tab) == 22
  tab.click("Restore best")
  expect player.scars(tab) == 26
}
