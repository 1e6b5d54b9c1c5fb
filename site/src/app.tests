import test_tabs { BrowserTab }
import ./player { color_at, cut, has_groove, ledger, mark_at, open_bench, pour, scars, text_of }

with test_tabs

test "the first die is bright brass with dark hollows, and has no grooves" {
  set_time_limit(120s)
  tab = open_bench()
  expect text_of(tab, ".blazon") == "In pale, an acorn above a rose"
  expect text_of(tab, ".figures dd") == "205 | 80° | 0 | 32"
  expect color_at(tab, "brass", -8.5, -3.0).r > 180
  expect color_at(tab, "brass", -0.5, -8.0).r < 110
  expect tab.is_disabled("Undo") and tab.is_disabled("Redo") and tab.is_disabled("Clear")
}

test "each tool does what it says, where the pointer is dragged" {
  set_time_limit(120s)
  tab = open_bench()
  cut(tab, "Wide", (8.66, -5.0), (8.66, 4.0))
  expect scars(tab) == 20 and has_groove(tab, 9.05, 0.0)
  cut(tab, "Narrow", (-8.66, -5.0), (-8.66, 4.0))
  expect scars(tab) == 30 and has_groove(tab, -8.66, 0.0) and not has_groove(tab, -9.05, 0.0)
  cut(tab, "Burnish", (9.5, -5.5), (9.5, 4.5))
  expect scars(tab) == 10 and not has_groove(tab, 9.05, 0.0)
}

test "a stroke is one step to undo, and so is Clear" {
  set_time_limit(120s)
  tab = open_bench()
  cut(tab, "Wide", (8.66, -5.0), (8.66, 4.0))
  cut(tab, "Narrow", (-8.66, -5.0), (-8.66, 4.0))
  tab.click("Clear")
  expect scars(tab) == 0
  tab.click("Undo")
  tab.click("Undo")
  expect scars(tab) == 20 and not has_groove(tab, -8.66, 0.0)
  tab.click("Redo")
  expect scars(tab) == 30
}

test "the address picks the commission, and one that makes no sense gives the first" {
  set_time_limit(120s)
  tab = open_bench("/?patron=joan")
  expect text_of(tab, "h2, .blazon") == "Dame Joan Swift | A chevron between three martlets"
  tab.visit("/?patron=nobody&name=%20")
  expect text_of(tab, "h2") == "Wat the Forester"
}

test "each die keeps its own grooves, even after a reload" {
  set_time_limit(120s)
  tab = open_bench()
  cut(tab, "Wide", (8.66, -5.0), (8.66, 4.0))
  cut(tab, "Narrow", (-8.66, -5.0), (-8.66, -3.0))
  cut(tab, "Narrow", (-8.66, 0.0), (-8.66, 4.0))
  tab.click("Undo")
  tab.visit("/?name=Ada")
  player.wait_for_die(tab)
  expect scars(tab) == 0
  tab.visit("/?patron=wat")
  player.wait_for_die(tab)
  expect scars(tab) == 23 and has_groove(tab, 9.05, 0.0)
}

test "nothing that's pressed at random breaks the page" {
  set_time_limit(300s)
  open_bench().run_random_steps(30)
}

// The letters are cut in the browser's own type, so this can only sample their band.
fn legend_band(tab: BrowserTab) -> List<Int> {
  List.filled_by(24, step => color_at(tab, "brass", F64(step - 12) * 0.4, 21.5).r)
}

test "each die has its owner's name round the rim" {
  set_time_limit(120s)
  expect legend_band(open_bench()) != legend_band(open_bench("/?patron=joan"))
}

test "the README's first seal goes just as it's told" {
  set_time_limit(180s)
  tab = open_bench()
  cut(tab, "Wide", (0.0, -17.0), (0.0, 8.4))
  expect scars(tab) == 16 and text_of(tab, ".hollows em") == "needs a vent | needs a vent"
  cut(tab, "Narrow", (0.0, 8.4), (0.0, 26.0))
  expect scars(tab) == 26 and text_of(tab, ".hollows em") == "joined up | joined up"
  pour(tab)
  expect text_of(tab, "#tick") == "Tick 80 of 80" and ledger(tab) == "205 | 176 | 0 | 29"
  expect text_of(tab, ".hollows em") == "full | 2 bubbles"
  tab.click("Lift the signet")
  expect text_of(tab, ".judgment h3") == "It will serve ★☆☆"
  expect text_of(tab, ".measure") == "95% of the crest filled, with 26 scars. Par is 32."
  tab.click("Recut the die")
  expect [-3.8, 3.8].all(x => mark_at(tab, x, 13.0).b == 255)
}
