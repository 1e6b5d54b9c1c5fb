import test_tabs { BrowserTab, TestColor, becomes_true, css, wait }
import ../player {
  cut, cut_down_the_middle, ledger, mark_at, open_bench, pinch_the_runner, pour, reading_at,
  replay_at, saved_picture, scars, text_of, warm_at,
}

with test_tabs

const trial = "A warmed pour is a trial, and isn't kept."

fn pinched_bench() -> BrowserTab {
  tab = open_bench()
  cut_down_the_middle(tab)
  pinch_the_runner(tab)
  tab
}

fn readings_down_the_middle(tab: BrowserTab) -> List<Text> {
  [-6.0, 3.0, 8.0].map(y => reading_at(tab, 0.0, y))
}

fn expect_the_unwarmed_pinch(tab: BrowserTab) {
  pour(tab)
  expect text_of(tab, "#tick") == "Tick 80 of 80" and ledger(tab) == "205 | 105 | 0 | 100"
  expect text_of(tab, ".hollows em") == "full | the wax set too soon"
  expect text_of(tab, "#warmed") == "The wax has set, so wind back first."
  expect readings_down_the_middle(tab) == [
    "Hollow: filled at tick 17, at 63°",
    "Narrow groove: filled at tick 41, at 11°",
    "Hollow: filled at tick 51, at 1°",
  ]

  tab.click("Lift the signet")
  expect text_of(tab, ".judgment h3") == "A miscast ☆☆☆" and not tab.is_visible(trial)
  expect text_of(tab, ".measure") == "53% of the crest filled, with 22 scars. Par is 32."
  tab.click("Recut the die")
}

test "warming the pinched die plays on to a new ending, and can't be done twice" {
  set_time_limit(240s)
  tab = pinched_bench()
  expect_the_unwarmed_pinch(tab)
  pour(tab)
  replay_at(tab, 20)
  tab.click("Warm the die")
  expect tab.is_disabled("Warm the die") and text_of(tab, "#warmed") == "Warmed at tick 20."
  expect text_of(tab, "#tick") == "Tick 20 of 100"
  expect becomes_true(10s, () => tab.is_visible("Lift the signet"))
  expect text_of(tab, "#tick") == "Tick 100 of 100" and ledger(tab) == "205 | 174 | 0 | 31"
  expect text_of(tab, ".hollows em") == "full | 2 bubbles"
  expect reading_at(tab, 3.46, 13.0) == "Hollow: air trapped at tick 63"
  expect readings_down_the_middle(tab) == [
    "Hollow: filled at tick 17, at 63°",
    "Narrow groove: filled at tick 41, at 31°",
    "Hollow: filled at tick 51, at 21°",
  ]

  replay_at(tab, 10)
  expect ledger(tab) == "205 | 15 | 0 | 190"
  expect tab.is_disabled("Warm the die") and text_of(tab, "#warmed") == "Warmed at tick 20."
  replay_at(tab, 60)
  expect ledger(tab) == "205 | 153 | 0 | 52" and tab.is_disabled("Warm the die")
}

test "a warmed seal is judged and can be saved, but isn't kept, and the next pour is unwarmed" {
  set_time_limit(240s)
  tab = pinched_bench()
  pour(tab)
  warm_at(tab, 20)
  tab.click("Lift the signet")
  expect text_of(tab, ".judgment h3") == "It will serve ★☆☆" and tab.is_visible(trial)
  expect text_of(tab, ".measure") == "95% of the crest filled, with 22 scars. Par is 32."
  expect player.color_at(tab, "seal", 0.5, 10.5).r > 160
  tab.click("Save picture")
  expect becomes_true(5s, () => tab.downloads().size == 1)
  expect tab.stored(:local, "seals") is none and not tab.is_visible("Next: Margery the Pilgrim")
  tab.click("Cabinet")
  expect text_of(tab, ".total") == "0 of 24 stars"
  tab.click("Close")

  tab.click("Recut the die")
  expect scars(tab) == 22 and tab.is_disabled("Restore best")
  expect mark_at(tab, 3.8, 13.0).b == 255 and mark_at(tab, 3.46, 13.0).a == 0
  expect_the_unwarmed_pinch(tab)
}

test "a wide vent spills for longer once it's warmed" {
  set_time_limit(180s)
  tab = open_bench()
  cut(tab, "Wide", (0.0, -17.0), (0.0, 26.0))
  pour(tab)
  expect ledger(tab) == "205 | 174 | 19 | 12"
  tab.click("Lift the signet")
  expect text_of(tab, ".measure").starts_with("89% ")
  tab.click("Recut the die")
  pour(tab)
  warm_at(tab, 30)
  expect text_of(tab, "#tick") == "Tick 100 of 100" and ledger(tab) == "205 | 174 | 31 | 0"
  tab.click("Lift the signet")
  expect text_of(tab, ".measure").starts_with("89% ")
}

fn has_button(tab: BrowserTab) -> Bool { tab.count(css("button", text: "Warm the die")) > 0 }

fn can_warm_at(tab: BrowserTab, tick: Int) -> Bool {
  replay_at(tab, tick)
  tab.is_enabled("Warm the die")
}

test "Warm the die is there only with the replay, and works only while some wax is molten" {
  set_time_limit(180s)
  tab = open_bench()
  pour(tab)
  expect text_of(tab, "#tick") == "Tick 1 of 1" and text_of(tab, "#warmed") == ""
  expect not can_warm_at(tab, 0) and not can_warm_at(tab, 1)
  player.press_all(tab, "p p")
  cut_down_the_middle(tab)
  expect not has_button(tab)
  pour(tab)
  expect has_button(tab)
  expect [0, 1, 80, 79].map(tick => can_warm_at(tab, tick)) == [false, true, false, true]

  // The keys still work once the button that had the focus is disabled.
  tab.click("Warm the die")
  player.press_all(tab, "p p")
  expect tab.is_visible(trial) and not has_button(tab)
}

fn picture_of_seal(tab: BrowserTab) -> List<u8> {
  tab.click("Lift the signet")
  picture = saved_picture(tab)
  tab.click("Recut the die")
  picture
}

test "warming gives the same seal whether the wax is flowing or being replayed" {
  set_time_limit(240s)
  tab = pinched_bench()
  tab.click("Pour the wax")
  wait(1700ms)
  shown = text_of(tab, "#tick").split(' ').list()[1].to_int() else panic("a tick is shown")
  tab.click("Warm the die")
  expect 10 < shown < 30 and text_of(tab, "#warmed") == "Warmed at tick {shown}."
  expect becomes_true(10s, () => tab.is_visible("Lift the signet"))
  expect text_of(tab, "#tick") == "Tick 100 of 100" and ledger(tab) == "205 | 174 | 0 | 31"
  flowing = picture_of_seal(tab)
  pour(tab)
  warm_at(tab, shown)
  expect picture_of_seal(tab) == flowing
}

// Samples the wax from the well to the foot of the rose.
fn wax_at(tab: BrowserTab, tick: Int) -> List<TestColor> {
  replay_at(tab, tick)
  List.filled_by(61, step => player.color_at(tab, "wax", 0.0, F64(step) / 2.0 - 17.0))
}

test "the wax looks just as it did up to the warming, and glows hotter and longer after it" {
  set_time_limit(240s)
  tab = pinched_bench()
  pour(tab)
  plain = [10, 45, 46, 80].map(tick => wax_at(tab, tick))
  warm_at(tab, 45)
  expect wax_at(tab, 45) == plain[1] and wax_at(tab, 10) == plain[0]

  // These are at (0, -8) and (0, 11).
  (acorn, rose) = (18, 56)
  expect wax_at(tab, 46)[acorn].g > plain[2][acorn].g + 10
  (late, last) = (wax_at(tab, 80), wax_at(tab, 100))
  expect late[acorn].r > plain[3][acorn].r + 20 and last[acorn] == plain[3][acorn]
  expect last[rose].a == 255 and plain[3][rose].a == 0

  // Winding back leaves none of the new ending's wax behind.
  expect wax_at(tab, 45) == plain[1]
}
