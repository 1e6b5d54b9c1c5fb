import test_tabs { BrowserTab }
import ../player {
  cast_seal, color_at, cut, cut_down_the_middle, ledger, open_bench, open_laptop, pinch_the_runner,
  pour, reading_at, text_of,
}

fn full(scars: Int) -> Verdict { Verdict { stars: 2, percent: 100, scars } }

expect advice(full(56), none, 55) == "Lose 1 scar for the third star."
expect advice(full(55), none, 55) == "You have matched the master."
expect advice(full(54), none, 55) == "That's cleaner than the master's own."

test "the checklist and the coach follow the grooves" with test_tabs {
  set_time_limit(120s)
  tab = open_bench()
  cut(tab, "Wide", (0.0, -17.0), (0.0, -8.0))
  expect text_of(tab, ".hollows li") == "Upper acorn needs a vent | Lower rose needs a runner"
  expect text_of(tab, ".coach").starts_with("Wax comes in")
  cut(tab, "Wide", (0.0, -3.0), (0.0, 8.0))
  expect text_of(tab, ".coach").starts_with("Now let the air out")
  cut(tab, "Narrow", (0.0, 10.0), (0.0, 26.0))
  expect text_of(tab, ".hollows li") == "Upper acorn joined up | Lower rose joined up"
  expect text_of(tab, ".coach").starts_with("Ready to pour")
}

test "trapped air is reported, and is still marked when the die is recut" with test_tabs {
  set_time_limit(120s)
  tab = open_bench()
  cut(tab, "Wide", (0.0, -17.0), (0.0, -8.0))
  pour(tab)
  expect text_of(tab, ".hollows em") == "its air had no way out | had no runner"
  tab.click("Lift the signet")
  expect text_of(tab, ".judgment h3") == "A miscast ☆☆☆"
  expect text_of(tab, ".measure") == "0% of the crest filled, with 8 scars. Par is 32."
  tab.click("Recut the die")
  expect color_at(tab, "marks", 0.34, -8.0).b == 255 and color_at(tab, "marks", 0.0, -8.0).a == 0
  expect color_at(tab, "marks", 0.34, 9.0).a == 0 and color_at(tab, "marks", 0.0, 9.0).a == 255
}

test "the hint chalks the master's plan on the die, and cuts nothing" with test_tabs {
  set_time_limit(120s)
  tab = open_bench()
  tab.click("Hint")
  expect color_at(tab, "marks", 0.0, -14.0).a > 0 and player.scars(tab) == 0
  tab.click("Hint")
  expect color_at(tab, "marks", 0.0, -14.0).a == 0
}

fn bench_with_runner_and_vent(from: (F64, F64), to: (F64, F64)) -> BrowserTab {
  tab = open_bench()
  cut(tab, "Wide", (0.0, -17.0), (0.0, 8.0))
  cut(tab, "Narrow", from, to)
  tab
}

test "a hollow whose air could leave only by its runner needs a vent" with test_tabs {
  set_time_limit(180s)
  tab = bench_with_runner_and_vent((0.0, -6.0), (26.0, -6.0))
  expect text_of(tab, ".hollows li") == "Upper acorn joined up | Lower rose needs a vent"
  expect text_of(tab, ".coach").starts_with("Now let the air out.")
  expect cast_seal(tab).measure == "26% of the crest filled, with 38 scars. Par is 32."
  cut(tab, "Narrow", (0.0, 10.0), (0.0, 26.0))
  expect text_of(tab, ".hollows em") == "joined up | joined up"
  expect cast_seal(tab).measure == "95% of the crest filled, with 48 scars. Par is 32."
}

test "a vent from the well or from the runner serves no hollow" with test_tabs {
  set_time_limit(180s)
  (y, end, scars) = each((-17.0, (0.0, -26.0), 21), (-14.0, (26.0, -14.0), 38))
  tab = bench_with_runner_and_vent((0.0, y), end)
  expect text_of(tab, ".hollows em") == "needs a vent | needs a vent"
  expect cast_seal(tab).measure == "0% of the crest filled, with {scars} scars. Par is 32."
}

test "the advice tells of trapped air, and then of cold wax once the runner is pinched"
    with test_tabs {
  set_time_limit(180s)
  tab = open_laptop()
  cut_down_the_middle(tab)
  pour(tab)
  expect reading_at(tab, 0.0, -16.0) == "Well: filled at tick 2, at 78°"
  tab.click("Lift the signet")
  expect text_of(tab, ".advice")
    == "Wax plugs each vent that it reaches, so vent the corners that fill last."
  tab.click("Recut the die")
  expect text_of(tab, ".coach").starts_with("Blue rings mark the air")
  pinch_the_runner(tab)
  pinched = cast_seal(tab)
  expect pinched.measure == "53% of the crest filled, with 22 scars. Par is 32."
  expect pinched.advice
    == "It takes 90% to pass. Wax cools as it travels. Make its runners wide, and its journey short."
}

test "wide vents that spill the blob are reported as the wax running out" with test_tabs {
  set_time_limit(180s)
  tab = open_laptop()
  cut_down_the_middle(tab)
  cut(tab, "Wide", (0.0, -17.0), (0.0, -26.0))
  cut(tab, "Wide", (0.0, -17.0), (-20.0, -17.0))
  expect player.scars(tab) == 74
  pour(tab)
  expect ledger(tab) == "205 | 129 | 76 | 0"
  expect text_of(tab, ".hollows li") == "Upper acorn full | Lower rose the wax ran out"
  expect reading_at(tab, 0.0, 12.0) == "Hollow: the wax ran out"
  tab.click("Lift the signet")
  expect text_of(tab, ".measure") == "53% of the crest filled, with 74 scars. Par is 32."
  expect text_of(tab, ".advice")
    == "It takes 90% to pass. "
      + "Grooves hold wax too, and wide vents spill it. Cut less, and keep vents narrow."
}
