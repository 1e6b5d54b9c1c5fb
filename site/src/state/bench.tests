import test_tabs { css }
import ../player {
  change_to_margerys_die, cut, land, open_bench, open_laptop, place_of, scars, text_of,
  wait_for_die,
}

with test_tabs

test "leaving a die drops a resting finger's stroke, and the next has Wide in hand and no Hint" {
  set_time_limit(180s)
  tab = open_laptop()
  change_to_margerys_die(tab)
  tab.click("Narrow")
  tab.press("h")
  expect text_of(tab, ".coach").starts_with("The master's plan is in chalk.")
  land(tab, 1, place_of(tab, 0.0, 20.0))
  expect scars(tab) == 1
  tab.back()
  wait_for_die(tab)
  tab.finger_up()
  expect text_of(tab, "h2") == "Wat the Forester" and scars(tab) == 0
  expect ["Wide", "Hint"].map(button => tab.attribute(button, "aria-pressed")) == ["true", "false"]
  tab.forward()
  wait_for_die(tab)
  expect text_of(tab, "h2") == "Margery the Pilgrim" and scars(tab) == 0
}

test "while the next die is being sunk, Undo leaves the last one alone" {
  set_time_limit(120s)
  tab = open_bench()
  cut(tab, "Wide", (8.66, -5.0), (8.66, 4.0))
  tab.click("Cabinet")
  tab.click(css(".tile:nth-child(2)"))
  tab.focus("Cabinet")
  expect tab.is_visible("Sinking the die…")
  tab.press("ctrl+z")
  tab.back()
  wait_for_die(tab)
  expect scars(tab) == 20
}
