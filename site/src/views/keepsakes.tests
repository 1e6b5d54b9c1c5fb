import test_tabs { becomes_true }
import ../player { cut_down_the_middle, open_bench, pour, text_of }

expect patron_after(Patron.isolde.order()) is none

test "a seal that passes can be saved and shared, and leads to the next patron" with test_tabs {
  set_time_limit(180s)
  tab = open_bench("/?patron=wat")
  pour(tab)
  tab.click("Lift the signet")
  expect not tab.is_visible("Next: Margery the Pilgrim")
  tab.click("Recut the die")
  cut_down_the_middle(tab)
  pour(tab)
  tab.click("Lift the signet")

  tab.click("Save picture")
  expect becomes_true(5s, () => tab.downloads().size == 1)
  file = tab.downloads()[0]
  expect file.name == "Seal of Wat the Forester.png" and file.body.size > 100_000
  tab.click("Copy link")
  expect tab.copied()?.ends_with("/?patron=wat") == true

  tab.click("Next: Margery the Pilgrim")
  expect text_of(tab, "h2") == "Margery the Pilgrim"
}
