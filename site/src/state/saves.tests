import test_tabs { BrowserTab }
import ../heraldry/commission { Commission, Patron }
import ../player { open_bench, pour, scars, text_of, wait_for_die }
import ../rules/fixtures { blank, column }

expect Grooves { wide: column(6, 9), narrow: [0] }.cut_into(blank()) == blank()

fn visit_with_drafts(tab: BrowserTab, address: Str, saved: Str) {
  tab.store(:local, "drafts", saved)
  tab.visit(address)
  wait_for_die(tab)
}

test "the master's grooves earn three stars, and a name's seal joins the cabinet" with test_tabs {
  set_time_limit(180s)
  order = commission.order_for("Ada Lovelace") else panic("that's a name")
  plan = Commission(order).plan
  tab = open_bench()
  visit_with_drafts(
    tab,
    "/?name=Ada%20Lovelace",
    json.encode(Map.of([order], it => (it.key, grooves_of(plan.die)))),
  )
  pour(tab)
  tab.click("Lift the signet")
  expect text_of(tab, ".judgment h3") == "A masterwork ★★★"
  tab.click("Cabinet")
  expect text_of(tab, ".tile:nth-child(9) span") == "Ada Lovelace | ★★★"
  expect text_of(tab, ".total") == "0 of 24 stars"
}

test "a damaged save gives a blank die" with test_tabs {
  set_time_limit(120s)
  tab = open_bench()
  visit_with_drafts(tab, "/", `{"wat":{"wide":[855,-4,99999],"narrow":[]}}`)
  expect scars(tab) == 0
}
