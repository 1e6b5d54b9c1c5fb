import test_tabs { BrowserTab }
import ../heraldry/commission { Commission, Patron }
import ../player { change_to_margerys_die, cut, open_bench, pour, scars, text_of, wait_for_die }
import ../rules/die { Tool }
import ../rules/fixtures { blank, column }

expect Grooves { wide: column(6, 9), narrow: [0] }.cut_into(blank()) == blank()

fn visit_with_drafts(tab: BrowserTab, address: Str, saved: Str) {
  tab.store(:local, "drafts", saved)
  tab.visit(address)
  wait_for_die(tab)
}

test "the master's grooves earn three stars, and a name's seal joins the cabinet" with test_tabs {
  set_time_limit(180s)
  order = commission.order_for("Ada Lovelace") else panic("that's a name")
  plan = Commission(order).plan
  tab = open_bench()
  visit_with_drafts(
    tab,
    "/?name=Ada%20Lovelace",
    json.encode(Map.of([order], it => (it.key, grooves_of(plan.die)))),
  )
  pour(tab)
  tab.click("Lift the signet")
  expect text_of(tab, ".judgment h3") == "A masterwork ★★★"
  tab.click("Cabinet")
  expect text_of(tab, ".tile:nth-child(9) span") == "Ada Lovelace | ★★★"
  expect text_of(tab, ".total") == "0 of 24 stars"
}

test "one scar over par costs the third star, in the cabinet as on the bench" with test_tabs {
  set_time_limit(180s)
  plan = Commission(Patron.wat.order()).plan
  tab = open_bench()
  tab.store(:local, "drafts", `{"wat":` + json.encode(grooves_of(plan.die)) + "}")
  cut(tab, "Narrow", (12.1, 0.0), (12.1, 0.0))
  pour(tab)
  tab.click("Lift the signet")
  expect text_of(tab, ".judgment h3") == "A flawless seal ★★☆"
  kept = json.decode<Map<Text, KeptSeal>>(tab.stored(:local, "seals") else "").get("wat")
  expect kept?.verdict == Verdict { stars: 2, percent: 100, scars: 33 }
  expect kept?.grooves == wats_draft(tab)
}

test "a damaged save gives a blank die" with test_tabs {
  set_time_limit(120s)
  tab = open_bench()
  visit_with_drafts(tab, "/", `{"wat":{"wide":[855,-4,99999],"narrow":[]}}`)
  expect scars(tab) == 0
}

test "damage to one die's save costs no other its grooves or its seal" with test_tabs {
  set_time_limit(180s)
  tab = open_bench()
  seal = `{"name":"","grooves":{},"verdict":{"percent":100,"scars":9,"stars":`
  tab.store(:local, "seals", `{"wat":` + seal + `3}},"joan":` + seal + "{Int.max_value()}}}}")
  visit_with_drafts(tab, "/", `{"wat":{"wide":[855,914]},"joan":{"wide":[99999]}}`)
  expect scars(tab) == 4

  // The next save drops the damaged entry, but sets the old text aside.
  cut(tab, "Narrow", (0.0, 19.0), (0.0, 21.0))
  expect wats_draft(tab).wide == [855, 914]
  expect tab.stored(:local, "drafts.replaced")?.contains("99999") == true
  tab.click("Cabinet")
  expect text_of(tab, ".total") == "3 of 24 stars"
}

fn seal_text(stars: Int, percent: Int, scar_count: Int) -> Text {
  json.encode(KeptSeal {
    name: "",
    grooves: Grooves {},
    verdict: Verdict { stars, percent, scars: scar_count },
  })
}

test "whatever is wrong with one entry of a save, the entries round it are kept" with test_tabs {
  set_time_limit(300s)
  var damaged: List<Text> = [
    "null",
    "7",
    `"x"`,
    "[]",
    `{"wide":[-1]}`,
    `{"narrow":[1.5]}`,
    `{"wide":{}}`,
  ]
  for (stars, percent, scar_count) in [
    (4, 100, 9), (-1, 100, 9), (1, 101, 9), (3, 95, 9), (2, 100, -1),
  ] {
    damaged.push(seal_text(stars, percent, scar_count))
  }

  tab = open_bench()
  tab.click("Cabinet")
  for entry in damaged {
    for (slot, good) in [
      ("drafts", json.encode(Grooves { wide: [855, 914] })),
      ("seals", seal_text(2, 100, 99)),
    ] {
      tab.store(:local, slot, "\{\"wat\":{good},\"joan\":{entry},\"hugh\":{good}}")
    }

    expect scars(tab) == 4 and text_of(tab, ".total") == "4 of 24 stars"
  }
}

test "two tabs on one die never wipe out each other's grooves" with test_tabs {
  set_time_limit(180s)
  (first, second) = (open_bench(), open_bench())
  cut(first, "Wide", (8.66, -5.0), (8.66, 4.0))
  cut(second, "Narrow", (-8.66, -5.0), (-8.66, 4.0))
  expect scars(open_bench()) == 30

  // Going back to the die that it remembers would lose the other tab's groove.
  expect scars(first) == 30 and first.is_disabled("Undo")
  second.click("Undo")
  expect scars(first) == 20 and scars(second) == 20
}

test "a tab on another die leaves this one's grooves and its Undo alone" with test_tabs {
  set_time_limit(180s)
  (first, second) = (open_bench(), open_bench("/?patron=joan"))
  cut(first, "Wide", (8.66, -5.0), (8.66, 4.0))
  cut(second, "Narrow", (0.0, 19.0), (0.0, 21.0))
  expect scars(first) == 20
  first.click("Undo")
  expect scars(first) == 0 and scars(open_bench("/?patron=joan")) == 3
}

test "a browser that can't save still keeps the grooves on the bench" with test_tabs {
  set_time_limit(120s)
  tab = open_bench()
  cut(tab, "Wide", (8.66, -5.0), (8.66, 4.0))
  tab.set_storage_full(true)
  cut(tab, "Narrow", (-8.66, -5.0), (-8.66, -3.0))
  cut(tab, "Narrow", (-8.66, 0.0), (-8.66, 4.0))
  expect scars(tab) == 28
  tab.click("Undo")
  expect scars(tab) == 23
}

test "a browser that could never save keeps the grooves across a visit to another die"
    with test_tabs {
  set_time_limit(180s)
  tab = open_bench()
  tab.set_storage_full(true)
  player.cut_down_the_middle(tab)
  pour(tab)
  tab.click("Lift the signet")
  tab.click("Next: Margery the Pilgrim")
  wait_for_die(tab)
  tab.back()
  wait_for_die(tab)
  tab.click("Cabinet")
  expect scars(tab) == 26 and text_of(tab, ".total") == "1 of 24 stars"
}

test "saved grooves cut the same die again" (strokes: List<(List<Cell>, Tool)>) {
  var die = fixtures.engraved(:wide, :narrow)
  for (cells, tool) in strokes { die.engrave(cells, tool) }

  expect json.decode<Grooves>(json.encode(grooves_of(die))).cut_into(blank()) == die
}

// The first version of the page saved these. They're written out, so no later change can move them.
const old_grooves = """
  \{"wide":[1740,1799,1800,1801,1860,1919,2253,2254,2255,2256,2257,2258,2259,2260,2261,2262,2263,
  2264],"narrow":[383,442,501,560,619,678,737,796,855,914,973,1032,1865,1866,1867,1868,1869,1870,
  1871,1872,1873,1874,1875,1876,1877,1878,1879,1880,1928,1986,2044,2102,2160,2219,2277,2335,2393,
  2451]}
  """

const old_seal = `{"name":"Zoë & Co #1","verdict":{"stars":3,"percent":100,"scars":74},"grooves":`
const old_seals = `{"for zoë & co #1":` + old_seal + old_grooves + "}}"

test "an old save keeps its seal, and its grooves still earn three stars" with test_tabs {
  set_time_limit(180s)
  tab = open_bench()
  tab.store(:local, "seals", old_seals)
  tab.store(:local, "drafts", `{"for zoë & co #1":` + old_grooves + "}")
  tab.click("Cabinet")
  expect text_of(tab, ".tile:nth-child(9) span") == "Zoë & Co #1 | ★★★"
  tab.click(test_tabs.css(".tile:nth-child(9)"))
  wait_for_die(tab)
  pour(tab)
  tab.click("Lift the signet")
  expect text_of(tab, ".measure") == "100% of the crest filled, with 74 scars. Par is 74."
}

test "a die that holds wax takes another tab's grooves only once it's recut" with test_tabs {
  set_time_limit(180s)
  (first, second) = (open_bench(), open_bench())
  pour(second)
  cut(first, "Wide", (8.66, -5.0), (8.66, 4.0))
  expect player.color_at(second, "grooves", 8.66, 0.0).a == 0
  second.click("Lift the signet")
  second.click("Recut the die")
  expect scars(second) == 20 and player.color_at(second, "grooves", 8.66, 0.0).a > 0
}

// Space leaves the tool down, so nothing stops the player from leaving in the middle of a stroke.
fn bench_with_tool_down() -> BrowserTab {
  tab = open_bench()
  change_to_margerys_die(tab)
  tab.focus(player.stage)
  for key in "space down down down down down".split(' ') { tab.press(key) }

  expect scars(tab) == 6
  tab
}

test "going Back in the middle of a stroke keeps its groove" with test_tabs {
  set_time_limit(180s)
  tab = bench_with_tool_down()
  tab.back()
  wait_for_die(tab)
  tab.forward()
  wait_for_die(tab)
  expect scars(tab) == 6
}

test "reloading, leaving, closing or hiding the page mid-stroke keeps its groove" with test_tabs {
  set_time_limit(600s)
  tab = bench_with_tool_down()
  match each("reload", "visit", "close", "hide") {
    "reload" => tab.reload()
    "visit" => tab.visit("/")
    "close" => tab.close()

    // A phone may drop a hidden tab without warning.
    else => tab.hide()
  }

  expect scars(open_bench("/?patron=margery")) == 6
}

fn wats_draft(tab: BrowserTab) -> Grooves {
  all = json.decode<Map<Text, Grooves>>(tab.stored(:local, "drafts") else `{}`)
  all.get("wat") else Grooves {}
}

// A tab that's frozen, or has been left by a link, doesn't hear what the others save.
fn cut_unheard(tab: BrowserTab, cell: Cell) {
  var grooves = wats_draft(tab)
  grooves.narrow.push(cell)
  tab.store(:local, "drafts", `{"wat":` + json.encode(grooves) + "}", is_heard: false)
}

test "a tab that slept through another's cut doesn't wipe it out with its own" with test_tabs {
  set_time_limit(120s)
  tab = open_bench()
  tab.hide()
  cut_unheard(tab, fixtures.at(20))
  tab.show()
  cut(tab, "Wide", (8.66, -5.0), (8.66, 4.0))
  expect wats_draft(tab).narrow == [fixtures.at(20)] and scars(tab) == 21
}

test "every change to a die starts from its newest save, heard or not" with test_tabs {
  set_time_limit(180s)
  tab = open_bench()
  for i, change in ["cut", "Undo", "Redo", "Clear, then Undo", "wake"] {
    // This leaves a step to undo and another to redo.
    cut(tab, "Wide", (8.66, F64(i)), (8.66, F64(i)))
    cut(tab, "Wide", (-8.66, 0.0), (-8.66, 0.0))
    tab.click("Undo")
    if change == "wake" { tab.hide() }
    cut_unheard(tab, fixtures.at(16 + i))
    match change {
      "cut" => cut(tab, "Wide", (-8.66, 5.0), (-8.66, 5.0))
      "wake" => tab.show()
      else => for button in change.split_text(", then ") { tab.click(button) }
    }

    saved = wats_draft(tab)
    expect saved.narrow == column(16, 16 + i)
    expect scars(tab) == 2 * saved.wide.size + saved.narrow.size
  }
}

fn wats_seal(tab: BrowserTab) -> KeptSeal {
  all = json.decode<Map<Text, KeptSeal>>(tab.stored(:local, "seals") else `{}`)
  all.get("wat") else panic("Wat has a seal")
}

test "restoring is shared with another tab, and changes no seal and no other die" with test_tabs {
  set_time_limit(300s)
  (first, second, joans) = (player.bench_with_one_star(), open_bench(), open_bench("/?patron=joan"))
  cut(joans, "Narrow", (0.0, 19.0), (0.0, 21.0))

  // Moving the vent leaves as many scars as the seal has, but other grooves.
  first.click("Undo")
  cut(second, "Narrow", (8.66, -5.0), (8.66, 4.0))
  expect scars(first) == 26
  (replaced, kept) = (wats_draft(first), first.stored(:local, "seals"))

  first.click("Restore best")
  expect wats_draft(first) == wats_seal(first).grooves and first.stored(:local, "seals") == kept
  expect second.is_disabled("Restore best") and second.is_disabled("Undo")
  expect scars(joans) == 3 and joans.is_enabled("Undo") and joans.is_disabled("Restore best")

  first.click("Undo")
  expect wats_draft(first) == replaced and second.is_enabled("Restore best")
}

test "restoring starts from the newest seal and the newest grooves, heard or not" with test_tabs {
  set_time_limit(180s)
  tab = player.bench_with_one_star()
  tab.click("Clear")
  better = KeptSeal {
    ..wats_seal(tab),
    grooves: grooves_of(Commission(Patron.wat.order()).plan.die),
    verdict: Verdict { stars: 3, percent: 100, scars: 32 },
  }

  tab.store(:local, "seals", `{"wat":` + json.encode(better) + "}", is_heard: false)
  cut_unheard(tab, fixtures.at(20))
  tab.click("Restore best")
  expect wats_draft(tab) == better.grooves
  tab.click("Undo")
  expect wats_draft(tab) == Grooves { narrow: [fixtures.at(20)] }
}

test "a seal from an old save can be restored, and earns its three stars again" with test_tabs {
  set_time_limit(180s)
  tab = open_bench("/?name=ZO%C3%8B%20%26%20Co%20%231")
  tab.store(:local, "seals", old_seals)
  tab.click("Restore best")
  pour(tab)
  tab.click("Lift the signet")
  expect text_of(tab, ".judgment h3") == "A masterwork ★★★"
  expect text_of(tab, ".measure") == "100% of the crest filled, with 74 scars. Par is 74."
}
