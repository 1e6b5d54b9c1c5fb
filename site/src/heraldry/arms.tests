import ../rules/fixtures { fingerprint }
import ../rules/flood

test "the hollows of any arms are separate, and lie on the shield" {
  layout = each(Layout.all)
  charges = plain_charges + fancy_charges
  for main in charges {
    for lesser in charges {
      hollows = arrange(layout, main, lesser)
      expect flood.islands(hollows.flat_map(it => it.cells)) == hollows.map(it => it.cells)
      expect hollows.all(it => it.figure.outline.all(point => shield.depth_at(point) > 0.3))
    }
  }
}

expect well_places.all(well => shield.depth_at(well) < -2.5)

expect blazon(:pair, :acorn, :heart) == "In pale, an acorn above a heart"
expect blazon(:trio, :owl, :lily) == "In chief two fleurs-de-lis, in base an owl"
expect arrange(:trio, :owl, :star).map(it => it.name) == ["Left star", "Right star", "Lower owl"]

fn every_crest_of(layout: Layout) -> Text {
  hollows = (plain_charges + fancy_charges).flat_map(charge => arrange(layout, charge, charge))
  fingerprint(hollows.flat_map(it => it.cells))
}

// Saved grooves rely on the cells of every charge in every place, and not just the patrons'.
test every_crest_of {
  :pair    => "0f4051e7"
  :trio    => "5e57ad37"
  :bend    => "e5a27773"
  :cross   => "ee7ab1d3"
  :chevron => "ddc62254"
  :fess    => "4be574f4"
  :saltire => "199e3b88"
  :pile    => "47190310"
}

expect well_places.map(grid.cell_at_clamped) == [737, 2251, 1111]
