import ../rules/flood

test "the hollows of any arms are separate, and lie on the shield" {
  layout = each(Layout.all)
  charges = plain_charges + fancy_charges
  for main in charges {
    for lesser in charges {
      hollows = arrange(layout, main, lesser)
      expect flood.islands(hollows.flat_map(it => it.cells)) == hollows.map(it => it.cells)
      expect hollows.all(it => it.figure.outline.all(point => shield.depth_at(point) > 0.3))
    }
  }
}

expect well_places.all(well => shield.depth_at(well) < -2.5)

expect blazon(:pair, :acorn, :heart) == "In pale, an acorn above a heart"
expect blazon(:trio, :owl, :lily) == "In chief two fleurs-de-lis, in base an owl"
expect arrange(:trio, :owl, :star).map(it => it.name) == ["Left star", "Right star", "Lower owl"]
