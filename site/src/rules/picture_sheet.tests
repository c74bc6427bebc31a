import ./examples { SmallListing, cameras, catalog_of }
import ./nesting { Level }
import ./sample { sample_catalog }

test "a file is called Accurate just when its sofa matches in all that the view reveals" (
  wanted: List<SmallListing>,
  levels: List<Level>,
) {
  // Each file is named after its sofa and its view, so a row can be judged by that alone.
  var catalog = catalog_of(wanted, levels)
  range = copy catalog.range
  catalog.change_listings(listing => {
    title = range.sofa(listing.variant).title()
    for edit shot in listing.attachments { shot.name = "{title}/{shot.camera}" }
  })

  listings = catalog.listings()
  rows = csv.rows(write_pictures(catalog), ',')[1..]
  expect rows.size == listings.size * cameras.size
  for at, row in rows {
    camera = cameras[at % cameras.size]
    expect row[..3].join(" · ") == range.sofa(listings[at / cameras.size].variant).title()
    expect row[3] == camera.name
    if listings.all(it => it.attachment(camera.id) is none) {
      expect row[4..] == ["", "", "No picture"]
      continue
    }

    expect row[4] == "{row[5]}/{camera.id}"
    shown = row[5].split_text(" · ").list()
    is_true = camera.reveals.features().all(it => shown[Int(it)] == row[Int(it)])
    expect row[6] == if is_true { "Accurate" } else { "Misleading" }
  }
}

test "a file's name reaches the shop as it is" {
  var catalog = sample_catalog()
  name = each("-1.jpg", "@2x.jpg", "'a'.jpg", "a, \"b\".jpg")
  catalog.change_listings(listing => for edit shot in listing.attachments { shot.name = name })
  expect csv.rows(write_pictures(catalog), ',')[1][4] == name
}
