import ./catalog { empty_catalog }
import ./examples { SmallListing, catalog_of }
import ./listing { Attachment }
import ./nesting { Level }
import ./sample { sample_catalog }

// A small and a large sofa in moss and in rust, of which only the small moss one has a picture.
fn one_picture() -> Catalog {
  var catalog = empty_catalog()
  for name in ["Small", "Large"] { _ = catalog.add_option(:size, name) }
  for name in ["Moss", "Rust"] { _ = catalog.add_option(:fabric, name) }
  _ = catalog.add_option(:legs, "Oak")
  ids = catalog.add_listings(catalog.range.variants())
  for at, id in ids {
    catalog.change_listing(id, it => it.visits = [1, 20, 300, 4000][at])
  }

  front = Attachment { camera: catalog.cameras[0].id }
  catalog.change_listing(ids[0], it => it.attach(front))
  catalog
}

test "each listing is counted in the whole and in every group above it" {
  audit = Audit(one_picture())
  expect audit.whole == Tally {
    accurate: Count { listings: 1, visits: 1 },
    misleading: Count { listings: 3, visits: 4320 },
  }

  small = audit.findings[0].trail[0]
  expect audit.by_row[small].all() == Count { listings: 2, visits: 21 }
  expect audit.under(small).map(it => it.listing.visits) == [20, 1]
  expect audit.under(none).map(it => it.wrong) == [[:size, :fabric], [:size], [:fabric], []]
}

test "a sofa that can't be brought in still lends the shots that it has" {
  var catalog = one_picture()
  before = Audit(catalog).findings.map(it => it.gallery)
  catalog.change_listings(it => it.is_available = false)
  expect Audit(catalog).findings.map(it => it.gallery) == before
}

fn counted(findings: [Finding], verdict: Verdict) -> Count {
  matching = findings.filter(it => it.gallery.verdict == verdict)
  Count { listings: matching.size, visits: matching.sum(it => Int(it.listing.visits)) }
}

test "a row's totals are those of the listings under it" (
  wanted: List<SmallListing>,
  levels: List<Level>,
) {
  catalog = catalog_of(wanted, levels)
  audit = Audit(catalog)
  for node in catalog.nodes {
    held = audit.findings.filter(it => it.trail.has(node.id))
    expect audit.by_row.get(node.id) == Tally {
      accurate: counted(held, :accurate),
      misleading: counted(held, :misleading),
      missing: counted(held, :missing),
    }
  }
}

test "a listing names each feature that one of its pictures gets wrong" (
  wanted: List<SmallListing>,
  levels: List<Level>,
) {
  catalog = catalog_of(wanted, levels)
  for finding in Audit(catalog).findings {
    for feature in Feature.all {
      var is_wrong = false
      for at, camera in catalog.cameras {
        shown = finding.gallery.showings[at].picture?.shot.variant else continue
        differs = shown.option(feature) != finding.listing.variant.option(feature)
        if camera.reveals.has(feature) and differs { is_wrong = true }
      }

      expect finding.wrong.has(feature) == is_wrong
    }

    expect (finding.gallery.verdict == :misleading) == not finding.wrong.is_empty()
  }
}

test "a share is 100% only when it's everything" {
  whole = Count { listings: 4, visits: 1000 }
  expect Count { listings: 3, visits: 999 }.percent_of(whole) == 99
  expect [1, 654, 655].map(visits => Count { visits }.percent_of(whole)) == [1, 65, 66]
  expect Count { listings: 1 }.percent_of(Count { listings: 4 }) == 25
  expect Count {}.percent_of(Count {}) == 0
}

test "the sample is sound, and has the listings that its shots should make accurate" {
  catalog = sample_catalog()
  expect catalog.is_sound()

  // One, two, three and four sofas of a fabric cover 1, 4, 9 and 12 of its listings.
  accurate = 6 * 1 + 6 * 4 + 5 * 9 + 7 * 12
  expect Audit(catalog).whole.accurate.listings == accurate
  expect Audit(catalog).whole.all().listings == 360
}
