import ../shop { change_sofa, kept_catalog, remove_sofa }
import ./catalog { Catalog, read_catalog }
import ./examples { SmallListing, SmallStudio, catalog_of, front, side }
import ./promise { plan_for }

test "any proposal can be kept, and is read back with the same times" (
  wanted: List<SmallListing>,
  small: SmallStudio,
) {
  catalog = Catalog { ..catalog_of(wanted, []), studio: small.studio() }
  day = plan_for(catalog).day
  if day.slots.is_empty() { return }
  saved = json.encode(Catalog { ..catalog, kept: KeptList(day) })
  expect read_catalog(saved)?.kept?.day() == day
}

fn is_read(catalog: Catalog) -> Bool { read_catalog(json.encode(catalog)) is not none }

test "a file's kept list may fill its minutes, but not overrun them" {
  for available in [60, 69, 70, 75] {
    text = json.encode(kept_catalog()).replace(`"available":75`, "\"available\":{available}")
    expect (read_catalog(text) is not none) == (available >= 70)
  }
}

test "a file's kept list needs time for its break, if it has one" {
  (break_minutes, break_by, fits) = each((5, 69, true), (6, 69, false), (6, 70, true))
  good = kept_catalog()
  studio = Studio { ..good.studio, break_minutes, break_by }
  expect is_read(Catalog { ..good, studio, kept: good.kept.map(it => KeptList { ..it, studio }) })
    == fits
}

test "a file isn't read if its kept list is empty, or disagrees with the rest" {
  good = kept_catalog()
  var away = copy good, unlisted = copy good, no_side = copy good
  change_sofa(edit away, "Large · Moss · Steel", it => it.is_available = false)
  remove_sofa(edit unlisted, "Large · Moss · Steel")
  no_side.remove_camera(side.id)
  expect is_read(good)
  for bad in [
    away,
    no_side,
    unlisted,
    Catalog { ..good, cameras: [front, Camera { ..side, minutes: 4 }] },
    Catalog { ..good, cameras: [front, Camera { ..side, lighting: :spot }] },
    Catalog { ..good, studio: Studio { ..good.studio, move: 14 } },
    Catalog { ..good, kept: KeptList { studio: good.studio, jobs: [] } },
  ] {
    expect not is_read(bad) and is_read(Catalog { ..bad, kept: none })
  }
}
