import ./credit { credit }
import ./examples { Few, SmallListing, SmallStudio, catalog_of }
import ./kept_list { KeptList }
import ./listing { Attachment }
import ./promise { day_for, plan_for }
import ./variant { Feature }

test "every shot of a proposal is helpful" (wanted: List<SmallListing>, small: SmallStudio) {
  catalog = Catalog { ..catalog_of(wanted, []), studio: small.studio() }
  expect standings(plan_for(catalog), catalog).all(it => it == :helpful)
}

type Later =
  | attach(listing: u8, camera: Few)
  | detach(listing: u8, camera: Few)
  | flip(Few, Feature)

fn carry_out(edit catalog: Catalog, later: Later) {
  rows = catalog.nodes.map(it => it.id)
  cameras = catalog.cameras.map(it => it.id)
  match later {
    :attach(at, camera) => catalog.change_listing(rows[at % rows.size], it => it.attach(Attachment {
      camera: cameras[camera],
    }))
    :detach(at, camera) =>
      catalog.change_listing(rows[at % rows.size], it => it.detach(cameras[camera]))
    :flip(camera, feature) => {
      edit reveals = catalog.cameras[camera].reveals
      reveals.set(feature, not reveals.has(feature))
    }
  }
}

fn repairs_by(shots: [Shot], catalog: Catalog) -> Int {
  listings = catalog.listings()
  credit(listings, catalog.cameras, existing_shots(listings), shots).repairs.size
}

test "a kept list's helpful shots make all of its repairs, and none of them could be left out" (
  wanted: List<SmallListing>,
  small: SmallStudio,
  changes: List<Later>,
) {
  var catalog = Catalog { ..catalog_of(wanted, []), studio: small.studio() }
  day = plan_for(catalog).day
  if day.slots.is_empty() { return }
  catalog.kept = KeptList(day)
  for later in changes {
    carry_out(edit catalog, later)
    plan = day_for(catalog)
    found = standings(plan, catalog)
    expect plan.day == day and plan.credit.repairs.all(it => found[it.shot] == :helpful)

    var helpful = List<Shot>()
    for at, shot in day.shots() {
      if found[at] == :helpful { helpful.push(shot) }
    }

    expect repairs_by(helpful, catalog) == plan.credit.repairs.size
    for shot in helpful {
      expect repairs_by(helpful.filter(it => it != shot), catalog) < plan.credit.repairs.size
    }
  }
}
