// Small values that the rules' tests share.
import ./camera { Camera, Shot }
import ./catalog { Catalog, empty_catalog }
import ./listing { Attachment, Listing }
import ./nesting { Level }
import ./timetable { Studio, Timetable }
import ./variant { Feature, Reveals, Variant }

pub const front = Camera {
  id: 1,
  name: "Front",
  reveals: Reveals { size: true, fabric: true },
  lighting: :daylight,
  minutes: 10,
}

pub const side = Camera {
  id: 2,
  name: "Side",
  reveals: Reveals { fabric: true, legs: true },
  lighting: :softbox,
  minutes: 5,
}

pub const close_up = Camera {
  id: 3,
  name: "Close-up",
  reveals: Reveals { fabric: true },
  lighting: :raking,
  minutes: 2,
}

pub fn sofa(size: Int, fabric: Int, legs: Int) -> Variant { Variant { size, fabric, legs } }

pub fn shot(variant: Variant, camera: Camera) -> Shot { Shot { variant, camera: camera.id } }

// Two sizes in two fabrics, on one kind of legs.
pub fn four_sofas() -> Catalog {
  var catalog = empty_catalog()
  for name in ["Small", "Large"] { _ = catalog.add_option(:size, name) }
  for name in ["Moss", "Rust"] { _ = catalog.add_option(:fabric, name) }
  _ = catalog.add_option(:legs, "Oak")
  _ = catalog.add_listings(catalog.range.variants())
  catalog
}

// There are few of these, so that generated sofas often look alike.
pub type Few = Int where 0 <= it <= 2
pub data SmallSofa { size: Few, fabric: Few, legs: Few }

pub fn SmallSofa.variant(self) -> Variant { sofa(@size, @fabric, @legs) }

// A small shop for generated tests, in which the first listing of each variant counts.
pub data SmallListing { sofa: SmallSofa, visits: u8, is_away: Bool, pictured_in: Few? }

pub const cameras = [front, side, close_up]

pub fn small_shop(wanted: [SmallListing]) -> List<Listing> {
  var listings = List<Listing>()
  for small in wanted {
    if listings.any(it => it.variant == small.sofa.variant()) { continue }
    var listing = Listing {
      variant: small.sofa.variant(),
      visits: Int(small.visits),
      is_available: not small.is_away,
    }

    if small.pictured_in is some(at) { listing.attach(Attachment { camera: cameras[at].id }) }
    listings.push(listing)
  }

  listings
}

// The same shop as a whole catalog, nested by these levels.
pub fn catalog_of(wanted: [SmallListing], levels: [Level]) -> Catalog {
  var catalog = Catalog { ..empty_catalog(), cameras, levels: Set.of(levels).keys(), next_id: 4 }
  ids = Feature.all.map(feature => ["A", "B", "C"].map(name => catalog.add_option(feature, name)))
  for listing in small_shop(wanted) {
    small = listing.variant
    variant = sofa(ids[0][small.size], ids[1][small.fabric], ids[2][small.legs])
    row = catalog.add_listings([variant])[0]
    catalog.change_listing(row, it => it = Listing { ..listing, variant })
  }

  expect catalog.is_sound()
  catalog
}

// How many times a sofa is carried in, and how many times the lights are set.
pub fn moves_and_relights(day: Timetable) -> (Int, Int) {
  (day.slots.count(it => it.moves_sofa), day.slots.count(it => it.changes_lights))
}

pub type Chore = Int where 0 <= it <= 25

pub data SmallStudio {
  available: u8,
  setup: Chore,
  move: Chore,
  relight: Chore,
  break_minutes: Chore,
  break_by: u8,
}

pub fn SmallStudio.studio(self) -> Studio {
  Studio {
    available: Int(@available),
    setup: @setup,
    move: @move,
    relight: @relight,
    break_minutes: @break_minutes,
    break_by: Int(@break_by),
  }
}
