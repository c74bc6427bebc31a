// The pictures that the shop lacks, and the listings that are waiting for each of them.
// Listings and needs are known here by their positions, and a sofa by that of its listing.
import ./camera { Camera }
import ./covered_looks { CoveredLooks }
import ./listing { Listing, existing_shots }
import ./timetable { Job }
import ./variant { Variant, appearance }

// One picture that's lacking. All of `listings` look alike in this view, so a shot of any would do,
// but only `sofas` can be brought to the studio.
pub data Need { camera: Camera, listings: List<Int> = [], sofas: List<Int> = [] }

pub data Backlog {
  variants: List<Variant>,
  needs: List<Need>,
  needs_of: List<List<Int>>,
  // What repairing each listing is worth. Visits come first, and then the number of listings, so
  // that spare time still goes to those that nobody has visited yet.
  worth: List<Int>,
  // The listings that lack a picture, and could be given all that they lack.
  repairable: List<Int>,
}

pub spec fn Need.has_sofas_to_hand(self, listings: [Listing]) -> Bool {
  every sofa in @sofas { 0 <= sofa < listings.size and listings[sofa].is_available }
}

pub spec fn Backlog.offers(self, job: Job) -> Bool {
  any need in @needs {
    any sofa in need.sofas {
      0 <= sofa < @variants.size and job == Job(@variants[sofa], need.camera)
    }
  }
}

pub fn Backlog.new(listings: [Listing], cameras: [Camera]) -> Backlog {
  claim result.variants == listings.map(it => it.variant)
  claim every need in result.needs {
    cameras.has(need.camera) and need.has_sofas_to_hand(listings)
  }

  covered = CoveredLooks(cameras, existing_shots(listings))
  needs = cameras.flat_map(camera => needs_in(camera, listings, covered))
  var needs_of = List.filled(listings.size, List<Int>())
  for at, need in needs {
    for listing in need.listings { needs_of[listing].push(at) }
  }

  var repairable = List<Int>()
  for listing, lacking in needs_of {
    if not lacking.is_empty() and lacking.all(at => not needs[at].sofas.is_empty()) {
      repairable.push(listing)
    }
  }

  Backlog {
    variants: listings.map(it => it.variant),
    worth: listings.map(it => Int(it.visits) * (listings.size + 1) + 1),
    needs,
    needs_of,
    repairable,
  }
}

fn needs_in(camera: Camera, listings: [Listing], covered: CoveredLooks) -> List<Need> {
  claim every need in result { need.camera == camera and need.has_sofas_to_hand(listings) }

  var needs = Map<Variant, Need>()
  for at, listing in listings {
    if covered.has(listing.variant, camera) { continue }
    look = appearance(camera.reveals, listing.variant)
    edit need = needs.get_or_insert(look, Need { camera })
    need.listings.push(at)
    if listing.is_available { need.sofas.push(at) }
  }

  needs.values()
}
