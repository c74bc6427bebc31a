// What a shoot list achieves. The planner keeps a score of its own, but only this one is shown.
import ./camera { Camera, Shot, is_shown_truly }
import ./listing { Listing }
import ./variant { Variant }

// Some view of the listing is wrong or missing today, and with the proposed shots none would be.
pub spec fn is_repaired(
  sold: Variant,
  cameras: [Camera],
  existing: [Shot],
  proposed: [Shot],
) -> Bool {
  not is_shown_truly(sold, cameras, existing) and every camera in cameras {
    existing.any(it => it.suits(camera, sold)) or proposed.any(it => it.suits(camera, sold))
  }
}

// The listing isn't repaired before the shot at this position is taken, and it is afterward.
spec fn finishes(
  at: Int,
  sold: Variant,
  cameras: [Camera],
  existing: [Shot],
  proposed: [Shot],
) -> Bool {
  not is_repaired(sold, cameras, existing, proposed[..at])
    and is_repaired(sold, cameras, existing, proposed[..at + 1])
}

// The position of the proposed shot that completes a listing's repair, if they do repair it.
fn finishing_shot(sold: Variant, cameras: [Camera], existing: [Shot], proposed: [Shot]) -> Int? {
  claim (result is not none) == is_repaired(sold, cameras, existing, proposed)
  claim if result is some(at) {
    0 <= at < proposed.size and cameras.any(camera => proposed[at].suits(camera, sold))
  }

  claim if result is some(at) { finishes(at, sold, cameras, existing, proposed) }

  var latest: Int? = none
  for done, camera in cameras {
    invariant every seen in cameras[..done] {
      existing.any(it => it.suits(seen, sold))
        or (latest is some(at) and proposed[..at + 1].any(it => it.suits(seen, sold)))
    }

    invariant if latest is some(at) {
      0 <= at < proposed.size and any seen in cameras {
        not existing.any(it => it.suits(seen, sold))
          and not proposed[..at].any(it => it.suits(seen, sold))
      }
    }

    if existing.any(it => it.suits(camera, sold)) { continue }
    first = try proposed.find_where(it => it.suits(camera, sold))
    latest = max(first, latest else 0)
  }

  latest
}

// A repaired listing and the shot that gets the credit for it, each by its position.
pub data Repair { listing: Int, shot: Int, visits: Int }

pub data Credit { repairs: List<Repair>, visits: Int }

pub fn credit(
  listings: [Listing],
  cameras: [Camera],
  existing: [Shot],
  proposed: [Shot],
) -> Credit {
  // Each repaired listing is credited, and no other is.
  claim every at, listing in listings {
    result.repairs.any(it => it.listing == at)
      == is_repaired(listing.variant, cameras, existing, proposed)
  }

  claim every repair in result.repairs {
    0 <= repair.listing < listings.size
      and 0 <= repair.shot < proposed.size
      and repair.visits == listings[repair.listing].visits
  }

  // It's credited once, however many of the shots would do for it.
  claim every later in 0..result.repairs.size {
    every earlier in 0..later {
      result.repairs[earlier].listing < result.repairs[later].listing
    }
  }

  // The credit goes to the shot that finishes the repair.
  claim every repair in result.repairs {
    finishes(repair.shot, listings[repair.listing].variant, cameras, existing, proposed)
  }

  claim result.visits == result.repairs.sum(it => it.visits)
  claim result.visits
    == listings.sum(it => if is_repaired(it.variant, cameras, existing, proposed) {
      Int(it.visits)
    } else {
      0
    })

  claim result.repairs.size
    == listings.count(it => is_repaired(it.variant, cameras, existing, proposed))

  // A shoot never promises to win back more visits than go wrong today.
  claim result.visits <= listings.sum(it => if is_shown_truly(it.variant, cameras, existing) {
    0
  } else {
    Int(it.visits)
  })

  var repairs = List<Repair>(), visits = 0
  for at, listing in listings {
    shot = finishing_shot(listing.variant, cameras, existing, proposed) else continue
    repairs.push(Repair { listing: at, shot, visits: listing.visits })
    visits += listing.visits
  }

  Credit { repairs, visits }
}

pub fn Credit.for_shot(self, shot: Int) -> List<Repair> { @repairs.filter(it => it.shot == shot) }
