// Why the audit after a shoot agrees with its credit.
part of promise

// The credit's test of a listing is the audit's, made before the shoot and again after it.
proof fn repaired_is_newly_pictured(
  sold: Variant,
  cameras: [Camera],
  before: [Listing],
  after: [Listing],
  existing: [Shot],
  shots: [Shot],
) {
  require every shot: Shot { existing.has(shot) == before.any(it => it.has_shot(shot)) }
  require every shot in shots { before.any(it => it.variant == shot.variant) }
  require after.size == before.size
  require every at, listing in before { has_gained(listing, after[at], shots, cameras) }
  claim is_repaired(sold, cameras, existing, shots)
    == (not is_fully_pictured(sold, cameras, before) and is_fully_pictured(sold, cameras, after))
  claim if is_fully_pictured(sold, cameras, before) { is_fully_pictured(sold, cameras, after) }

  prove every camera in cameras {
    existing.any(it => it.suits(camera, sold)) == is_pictured(sold, camera, before)
  }

  prove every camera in cameras {
    if is_pictured(sold, camera, after) {
      is_pictured(sold, camera, before) or shots.any(it => it.suits(camera, sold))
    }
  }
}

// What holds of each listing holds of their totals.
proof fn totals_follow(
  was: [Finding],
  now: [Finding],
  listings: [Listing],
  cameras: [Camera],
  existing: [Shot],
  shots: [Shot],
) {
  require was.size == listings.size and now.size == listings.size
  require every at, listing in listings {
    was[at].listing.visits == listing.visits
      and now[at].listing.visits == listing.visits
      and is_repaired(listing.variant, cameras, existing, shots)
        == (not is_right(was[at]) and is_right(now[at]))
      and if is_right(was[at]) { is_right(now[at]) }
  }

  claim now.count(it => it.gallery.verdict == :accurate)
    == was.count(it => it.gallery.verdict == :accurate)
      + listings.count(it => is_repaired(it.variant, cameras, existing, shots))
  claim now.sum(it => if it.gallery.verdict == :accurate { Int(it.listing.visits) } else { 0 })
    == was.sum(it => if it.gallery.verdict == :accurate { Int(it.listing.visits) } else { 0 })
      + listings.sum(it => if is_repaired(it.variant, cameras, existing, shots) {
        Int(it.visits)
      } else {
        0
      })

  if listings.size > 0 {
    rest = listings.size - 1
    totals_follow(was[..rest], now[..rest], listings[..rest], cameras, existing, shots)
  }
}
