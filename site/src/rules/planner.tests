import ./camera { is_shown_truly }
import ./every_day { Shop, every_day, random_shop, shop_with_break }
import ./examples {
  SmallListing, SmallStudio, cameras, close_up, front, shot, side, small_shop, sofa,
}
import ./listing { Attachment }
import ./timetable { elapsed_for }
import ./variant { Reveals }

// One front shot takes 10 + 15 + 5 + 10 minutes, and each further one takes 25.
const studio = Studio { available: 40, setup: 10, move: 15, relight: 5 }

test "a shot that several listings can share beats the single most visited" {
  listings = [
    Listing { variant: sofa(1, 1, 1), visits: 50 },
    Listing { variant: sofa(2, 1, 1), visits: 30 },
    Listing { variant: sofa(2, 1, 2), visits: 30 },
  ]
  expect plan(listings, [front], studio).credit.visits == 60
  expect plan(listings, [front], Studio { ..studio, available: 65 }).credit.visits == 110
  expect plan(listings, [front], Studio { ..studio, available: 39 }).day.slots.is_empty()
}

test "a sofa that's away is stood in for by two that each share a view with it" {
  listings = [
    Listing { variant: sofa(1, 1, 1), visits: 90, is_available: false },
    Listing { variant: sofa(1, 1, 2), attachments: [Attachment { camera: side.id }] },
    Listing { variant: sofa(2, 1, 1), attachments: [Attachment { camera: front.id }] },
  ]
  made = plan(listings, [front, side], Studio { ..studio, available: 65 })
  expect made.credit.visits == 90
  expect made.day.shots().map(it => it.variant) == [sofa(1, 1, 2), sofa(2, 1, 1)]
}

test "of two sofas that would do, the more visited is photographed" {
  listings = [
    Listing { variant: sofa(1, 1, 1), visits: 5 },
    Listing { variant: sofa(1, 1, 2), visits: 9 },
  ]
  expect plan(listings, [front], studio).day.shots().map(it => it.variant) == [sofa(1, 1, 2)]
}

test "spare time goes to listings that have no visits yet" {
  expect plan([Listing { variant: sofa(1, 1, 1) }], [front], studio).credit.repairs.size == 1
}

test "every shot is of a sofa that's to hand, and some repair depends on it" (
  wanted: List<SmallListing>,
  small: SmallStudio,
) {
  listings = small_shop(wanted)
  made = plan(listings, cameras, small.studio())
  for at, shot in made.day.shots() {
    expect listings.any(it => it.variant == shot.variant and it.is_available)
    var others = made.day.shots()
    _ = others.remove(at)
    without = credit(listings, cameras, existing_shots(listings), others)
    expect without.repairs.size < made.credit.repairs.size
  }
}

test "a long enough day repairs everything" (wanted: List<SmallListing>) {
  listings = small_shop(wanted).map(it => Listing { ..it, is_available: true })
  made = plan(listings, cameras, Studio { ..studio, available: 1440 })
  shots = existing_shots(listings) + made.day.shots()
  expect listings.all(it => is_shown_truly(it.variant, cameras, shots))
}

// The most visits that any list of shots could repair, found by trying them all in every order.
fn best_possible(listings: [Listing], day: Studio, so_far: [Job]) -> Int {
  existing = existing_shots(listings)
  shots = so_far.map(job => job.shot)
  var best = credit(listings, [front, side], existing, shots).visits
  for listing in listings {
    for camera in [front, side] {
      if is_shown_truly(listing.variant, [camera], existing + shots) { continue }
      longer = so_far + [Job(listing.variant, camera)]
      if elapsed_for(longer, day) <= day.available {
        best = max(best, best_possible(listings, day, longer))
      }
    }
  }

  best
}

test "on small ranges the search does as well as trying every list" {
  var rng = random.new(each(0..60))
  var listings = List<Listing>()
  for n in rng.sample([0, 1, 2, 3, 4, 5, 6, 7], 6) {
    var listing = Listing { variant: sofa(n % 2, n / 2 % 2, n / 4), visits: rng.below(100) }
    if rng.chance(0.3) {
      listing.attach(Attachment { camera: rng.between(front.id, side.id) })
    }

    listings.push(listing)
  }

  day = Studio {
    available: rng.between(50, 85),
    setup: 5,
    move: rng.between(5, 15),
    relight: rng.between(3, 15),
  }

  expect plan(listings, [front, side], day).credit.visits == best_possible(listings, day, [])
}

// The search is a heuristic. Of these shops it falls short only on number 336, where it repairs 178
// visits and the best day has 201.
test "with up to four views and some sofas away, the search finds the best day in all but one shop" {
  seed = each(0..400)
  shop = random_shop(seed)
  made = plan(shop.listings, shop.cameras, shop.studio)
  best = every_day(shop).map(it => (it.visits, it.listings)).max() else (0, 0)
  found = (made.credit.visits, made.credit.repairs.size)
  if seed == 336 { expect (found.0, best.0) == (178, 201) } else { expect found == best }
}

// On number 164 it falls just as short with no break, and the same time to work in.
test "with a break too, the search finds the best day in all but one shop" {
  seed = each(0..400)
  shop = shop_with_break(seed)
  made = plan(shop.listings, shop.cameras, shop.studio)
  best = every_day(shop).map(it => (it.visits, it.listings)).max() else (0, 0)
  found = (made.credit.visits, made.credit.repairs.size)
  if seed == 164 { expect (found.0, best.0) == (297, 298) } else { expect found == best }
}

test "a break takes the time of a shot, and a day with no time for it is over before it's due" {
  listings = [
    Listing { variant: sofa(1, 1, 1), visits: 50 },
    Listing { variant: sofa(2, 1, 1), visits: 30 },
  ]
  (available, break_minutes, break_by, visits, elapsed) = each(
    (85, 20, 40, 80, 85),
    (84, 20, 40, 50, 40),
    (84, 20, 39, 50, 60),
    (84, 20, 65, 80, 65),
    (84, 1440, 64, 50, 40),
    (59, 20, 39, 0, 0),
  )
  made = plan(listings, [front], Studio { ..studio, available, break_minutes, break_by })
  expect (made.credit.visits, made.day.elapsed()) == (visits, elapsed)
}

// The greedy search takes the first sofa that would do for each view, and two moves don't fit.
test "a day that has time for only one stand-in uses the one that serves both views" {
  feet = Camera { ..close_up, id: 4, reveals: Reveals { legs: true } }
  width = Camera { ..close_up, id: 5, reveals: Reveals { size: true } }
  listings = [
    Listing {
      variant: sofa(1, 1, 1),
      visits: 90,
      is_available: false,
      attachments: [Attachment { camera: front.id }],
    },
    Listing { variant: sofa(2, 2, 1) },
    Listing { variant: sofa(1, 3, 2) },
    Listing { variant: sofa(1, 4, 1) },
  ]
  made = plan(listings, [front, feet, width], Studio { ..studio, available: 34 })
  expect made.day.shots() == [shot(sofa(1, 4, 1), feet), shot(sofa(1, 4, 1), width)]
  expect made.credit.visits == 90
}

test "a shop whose quickest repair the search misses gets it all the same" {
  shop = random_shop(1288)
  least = every_day(shop).map(it => it.elapsed).min() else panic("something can be repaired")
  expect plan(shop.listings, shop.cameras, Studio {
    ..shop.studio,
    available: least,
  }).credit.repairs.size > 0

  expect plan(shop.listings, shop.cameras, Studio { ..shop.studio, available: least - 1 }).day.slots
    .is_empty()
}

// The quick repair wins more for each minute, and leaves too little of the day for the other.
test "a quick repair doesn't crowd out the most visited listing of a large range" {
  reveals = Reveals { size: true, fabric: true, legs: true }
  (quick, slow) = (Camera { ..front, reveals, minutes: 5 }, Camera { ..side, reveals, minutes: 60 })
  var listings =
    List.filled_by(360, n => Listing { variant: sofa(n % 4, n / 12, n / 4 % 3), visits: 1 })
  listings[3].visits = 400
  listings[3].attach(Attachment { camera: slow.id })
  listings[7].visits = 1000
  day = Studio { available: 130, setup: 30, move: 15, relight: 10 }
  expect plan(listings, [quick, slow], day).credit.visits == 1000

  // Time that's left over after it is still used.
  listings[4].attach(Attachment { camera: slow.id })
  listings[4].visits = 399
  expect plan(listings, [quick, slow], Studio { ..day, available: 150 }).credit.visits == 1400
}

test "a listing with one visit doesn't take the day from a busy one that a stand-in would repair" {
  feet = Camera { ..close_up, id: 4, reveals: Reveals { legs: true } }
  width = Camera { ..close_up, id: 5, reveals: Reveals { size: true } }
  attachments = [Attachment { camera: front.id }]
  listings = [
    Listing { variant: sofa(1, 1, 1), visits: 9000, is_available: false, attachments },
    Listing { variant: sofa(2, 2, 1) },
    Listing { variant: sofa(1, 3, 2) },
    Listing { variant: sofa(1, 4, 1) },
    Listing { variant: sofa(5, 5, 5), visits: 1, attachments },
  ]
  expect plan(listings, [front, feet, width], Studio { ..studio, available: 34 }).credit.visits
    == 9000
}

// A shop in which one sofa, which may be away, has more visits than all the rest. A further view
// takes longer than any day, so only it and one rival, which have that already, can be repaired.
fn lopsided_shop(seed: Int) -> Shop {
  var shop = random_shop(seed)
  reveals = Reveals { size: true, fabric: true, legs: true }
  shop.cameras.push(Camera { ..front, id: 9, reveals, minutes: 1000 })
  for at in 0..2 { shop.listings[at].attach(Attachment { camera: 9 }) }
  shop.listings[0].visits = 10_000
  shop.listings[0].is_available = seed % 4 == 0
  shop
}

test "the most visited listing is repaired on the shortest day that has time for it" {
  set_time_limit(120s)
  var shop = lopsided_shop(each(0..500))
  days = every_day(shop).filter(it => it.visits >= 10_000)
  shop.studio.available = days.map(it => it.elapsed).min() else return
  expect plan(shop.listings, shop.cameras, shop.studio).credit.visits >= 10_000
}
