// A slow model of the studio, which tries every shoot list that fits. It's written from the brief
// and the tickets, and calls none of the rules, so that it doesn't share their mistakes.
import random
import ./camera { Camera, Lighting }
import ./listing { Attachment, Listing }
import ./timetable { Studio }
import ./variant { Reveals, Variant }

pub data Shop { listings: List<Listing>, cameras: List<Camera>, studio: Studio }

// Up to ten listings in up to four views, which reveal anything and may share their lights. About a
// third of the sofas can't be brought in, and a chore may take no time.
pub fn random_shop(seed: Int) -> Shop {
  var rng = random.new(seed)
  cameras = List.filled_by(rng.between(1, 4), id => Camera {
    id,
    name: "View {id}",
    reveals: Reveals { size: rng.chance(0.6), fabric: rng.chance(0.6), legs: rng.chance(0.6) },
    lighting: Lighting.all[rng.below(3)],
    minutes: rng.between(4, 12),
  })

  listings = rng.sample(List.filled_by(12, n => n), rng.between(3, 10)).map(n => Listing {
    variant: Variant { size: n % 2, fabric: n / 4, legs: n / 2 % 2 },
    visits: rng.below(100),
    is_available: rng.chance(0.65),
    attachments: cameras.filter(_ => rng.chance(0.1)).map(it => Attachment { camera: it.id }),
  })

  studio = Studio {
    available: rng.between(25, 80),
    setup: rng.between(0, 10),
    move: rng.between(0, 15),
    relight: rng.between(0, 15),
  }

  Shop { listings, cameras, studio }
}

// The same shop with a break, which may be due during the setup, or too long to take.
pub fn shop_with_break(seed: Int) -> Shop {
  var shop = random_shop(seed), rng = random.new(1_000_000 + seed)
  shop.studio.break_minutes = rng.between(1, 30)
  shop.studio.break_by = rng.below(shop.studio.available)
  shop
}

// A bit for each view of each listing, which is set if a shot of `shown` would be accurate there.
fn views_served(shop: Shop, shown: Variant, view: Int) -> Int {
  reveals = shop.cameras[view].reveals
  var bits = 0
  for at, listing in shop.listings {
    if reveals.size and listing.variant.size != shown.size { continue }
    if reveals.fabric and listing.variant.fabric != shown.fabric { continue }
    if reveals.legs and listing.variant.legs != shown.legs { continue }
    bits |= 1 << (at * shop.cameras.size + view)
  }

  bits
}

fn is_whole(shop: Shop, accurate: Int, listing: Int) -> Bool {
  every_view = (1 << shop.cameras.size) - 1
  ((accurate >> (listing * shop.cameras.size)) & every_view) == every_view
}

// How things stand after some shots: the views that are accurate, what's on the set, and whether
// the crew has had its break.
data Scene {
  accurate: Int,
  sofa: Variant? = none,
  lighting: Lighting? = none,
  has_rested: Bool = false,
}

// The first minute by which each scene can be reached, found by going through the day in order.
fn earliest_times(shop: Shop, today: Int) -> Map<Scene, Int> {
  shots = shop.listings
    .filter(it => it.is_available)
    .flat_map(
      it => List.filled_by(
        shop.cameras.size,
        view => (it.variant, view, views_served(shop, it.variant, view)),
      )
    )
  var earliest = Map<Scene, Int>(), reached_at = Map<Int, Set<Scene>>()
  reached_at[shop.studio.setup] = Set.of([Scene { accurate: today }])
  for clock in 0..=shop.studio.available {
    for scene in reached_at.swap_remove(clock) else Set() {
      if earliest.has(scene) { continue }
      earliest[scene] = clock
      for (sofa, view, served) in shots {
        camera = shop.cameras[view]
        move = if scene.sofa != sofa { shop.studio.move } else { 0 }
        relight = if scene.lighting != camera.lighting { shop.studio.relight } else { 0 }
        var end = clock, has_rested = scene.has_rested
        for step in [move, relight, camera.minutes] {
          if not has_rested and end + step > shop.studio.break_by {
            end += shop.studio.break_minutes
            has_rested = true
          }

          end += step
        }

        accurate = scene.accurate | served
        if end > shop.studio.available or accurate == scene.accurate { continue }
        reached_at.get_or_insert(end, Set())
          .add(Scene { accurate, sofa, lighting: camera.lighting, has_rested })
      }
    }
  }

  earliest
}

// What a shoot list repairs, and the least time in which it can be done.
pub data Day { visits: Int, listings: Int, elapsed: Int }

// Every day that fits, and repairs something.
pub fn every_day(shop: Shop) -> List<Day> {
  var today = 0
  for listing in shop.listings {
    for view, camera in shop.cameras {
      if listing.attachments.any(it => it.camera == camera.id) {
        today |= views_served(shop, listing.variant, view)
      }
    }
  }

  var days = List<Day>()
  for scene, elapsed in earliest_times(shop, today) {
    var day = Day { visits: 0, listings: 0, elapsed }
    for at, listing in shop.listings {
      if is_whole(shop, scene.accurate, at) and not is_whole(shop, today, at) {
        day.visits += listing.visits
        day.listings += 1
      }
    }

    if day.listings > 0 { days.push(day) }
  }

  days
}
