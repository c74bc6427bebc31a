import ./credit { credit }
import ./every_day { every_day, random_shop, shop_with_break }
import ./examples { front, sofa }
import ./listing { Attachment }
import ./timetable { Timetable }
import ./variant { Reveals }

test "a repair is found on the shortest day that has time for one, and not a minute sooner" {
  seed = each(0..150)
  shop = if each(false, true) { shop_with_break(seed) } else { random_shop(seed) }
  (listings, cameras) = (shop.listings, shop.cameras)
  least = every_day(shop).map(it => it.elapsed).min() else shop.studio.available + 1
  expect single_repair(listings, cameras, Studio { ..shop.studio, available: least - 1 }) is none
  if least > shop.studio.available { return }

  studio = Studio { ..shop.studio, available: least }
  day = Timetable(studio, single_repair(listings, cameras, studio) else [])
  expect not credit(listings, cameras, existing_shots(listings), day.shots()).repairs.is_empty()
}

// Each of a thousand sofas that are away needs three stand-ins under each of four lightings, which
// takes 30 + 12 * 5 + 9 * 15 + 4 * 10 minutes, or 30 + 12 * 5 + 3 * 15 + 10 * 10 sofa by sofa.
test "a full range of sofas that need stand-ins is settled quickly, and to the minute" {
  set_time_limit(120s)
  pairs = [
    Reveals { size: true, fabric: true },
    Reveals { fabric: true, legs: true },
    Reveals { size: true, legs: true },
  ]
  views = List.filled_by(12, id => Camera {
    ..front,
    id,
    reveals: pairs[id % 3],
    lighting: Lighting.all[id / 3],
    minutes: 5,
  })

  // This view takes too long for any sofa that's to hand to be repaired itself.
  slow = Camera { ..front, id: 12, reveals: Reveals { ..pairs[0], legs: true }, minutes: 1000 }
  listings = List.filled_by(2000, n => {
    variant = sofa(n % 5, n / 20, n / 5 % 4)
    if (variant.size + variant.fabric + variant.legs) % 2 == 1 { return Listing { variant } }
    Listing { variant, is_available: false, attachments: [Attachment { camera: slow.id }] }
  })

  studio = Studio { available: 235, setup: 30, move: 15, relight: 10 }
  expect single_repair(listings, views + [slow], studio)?.size == 12
  expect single_repair(listings, views + [slow], Studio { ..studio, available: 234 }) is none

  no_time_to_rest = Studio { ..studio, available: 1000, break_minutes: 800, break_by: 235 }
  expect single_repair(listings, views + [slow], no_time_to_rest)?.size == 12
  expect single_repair(listings, views + [slow], Studio { ..no_time_to_rest, break_by: 234 })
    is none
}
