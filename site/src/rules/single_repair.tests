import ./credit { credit }
import ./every_day { every_day, random_shop }
import ./timetable { Timetable }

test "a repair is found on the shortest day that has time for one, and not a minute sooner" {
  shop = random_shop(each(0..150))
  (listings, cameras) = (shop.listings, shop.cameras)
  least = every_day(shop).map(it => it.minutes).min() else shop.studio.available + 1
  expect single_repair(listings, cameras, Studio { ..shop.studio, available: least - 1 }) is none
  if least > shop.studio.available { return }

  studio = Studio { ..shop.studio, available: least }
  day = Timetable(studio, single_repair(listings, cameras, studio) else [])
  expect not credit(listings, cameras, existing_shots(listings), day.shots()).repairs.is_empty()
}
