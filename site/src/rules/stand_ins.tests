import random
import ./camera { is_shown_truly }
import ./every_day { random_shop }
import ./examples { front, sofa }
import ./timetable { Timetable }
import ./variant { Reveals }

const sold = sofa(1, 1, 1)

fn first_try(views: [Camera], listings: [Listing], studio: Studio) -> List<Job>? {
  var unsolvable = Set<Puzzle>()
  with_stand_ins(sold, views, listings, studio, edit unsolvable)
}

// Tries every sofa for every view, in every order.
fn least_elapsed(views: [Camera], sofas: [Variant], studio: Studio, so_far: [Job]) -> Int? {
  if views.is_empty() { return elapsed_for(so_far, studio) }
  views
    .flat_map(view => sofas.filter(it => is_accurate(view.reveals, it, sold)).filter_map(sofa => {
      least_elapsed(views.filter(it => it != view), sofas, studio, so_far + [Job(sofa, view)])
    }))
    .min()
}

test "stand-ins are found just when some choice and order of them fits" {
  var rng = random.new(each(0..150))
  views = List.filled_by(rng.between(2, 4), id => Camera {
    ..front,
    id,
    reveals: Reveals { size: rng.chance(0.4), fabric: rng.chance(0.4), legs: rng.chance(0.4) },
    lighting: Lighting.all[rng.below(3)],
  })

  listings = rng.sample([0, 1, 2, 3, 4, 5, 6], 5)
    .map(n => Listing { variant: sofa(n % 2, n / 2 % 2, n / 4), is_available: rng.chance(0.8) })

  studio = Studio { available: 1440, setup: 5, move: rng.below(15), relight: rng.below(15) }
  sofas = listings.filter(it => it.is_available).map(it => it.variant)
  least = least_elapsed(views, sofas, studio, []) else {
    expect first_try(views, listings, studio) is none
    return
  }

  expect first_try(views, listings, Studio { ..studio, available: least - 1 }) is none
  shortest = Studio { ..studio, available: least }
  day = Timetable(shortest, first_try(views, listings, shortest) else [])
  expect is_shown_truly(sold, views, day.shots())
}

test "remembering the puzzles that have no answer changes no answer" {
  shop = random_shop(each(0..150))
  var remembered = Set<Puzzle>()
  for listing in shop.listings {
    for skipped in 0..shop.cameras.size {
      var forgotten = Set<Puzzle>()
      views = shop.cameras[skipped..]
      expect with_stand_ins(listing.variant, views, shop.listings, shop.studio, edit remembered)
        == with_stand_ins(listing.variant, views, shop.listings, shop.studio, edit forgotten)
    }
  }
}

test "a sofa that one stand-in can't serve doesn't rule out another that it can" {
  width = Camera { ..front, reveals: Reveals { size: true } }
  feet = Camera { ..front, id: 2, reveals: Reveals { legs: true } }
  listings = [Listing { variant: sofa(1, 0, 1) }, Listing { variant: sofa(2, 0, 2) }]
  one_move = Studio { available: 35, setup: 0, move: 15, relight: 0 }
  var unsolvable = Set<Puzzle>()
  expect with_stand_ins(sofa(1, 1, 2), [width, feet], listings, one_move, edit unsolvable) is none
  expect with_stand_ins(sofa(2, 1, 2), [width, feet], listings, one_move, edit unsolvable)
    == [Job(sofa(2, 0, 2), width), Job(sofa(2, 0, 2), feet)]
  expect with_stand_ins(sofa(1, 1, 2), [feet], listings, one_move, edit unsolvable)
    == [Job(sofa(2, 0, 2), feet)]
}
