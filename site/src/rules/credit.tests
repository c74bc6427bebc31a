import ./examples { SmallSofa, close_up, front, shot, side, sofa }

const listings = [
  Listing { variant: sofa(1, 1, 1), visits: 100 },
  Listing { variant: sofa(1, 1, 2), visits: 20 },
  Listing { variant: sofa(2, 1, 1), visits: 3 },
]

test "a listing that either of two shots would fix is credited to the first" {
  both = [shot(sofa(1, 1, 1), front), shot(sofa(1, 1, 2), front)]
  earned = credit(listings, [front], [], both)
  expect earned.visits == 120
  expect earned.for_shot(0).map(it => it.listing) == [0, 1]
  expect earned.for_shot(1).is_empty()
}

test "a listing that needs two shots is credited to the one that finishes it" {
  both = [shot(sofa(1, 1, 1), side), shot(sofa(1, 1, 1), front)]
  earned = credit(listings, [front, side], [], both)
  expect earned.repairs == [Repair { listing: 0, shot: 1, visits: 100 }]
}

test "a listing that's already accurate, or still has a wrong view, earns nothing" {
  existing = [shot(sofa(1, 1, 1), front)]
  proposed = [shot(sofa(1, 1, 2), front), shot(sofa(2, 1, 1), front)]
  expect credit(listings, [front], existing, proposed).visits == 3
  expect credit(listings, [front, close_up], existing, proposed).visits == 0
}

test "taking every shot twice earns no more" (fronts: List<SmallSofa>, sides: List<SmallSofa>) {
  once = fronts.map(it => shot(it.variant(), front)) + sides.map(it => shot(it.variant(), side))
  expect credit(listings, [front, side], [], once + once)
    == credit(listings, [front, side], [], once)
}
