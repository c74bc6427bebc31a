// What a removal cost, which is found by comparing the range before it and after.
import ./camera { is_shown_truly }
import ./catalog { Catalog }
import ./covered_looks { CoveredLooks }
import ./listing { existing_shots, is_fully_pictured, their_shots_decide }

pub data Loss {
  listings: Int,
  shots: Int,
  // The remaining listings that were accurate, and no longer are.
  spoiled: Int,
}

pub fn Loss.new(before: Catalog, after: Catalog) -> Loss {
  claim result.listings == before.listings().size - after.listings().size
  claim result.shots == existing_shots(before.listings())
    .count(shot => not after.listings().any(it => it.has_shot(shot)))
  claim result.spoiled == after.listings().count(
    it => is_fully_pictured(it.variant, before.cameras, before.listings())
      and not is_fully_pictured(it.variant, after.cameras, after.listings())
  )

  // No shot goes uncounted.
  claim if result.shots == 0 {
    every was in before.listings() {
      every shot in was.shots() { after.listings().any(it => it.has_shot(shot)) }
    }
  }

  (earlier, remaining) = (before.listings(), after.listings())
  (had, left) = (existing_shots(earlier), existing_shots(remaining))
  prove every listing in remaining {
    is_shown_truly(listing.variant, before.cameras, had)
        == is_fully_pictured(listing.variant, before.cameras, earlier)
      and is_shown_truly(listing.variant, after.cameras, left)
        == is_fully_pictured(listing.variant, after.cameras, remaining)
  } by {
    their_shots_decide(listing.variant, before.cameras, had, earlier)
    their_shots_decide(listing.variant, after.cameras, left, remaining)
  }

  still_here = Set.of(left)
  (was_covered, is_covered) = (CoveredLooks(before.cameras, had), CoveredLooks(after.cameras, left))
  Loss {
    listings: earlier.size - remaining.size,
    shots: had.count(shot => not still_here.has(shot)),
    spoiled: remaining.count(
      it => not is_covered.has_every_view(it.variant, after.cameras)
        and was_covered.has_every_view(it.variant, before.cameras)
    ),
  }
}
