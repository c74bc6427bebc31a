// The commands on the shoot list. Each is refused if what the person saw is out of date.
//
// `seen` is the catalog whose list was showing. Keeping needs all of it to be unchanged, since a
// proposal depends on all of it. Discarding needs just the same kept list, and marking needs the
// same sofas and views as well.
import ./camera { Shot }
import ./catalog { Catalog, Refusal }
import ./kept_list { KeptList }
import ./listing { Listing }
import ./marking { has_recorded, keeps_photos, mark_each_taken }
import ./named { NamedSofa, find_shot }
import ./outline { Node }
import ./timetable { Timetable }

// Keeps the day that was showing in `seen`, unless that's out of date.
pub fn keep_list(edit catalog: Catalog, seen: Catalog, day: Timetable) {
  claim succeeds == (old catalog == seen)
  claim if succeeds and old catalog.kept is none {
    catalog == Catalog { ..old catalog, kept: KeptList(day) }
  } else {
    catalog == old catalog
  }

  if catalog != seen { fail Refusal.too_late_for_list }
  if catalog.kept is none { catalog.kept = KeptList(day) }
}

// Ends the list that was kept in `seen`, and never another that has taken its place.
pub fn discard_list(edit catalog: Catalog, seen: Catalog) {
  claim succeeds == (old catalog.kept == seen.kept)
  claim catalog == if succeeds { Catalog { ..old catalog, kept: none } } else { old catalog }

  if catalog.kept != seen.kept { fail Refusal.too_late_for_list }
  catalog.kept = none
}

// Attaches the shots of the list that was showing in `seen`, and ends it. That's the kept list, if
// there is one, and otherwise the proposal.
pub fn mark_all_taken(edit catalog: Catalog, seen: Catalog, proposed: [Shot]) {
  spec listed = if old catalog.kept is some(kept) { kept.shots() } else { proposed.list() }
  claim if succeeds {
    has_recorded(Catalog { ..old catalog, kept: none }, catalog, listed)
  } else {
    catalog == old catalog
  }

  claim keeps_photos(old catalog, catalog)

  // A list that was kept or ended meanwhile isn't the one that the person was asked about.
  claim succeeds
    == (old catalog.kept == seen.kept and every shot in listed {
      find_shot(shot, seen) is some(chosen) and chosen.is_still_in(old catalog)
    })

  claim if old catalog == seen and listed.all(it => find_shot(it, seen) is not none) { succeeds }

  if catalog.kept != seen.kept { fail Refusal.too_late_to_attach }
  shots = catalog.kept?.shots() else proposed.list()
  if not shots.all(it => find_shot(it, seen) is some(chosen) and chosen.is_still_in(catalog)) {
    fail Refusal.too_late_to_attach
  }

  catalog.kept = none
  mark_each_taken(edit catalog, shots)
}

pub fn rule_out(edit catalog: Catalog, chosen: NamedSofa) {
  claim succeeds == chosen.is_still_in(old catalog)
  claim if fails { catalog == old catalog }
  claim catalog == Catalog { ..old catalog, nodes: catalog.nodes }
    and catalog.nodes.size == old catalog.nodes.size
  claim if succeeds {
    every at, node in old catalog.nodes {
      catalog.nodes[at]
        == if node.content is :listing(was) and was.variant == chosen.variant {
          Node { ..node, content: :listing(Listing { ..was, is_available: false }) }
        } else {
          node
        }
    }
  }

  if not chosen.is_still_in(catalog) { fail Refusal.too_late_for_list }
  catalog.change_listings(listing => if listing.variant == chosen.variant {
    listing.is_available = false
  })
}
