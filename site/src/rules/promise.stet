// What the page promises of a shoot, set against what the audit finds once it has been taken.
import ./audit { Audit, Finding }
import ./camera { Camera, Shot }
import ./catalog { Catalog }
import ./credit { Credit, credit, is_repaired }
import ./list_commands { mark_all_taken }
import ./listing { Listing, existing_shots, is_fully_pictured, is_pictured }
import ./marking { has_gained, listings_gain_their_shots }
import ./planner { Plan, plan }
import ./single_repair { fits_alone }
import ./variant { Variant }

part lemmas/promise

pub fn plan_for(catalog: Catalog) -> Plan {
  claim result.day.studio == catalog.studio and result.day.elapsed() <= catalog.studio.available
  claim every slot in result.day.slots { slot.job.is_doable(catalog.listings(), catalog.cameras) }
  claim every listing in catalog.listings() {
    if fits_alone(listing, catalog.listings(), catalog.cameras, catalog.studio) {
      not result.credit.repairs.is_empty() and result.credit.visits >= listing.visits
    }
  }

  // The crew is never sent for a sofa that was ruled out, or given less time than a view takes.
  claim if catalog.is_sound() {
    every slot in result.day.slots {
      catalog.listings().all(it => it.variant != slot.job.shot.variant or it.is_available)
        and catalog.cameras.all(
          it => it.id != slot.job.shot.camera or it.minutes <= slot.job.minutes
        )
    }
  }

  plan(catalog.listings(), catalog.cameras, catalog.studio)
}

// What Shoot day shows: the kept list, with what it would win now, or else a proposal.
pub fn day_for(catalog: Catalog) -> Plan {
  claim if catalog.kept is none { result == plan_for(catalog) }

  // A kept list is shown whole, with the times that it was kept with, whatever else has changed.
  claim if catalog.kept is some(kept) and catalog.is_true_to_kept_list() {
    result.day == kept.day() and result.day.shots() == kept.shots()
  }

  claim if catalog.is_true_to_kept_list() {
    result.day.studio == catalog.studio
      and result.day.elapsed() <= catalog.studio.available
      and every slot in result.day.slots { slot.job.is_doable(catalog.listings(), catalog.cameras) }
  }

  // Kept or not, it never sends the crew for a sofa that was ruled out.
  claim if catalog.is_sound() {
    every slot in result.day.slots {
      catalog.listings().all(it => it.variant != slot.job.shot.variant or it.is_available)
    }
  }

  // It's credited as things are now, and a shot that has been taken earns nothing.
  claim result.credit == credit(
    catalog.listings(),
    catalog.cameras,
    existing_shots(catalog.listings()),
    result.day.shots(),
  )
  claim every repair in result.credit.repairs {
    not catalog.listings().any(it => it.has_shot(result.day.slots[repair.shot].job.shot))
  }

  kept = catalog.kept else return plan_for(catalog)
  (day, listings) = (kept.day(), catalog.listings())
  Plan { credit: credit(listings, catalog.cameras, existing_shots(listings), day.shots()), day }
}

pub data Rehearsal { promised: Credit, before: Audit, after: Audit }

spec fn is_right(finding: Finding) -> Bool { finding.gallery.verdict == :accurate }

// Does to a copy what "Mark all as taken" does. It's here for its claims, and the page never calls
// it.
pub fn rehearse(catalog: Catalog) -> Rehearsal {
  require catalog.is_true_to_kept_list()
  spec was = result.before.findings
  spec now = result.after.findings
  claim now.size == was.size
    and every at in 0..was.size { now[at].listing.variant == was[at].listing.variant }

  // The listings that are credited are just those that turn accurate, and none turns the other way.
  claim every at in 0..was.size {
    result.promised.repairs.any(it => it.listing == at)
      == (not is_right(was[at]) and is_right(now[at]))
  }

  claim every at in 0..was.size {
    if is_right(was[at]) { is_right(now[at]) }
  }

  // The totals grow by just what was promised.
  claim result.after.whole.accurate.visits
    == result.before.whole.accurate.visits + result.promised.visits
  claim result.after.whole.accurate.listings
    == result.before.whole.accurate.listings + result.promised.repairs.size

  shown = day_for(catalog)
  shots = shown.day.shots()
  (listings, cameras) = (catalog.listings(), catalog.cameras)
  existing = existing_shots(listings)
  prove every at, listing in listings {
    shown.credit.repairs.any(it => it.listing == at)
      == is_repaired(listing.variant, cameras, existing, shots)
  }

  var later = copy catalog
  mark_all_taken(edit later, catalog, shots) catch _ { panic("nothing has changed meanwhile") }
  (before, after) = (Audit(catalog), Audit(later))
  proof listings_gain_their_shots(Catalog { ..catalog, kept: none }, later, shots)

  prove every at, listing in listings {
    is_repaired(listing.variant, cameras, existing, shots)
        == (not is_right(before.findings[at]) and is_right(after.findings[at]))
      and if is_right(before.findings[at]) { is_right(after.findings[at]) }
  } by {
    repaired_is_newly_pictured(
      listing.variant,
      cameras,
      listings,
      later.listings(),
      existing,
      shots,
    )
  }

  proof totals_follow(before.findings, after.findings, listings, cameras, existing, shots)
  Rehearsal { promised: shown.credit, before, after }
}
