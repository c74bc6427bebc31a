// What each shot on a list is good for now. On a kept list, that changes as the range does.
import ./camera { Camera, Shot }
import ./catalog { Catalog }
import ./listing { existing_shots }
import ./planner { Plan }
import ./variant { Variant }

pub type Standing = taken | helpful | unneeded

// The shot at this position is the first to give the listing a picture that it lacks.
fn fills_a_gap(at: Int, sold: Variant, cameras: [Camera], existing: [Shot], shots: [Shot]) -> Bool {
  cameras.any(
    camera => shots[at].suits(camera, sold)
      and not shots[..at].any(it => it.suits(camera, sold))
      and not existing.any(it => it.suits(camera, sold))
  )
}

// There's one for each of the day's slots.
pub fn standings(plan: Plan, catalog: Catalog) -> List<Standing> {
  claim result.size == plan.day.slots.size
  claim every at, slot in plan.day.slots {
    (result[at] == :taken) == catalog.listings().any(it => it.has_shot(slot.job.shot))
  }

  (listings, shots) = (catalog.listings(), plan.day.shots())
  existing = existing_shots(listings)
  repaired = plan.credit.repairs.map(it => listings[it.listing].variant)
  List.filled_by(shots.size, at => if existing.has(shots[at]) {
    :taken
  } else if repaired.any(sold => fills_a_gap(at, sold, catalog.cameras, existing, shots)) {
    :helpful
  } else {
    :unneeded
  })
}
