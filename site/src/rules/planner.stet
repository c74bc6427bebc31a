// Chooses the shots for a studio day.
//
// Finding the very best list is too slow, so the search fills the day greedily, and then keeps
// sending some sofas back and refilling, in case that does better. It only proposes: the timetable
// decides what fits, and the credit is counted afresh from what's left. If an exact search then
// finds one listing that would win more by itself, the day is planned again around that.
import random
import ./backlog { Backlog }
import ./camera { Camera }
import ./credit { Credit, credit }
import ./draft { Draft }
import ./listing { Listing, existing_shots, is_pictured }
import ./running_order { arrange }
import ./single_repair { fits_alone, single_repair, would_repair }
import ./timetable { Job, Studio, Timetable, end_of }

const most_rounds = 120

// A large range gets fewer rounds, so that the page stays quick. This is shared among its listings.
const effort = 30_000

pub data Plan { day: Timetable, credit: Credit }

pub fn plan(listings: [Listing], cameras: [Camera], studio: Studio) -> Plan {
  claim result.day.studio == studio and result.day.elapsed() <= studio.available

  // No sofa that's ruled out is on the list, and each shot is given its own view's time and lights.
  claim every slot in result.day.slots { slot.job.is_doable(listings, cameras) }

  // Only shots that are in the timetable earn anything.
  claim result.credit == credit(listings, cameras, existing_shots(listings), result.day.shots())

  // The day isn't wasted while there's time to repair some listing with its own sofa.
  claim if listings.any(it => fits_alone(it, listings, cameras, studio)) {
    not result.day.slots.is_empty() and not result.credit.repairs.is_empty()
  }

  // Nor does it win fewer visits than that one listing has.
  claim every listing in listings {
    if fits_alone(listing, listings, cameras, studio) { result.credit.visits >= listing.visits }
  }

  backlog = Backlog(listings, cameras)
  searched = plan_of(choose_jobs(backlog, studio), listings, cameras, studio)
  to_beat = if searched.credit.repairs.is_empty() { 0 } else { searched.credit.visits + 1 }
  jobs = single_repair(listings, cameras, studio, least_visits: to_beat) else return searched

  // The running order may be slower than the one that these jobs came in, and cut some of them off.
  alone = plan_of(jobs, listings, cameras, studio)
  filled = plan_of(choose_jobs(backlog, studio, first: jobs), listings, cameras, studio)
  if filled.winnings() >= alone.winnings() { filled } else { alone }
}

fn Plan.winnings(self) -> (Int, Int) { (@credit.visits, @credit.repairs.size) }

fn plan_of(jobs: [Job], listings: [Listing], cameras: [Camera], studio: Studio) -> Plan {
  claim every listing in listings {
    if end_of(jobs, studio) <= studio.available
        and would_repair(jobs, listing.variant, listings, cameras) {
      not result.credit.repairs.is_empty() and result.credit.visits >= listing.visits
    }
  }

  claim every slot in result.day.slots { jobs.has(slot.job) }
  claim result.credit.visits >= 0
  claim if result.credit.repairs.is_empty() {
    result.credit.visits == 0
  } else {
    not result.day.slots.is_empty()
  }

  day = Timetable(studio, jobs)
  (existing, proposed) = (existing_shots(listings), day.shots())

  prove every listing in listings {
    every camera in cameras {
      existing.any(it => it.suits(camera, listing.variant))
        == is_pictured(listing.variant, camera, listings)
    }
  }

  Plan { credit: credit(listings, cameras, existing, proposed), day }
}

// The search begins from the jobs in `first`, and only gives them up for something better.
fn choose_jobs(backlog: Backlog, studio: Studio, first: [Job] = []) -> List<Job> {
  claim every job in result { backlog.offers(job) }

  if backlog.repairable.is_empty() { return [] }

  // The seed is fixed, so the same range and day always get the same list.
  var rng = random.new(1)
  var best = Draft(backlog)
  for job in first { best.add(backlog, job) }
  fill(edit best, backlog, studio)
  for _ in 0..min(most_rounds, effort / backlog.repairable.size) {
    var trial = copy best
    shake(edit trial, backlog, studio, edit rng)
    fill(edit trial, backlog, studio)
    is_as_good = merit(trial, backlog, studio) >= merit(best, backlog, studio)
    if is_as_good and trial.fits(backlog, studio) { best = trial }
  }

  arrange(best.jobs(backlog), studio)
}

// Of two drafts that repair as much, the quicker is better, and then the one with the more visited
// sofas, whose listings get pictures of their very own.
fn merit(draft: Draft, backlog: Backlog, studio: Studio) -> (Int, Int, Int) {
  popularity = draft.sofas_on_set().sum(sofa => backlog.worth[sofa])
  (draft.worth, -draft.least_work(studio), popularity)
}

// Sends back up to a dozen sofas, and usually repairs a much visited listing that greed wouldn't
// have begun with. That may be slow by itself, but its shots make its relatives quick to repair.
fn shake(edit draft: Draft, backlog: Backlog, studio: Studio, edit rng: random.Rng) {
  claim if (old draft).keeps_to(backlog) { draft.keeps_to(backlog) }

  on_set = draft.sofas_on_set()
  for sofa in rng.sample(on_set, 1 + rng.below(on_set.size.clamp(3, 12))) {
    draft.send_back(backlog, sofa)
  }

  waiting = backlog.repairable.filter(it => not draft.repairs(it))
  if rng.chance(0.8)
      and rng.sample(waiting, 1 + waiting.size / 10).max_by(it => backlog.worth[it])
        is some(listing) {
    _ = repair_if_time(edit draft, backlog, studio, listing)
  }
}

// Keeps repairing whichever listing wins the most for its minutes, until no more fit.
fn fill(edit draft: Draft, backlog: Backlog, studio: Studio) {
  claim if (old draft).keeps_to(backlog) { draft.keeps_to(backlog) }

  var limit = studio.work_allowed()
  while best_offer(edit draft, backlog, studio, limit) is some(offer) {
    // An offer's work is a low estimate. If it doesn't fit, others as long seldom will.
    if not repair_if_time(edit draft, backlog, studio, offer.listing) { limit = offer.work - 1 }
  }
}

fn repair_if_time(edit draft: Draft, backlog: Backlog, studio: Studio, listing: Int) -> Bool {
  claim if (old draft).keeps_to(backlog) { draft.keeps_to(backlog) }

  added = draft.repair(backlog, listing)
  if draft.fits(backlog, studio) { return true }
  for need in added { draft.drop(backlog, need) }
  false
}

// `work` is the least that the whole day would have once this listing was repaired.
data Offer { listing: Int, work: Int, worth_per_minute: F64 }

// Tries each listing in turn, and leaves the draft as it was.
fn best_offer(edit draft: Draft, backlog: Backlog, studio: Studio, limit: Int) -> Offer? {
  claim if (old draft).keeps_to(backlog) { draft.keeps_to(backlog) }

  worth_before = draft.worth
  work_before = max(draft.least_work(studio), studio.setup)
  var best: Offer? = none
  for listing in backlog.repairable {
    if draft.repairs(listing) { continue }
    added = draft.repair(backlog, listing)
    work = draft.least_work(studio)
    worth_per_minute = F64(draft.worth - worth_before) / F64(work - work_before)
    if work <= limit and worth_per_minute > (best?.worth_per_minute else 0.0) {
      best = Offer { listing, work, worth_per_minute }
    }

    for need in added { draft.drop(backlog, need) }
  }

  best
}
