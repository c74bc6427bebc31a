// Shots that repair one listing. The planner's search cuts corners, and this one doesn't, so it
// finds any listing that the planner passed over, and would win more than its whole day.
import ./camera { Camera, Lighting }
import ./covered_looks { CoveredLooks }
import ./listing { Listing, existing_shots, is_fully_pictured, is_pictured }
import ./stand_ins { Puzzle, with_stand_ins }
import ./timetable { Job, Studio, elapsed_for, end_of, with_break, work_of }
import ./variant { Variant }

part lemmas/single_repair

// The setup, one move, each of the views' lightings once, and a shot in each view.
pub spec fn work_alone(views: [Camera], studio: Studio) -> Int {
  studio.setup
    + studio.move
    + Lighting.all.sum(lighting => if views.any(it => it.lighting == lighting) {
      Int(studio.relight)
    } else {
      0
    })
    + views.sum(it => Int(it.minutes))
}

// The listing lacks some views, and there's time to bring its own sofa in and take them all, with
// the break if that falls due.
pub spec fn fits_alone(
  listing: Listing,
  listings: [Listing],
  cameras: [Camera],
  studio: Studio,
) -> Bool {
  lacking = cameras.filter(it => not is_pictured(listing.variant, it, listings))
  listing.is_available
    and not lacking.is_empty()
    and with_break(work_alone(lacking, studio), studio) <= studio.available
}

pub spec fn would_repair(
  jobs: [Job],
  sold: Variant,
  listings: [Listing],
  cameras: [Camera],
) -> Bool {
  not is_fully_pictured(sold, cameras, listings) and every camera in cameras {
    is_pictured(sold, camera, listings) or jobs.any(it => it.shot.suits(camera, sold))
  }
}

// The shots for the most visited listing that there's time to repair, of those with at least
// `least_visits`.
pub fn single_repair(
  listings: [Listing],
  cameras: [Camera],
  studio: Studio,
  least_visits: Int = 0,
) -> List<Job>? {
  claim if result is some(jobs) {
    every job in jobs { job.is_doable(listings, cameras) }
  }

  claim if result is some(jobs) {
    end_of(jobs, studio) <= studio.available
      and listings.any(
        it => it.visits >= least_visits and would_repair(jobs, it.variant, listings, cameras)
      )
  }

  claim every listing in listings {
    if listing.visits >= least_visits and fits_alone(listing, listings, cameras, studio) {
      result is some(jobs)
        and listings.any(
          it => it.visits >= listing.visits and would_repair(jobs, it.variant, listings, cameras)
        )
    }
  }

  covered = CoveredLooks(cameras, existing_shots(listings))
  prove every camera in cameras {
    every sold: Variant {
      covered.has(sold, camera) == is_pictured(sold, camera, listings)
    }
  }

  by_visits = listings.sorted_by(it => -it.visits)
  var unsolvable = Set<Puzzle>()
  for done, listing in by_visits {
    invariant every passed in by_visits[..done] {
      not fits_alone(passed, listings, cameras, studio)
    }

    if listing.visits < least_visits { break }
    lacking = cameras.filter(camera => not covered.has(listing.variant, camera))
    prove lacking == cameras.filter(it => not is_pictured(listing.variant, it, listings))

    // Stand-ins are never quicker than the listing's own sofa would be.
    own = own_jobs(listing.variant, lacking, studio) else continue
    jobs = if listing.is_available {
      own
    } else {
      with_stand_ins(listing.variant, lacking, listings, studio, edit unsolvable) else continue
    }

    prove would_repair(jobs, listing.variant, listings, cameras)
    return jobs
  }

  none
}

// One sofa in all of these views, with each lighting set once. It's none if there are no views, or
// there isn't time for them.
fn own_jobs(sofa: Variant, views: [Camera], studio: Studio) -> List<Job>? {
  claim (result is not none)
    == (not views.is_empty() and with_break(work_alone(views, studio), studio) <= studio.available)
  claim if result is some(jobs) {
    end_of(jobs, studio) <= studio.available
      and views.all(view => jobs.has(Job(sofa, view)))
      and jobs.all(job => views.any(view => job == Job(sofa, view)))
  }

  var jobs = List<Job>()
  for done, lighting in Lighting.all {
    invariant every job in jobs { job.shot.variant == sofa and Int(job.lighting) < done }
    invariant every view in views {
      if Int(view.lighting) < done { jobs.has(Job(sofa, view)) }
    }

    invariant work_of(jobs, studio)
      == studio.setup
        + (if jobs.is_empty() { 0 } else { studio.move })
        + Lighting.all[..done].sum(lit => work_under(lit, views, studio))

    spec before = jobs
    for at, view in views {
      invariant jobs.size >= before.size and jobs[..before.size] == before
      invariant (jobs.size > before.size) == views[..at].any(it => it.lighting == lighting)
      invariant every job in jobs[before.size..] {
        job.lighting == lighting and views.any(it => job == Job(sofa, it))
      }

      invariant work_of(jobs, studio)
        == work_of(before, studio)
          + (if before.is_empty() and not jobs.is_empty() { studio.move } else { 0 })
          + work_under(lighting, views[..at], studio)

      if view.lighting == lighting { jobs.push(Job(sofa, view)) }
    }
  }

  proof lightings_share_the_views(views, studio)
  if jobs.is_empty() or elapsed_for(jobs, studio) > studio.available { none } else { jobs }
}
