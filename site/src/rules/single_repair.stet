// Shots that repair one listing, for a day so short that the planner's search came back with none.
// That search cuts corners, and this one doesn't, so an empty day means that nothing would fit.
import ./camera { Camera, Lighting, Shot }
import ./listing { Listing, existing_shots }
import ./stand_ins { with_stand_ins }
import ./timetable { Job, Studio, minutes_for }
import ./variant { Variant }

pub fn single_repair(listings: [Listing], cameras: [Camera], studio: Studio) -> List<Job>? {
  claim if result is some(jobs) {
    every job in jobs { job.is_doable(listings, cameras) }
  }

  existing = existing_shots(listings)

  // Stand-ins are never quicker than a listing's own sofa would be.
  hopeful = listings.filter(listing => {
    jobs = own_jobs(listing.variant, lacking_views(listing.variant, cameras, existing))
    not jobs.is_empty() and minutes_for(jobs, studio) <= studio.available
  })

  if hopeful.filter(it => it.is_available).max_by(it => it.visits) is some(listing) {
    return own_jobs(listing.variant, lacking_views(listing.variant, cameras, existing))
  }

  for listing in hopeful.sorted_by(it => -it.visits) {
    lacking = lacking_views(listing.variant, cameras, existing)
    if with_stand_ins(listing.variant, lacking, listings, studio) is some(jobs) { return jobs }
  }

  none
}

fn lacking_views(sold: Variant, cameras: [Camera], existing: [Shot]) -> List<Camera> {
  cameras.filter(camera => not existing.any(it => it.suits(camera, sold)))
}

// One sofa in all of these views, with each lighting set once.
fn own_jobs(sofa: Variant, views: [Camera]) -> List<Job> {
  var jobs = List<Job>()
  for lighting in Lighting.all {
    for camera in views {
      if camera.lighting == lighting { jobs.push(Job(sofa, camera)) }
    }
  }

  jobs
}
