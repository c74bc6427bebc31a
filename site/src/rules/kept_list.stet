// A shoot list that the crew has been given, and that's no longer planned afresh.
import json { Json }
import ./camera { Camera, Shot }
import ./listing { Listing }
import ./timetable { Job, Studio, Timetable, elapsed_for, end_of }

part lemmas/kept_list

// It has all that its times depend on, so that a change to any of that can be noticed.
pub data KeptList is Json { studio: Studio, jobs: List<Job> }

pub fn KeptList.new(day: Timetable) -> KeptList {
  claim result.day() == day
  claim if not day.slots.is_empty() { end_of(result.jobs, day.studio) <= day.studio.available }

  jobs = day.slots.map(it => it.job)
  proof slots_end_with_their_jobs(day, jobs, jobs.size)
  proof jobs_decide_the_slots(day, Timetable(day.studio, jobs), jobs.size)
  KeptList { studio: day.studio, jobs }
}

pub fn KeptList.day(self) -> Timetable { Timetable(@studio, @jobs) }

pub fn KeptList.shots(self) -> List<Shot> { @jobs.map(it => it.shot) }

// Whether the crew could still do just what it says, at the times that it says.
pub fn KeptList.is_true_of(self, listings: [Listing], cameras: [Camera], studio: Studio) -> Bool {
  claim result
    == (@studio == studio
      and not @jobs.is_empty()
      and end_of(@jobs, studio) <= studio.available
      and every job in @jobs { job.is_doable(listings, cameras) })

  to_hand = Set.of(listings.filter(it => it.is_available).map(it => it.variant))
  @studio == studio
    and not @jobs.is_empty()
    and elapsed_for(@jobs, studio) <= studio.available
    and @jobs.all(
      job => to_hand.has(job.shot.variant) and cameras.any(it => job == Job(job.shot.variant, it))
    )
}
