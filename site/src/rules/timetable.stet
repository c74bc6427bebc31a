// The clock of a studio day. A Timetable can't be made to run over, whatever is put in it.
//
// A total of minutes is named for whether it has the break. `work` leaves the break out, and is
// compared with `Studio.work_allowed`. `elapsed` and `end` include it, and are compared with
// `Studio.available`. Plain `minutes` are those of a single shot or step.
import json { Json }
import ./camera { Camera, Lighting, Shot, ShotMinutes, minutes_in_a_day }
import ./listing { Listing }
import ./variant { Variant }

pub type Minutes = Int where 0 <= it <= minutes_in_a_day, "Enter from 0 to 1,440 minutes."

// The minutes that the studio is booked for, and those that its chores take. `setup` is spent once,
// `move` for each sofa that's carried in, and `relight` each time that the lights are set.
// The crew has a break of `break_minutes`, unless its work is over by the minute `break_by`.
pub data Studio is Json {
  available: Minutes,
  setup: Minutes,
  move: Minutes,
  relight: Minutes,
  break_minutes: Minutes = 0,
  break_by: Minutes = 240,
}

// The length of a day that has this much work, including its setup.
pub spec fn with_break(work: Int, studio: Studio) -> Int {
  if work > studio.break_by { work + studio.break_minutes } else { work }
}

// The minute at which work that's taken up at `start` is done, with the break if that falls due
// meanwhile. It's never due before the setup is over.
pub fn Studio.end_after(self, start: Int, work: Int) -> Int {
  has_break = start <= max(@break_by, @setup) < start + work
  start + work + (if has_break { @break_minutes } else { 0 })
}

// The most work that fits in the booking, including the setup. A day either has time for the break
// as well, or is over before that's due.
pub fn Studio.work_allowed(self) -> Int {
  claim every work: Int { (work <= result) == (with_break(work, self) <= @available) }

  max(@available - @break_minutes, min(@break_by, @available))
}

// A shot to take, and what it asks of the studio.
pub data Job is Json { shot: Shot, lighting: Lighting, minutes: ShotMinutes }

pub fn Job.new(variant: Variant, camera: Camera) -> Job {
  Job {
    shot: Shot { variant, camera: camera.id },
    lighting: camera.lighting,
    minutes: camera.minutes,
  }
}

// The job is of a sofa that can be brought in, and has the lighting and the minutes of its view.
pub spec fn Job.is_doable(self, listings: [Listing], cameras: [Camera]) -> Bool {
  listings.any(it => it.variant == @shot.variant and it.is_available)
    and cameras.any(
      it => it.id == @shot.camera and it.lighting == @lighting and it.minutes == @minutes
    )
}

// A job's part of the day, which begins with any move and change of lights that it needs. It takes
// in the break, if that comes before one of those or before the shot.
pub data Slot { job: Job, start: Int, end: Int, moves_sofa: Bool, changes_lights: Bool }

pub type Timetable { pub readonly studio: Studio, pub readonly slots: List<Slot> }
  // The slots follow each other from the end of the setup, and each has time for all of its work.
  claim every i, slot in @slots {
    slot.start == (if i == 0 { @studio.setup } else { @slots[i - 1].end })
      and slot.end == slot.start + work_in(slot, @studio) + break_in(slot, @studio)
  }
  // No shot is taken with the wrong sofa or the wrong lights in place.
  claim every i, slot in @slots {
    slot.moves_sofa == (i == 0 or slot.job.shot.variant != @slots[i - 1].job.shot.variant)
      and slot.changes_lights == (i == 0 or slot.job.lighting != @slots[i - 1].job.lighting)
  }
  // Nobody is still working when the booking ends.
  claim every slot in @slots { 0 <= slot.start < slot.end <= @studio.available }
  // The setup, all the work and any break add up to the time at which the last slot ends.
  claim if @slots.last() is some(last) {
    last.end == with_break(@studio.setup + @slots.sum(slot => work_in(slot, @studio)), @studio)
  }

pub spec fn work_in(slot: Slot, studio: Studio) -> Int {
  (if slot.moves_sofa { studio.move } else { 0 })
    + (if slot.changes_lights { studio.relight } else { 0 })
    + slot.job.minutes
}

// The break is in the first slot that would otherwise end after `break_by`.
pub spec fn break_in(slot: Slot, studio: Studio) -> Int {
  is_still_owed = slot.start == studio.setup or slot.start <= studio.break_by
  if is_still_owed and slot.start + work_in(slot, studio) > studio.break_by {
    studio.break_minutes
  } else {
    0
  }
}

// The minutes of work in these jobs and their setup.
pub spec fn work_of(jobs: [Job], studio: Studio) -> Int {
  claim result >= studio.setup + jobs.size

  job = jobs.last() else return studio.setup
  earlier = jobs[..jobs.size - 1]
  work_of(earlier, studio)
    + (if earlier.last()?.shot.variant == job.shot.variant { 0 } else { studio.move })
    + (if earlier.last()?.lighting == job.lighting { 0 } else { studio.relight })
    + job.minutes
}

// The minute at which the last of these jobs would end, however long the day is.
pub spec fn end_of(jobs: [Job], studio: Studio) -> Int {
  if jobs.is_empty() { studio.setup } else { with_break(work_of(jobs, studio), studio) }
}

// Takes the jobs in order, and stops at the first that there's no time for.
pub fn Timetable.new(studio: Studio, jobs: [Job]) -> Timetable {
  claim result.studio == studio
  claim result.slots.size <= jobs.size
  claim every i, slot in result.slots { slot.job == jobs[i] }
  claim result.slots.size == jobs.size
    or slot_after(result.slots.last(), jobs[result.slots.size], studio).end > studio.available
  claim if end_of(jobs, studio) <= studio.available { result.slots.size == jobs.size }

  var slots = List<Slot>()
  for done, job in jobs {
    invariant slots.size == done
      and (slots.last()?.end else studio.setup) == end_of(jobs[..done], studio)

    slot = slot_after(slots.last(), job, studio)
    prove slot.end == end_of(jobs[..done + 1], studio)
    if slot.end > studio.available { break }
    slots.push(slot)
  }

  Timetable { studio, slots }
}

fn slot_after(previous: read Slot?, job: Job, studio: Studio) -> Slot {
  start = previous?.end else studio.setup
  moves_sofa = previous?.job.shot.variant != job.shot.variant
  changes_lights = previous?.job.lighting != job.lighting
  move = if moves_sofa { studio.move } else { 0 }
  relight = if changes_lights { studio.relight } else { 0 }
  end = studio.end_after(start, move + relight + job.minutes)
  Slot { job, start, end, moves_sofa, changes_lights }
}

// A day with no shots needs no setup, and has no break.
pub fn Timetable.elapsed(self) -> Int {
  claim 0 <= result <= @studio.available
  claim result
    == if @slots.is_empty() {
      0
    } else {
      with_break(@studio.setup + @slots.sum(slot => work_in(slot, @studio)), @studio)
    }

  @slots.last()?.end else 0
}

pub fn Timetable.shots(self) -> List<Shot> { @slots.map(slot => slot.job.shot) }

// How long these jobs would take in this order, with any break, even if the day is too short.
pub fn elapsed_for(jobs: [Job], studio: Studio) -> Int {
  claim result == if jobs.is_empty() { 0 } else { end_of(jobs, studio) }

  var last: Slot? = none
  for done, job in jobs {
    invariant last?.job == jobs[..done].last()
      and (last?.end else studio.setup) == end_of(jobs[..done], studio)

    last = slot_after(last, job, studio)
  }

  last?.end else 0
}
