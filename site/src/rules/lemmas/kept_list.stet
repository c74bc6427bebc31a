// Why a day's studio and jobs are enough to give back its times.
part of kept_list

proof fn slots_end_with_their_jobs(day: Timetable, jobs: [Job], count: Int) {
  require jobs == day.slots.map(it => it.job) and 0 <= count <= jobs.size
  claim end_of(jobs[..count], day.studio)
    == if count == 0 { day.studio.setup } else { day.slots[count - 1].end }

  if count > 0 { slots_end_with_their_jobs(day, jobs, count - 1) }
}

proof fn jobs_decide_the_slots(day: Timetable, other: Timetable, count: Int) {
  require other.studio == day.studio and 0 <= count <= day.slots.size and count <= other.slots.size
  require every at in 0..count { other.slots[at].job == day.slots[at].job }
  claim every at in 0..count { other.slots[at] == day.slots[at] }

  if count > 0 { jobs_decide_the_slots(day, other, count - 1) }
}
