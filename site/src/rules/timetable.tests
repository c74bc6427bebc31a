import ./examples { close_up, front, moves_and_relights, side, sofa }

const studio = Studio { available: 480, setup: 30, move: 15, relight: 7 }

const jobs = [
  Job(sofa(1, 1, 1), front),
  Job(sofa(1, 1, 1), side),
  Job(sofa(2, 1, 1), side),
  Job(sofa(2, 2, 1), close_up),
]

test "a move or a change of lights is paid for only when it's needed" {
  day = Timetable(studio, jobs)
  expect day.slots.map(slot => (slot.start, slot.end)) == [(30, 62), (62, 74), (74, 94), (94, 118)]
  expect day.elapsed() == 118 and moves_and_relights(day) == (3, 3)
  expect elapsed_for(jobs, studio) == 118
}

test "a shot may end on the last minute, but not after it" {
  expect Timetable(Studio { ..studio, available: 118 }, jobs).slots.size == 4
  expect Timetable(Studio { ..studio, available: 117 }, jobs).slots.size == 3
}

test "a day too short for its setup has no shots and takes no time" {
  day = Timetable(Studio { ..studio, available: 20 }, jobs)
  expect day.slots.is_empty() and day.elapsed() == 0
}

fn ends_with_break_by(break_by: Minutes) -> List<Int> {
  Timetable(Studio { ..studio, break_minutes: 20, break_by }, jobs).slots.map(slot => slot.end)
}

test "the break delays the first job that would end after its time, and all that follow" {
  expect ends_with_break_by(each(0, 30, 61)) == [82, 94, 114, 138]
  expect ends_with_break_by(each(62, 73)) == [62, 94, 114, 138]
  expect ends_with_break_by(117) == [62, 74, 94, 138]
  expect ends_with_break_by(118) == [62, 74, 94, 118]
}

test "the break has to fit too, unless the day is over before it" {
  resting = Studio { ..studio, break_minutes: 20, break_by: 100 }
  expect Timetable(Studio { ..resting, available: 138 }, jobs).elapsed() == 138
  expect Timetable(Studio { ..resting, available: 137 }, jobs).elapsed() == 94
  expect Timetable(Studio { ..resting, break_minutes: 1440 }, jobs).elapsed() == 94
  expect Timetable(Studio { ..resting, break_by: 0 }, []).elapsed() == 0
}

test "jobs are all kept just when their minutes fit" (any_studio: Studio, any_jobs: List<Job>) {
  is_all_kept = Timetable(any_studio, any_jobs).slots.size == any_jobs.size
  expect is_all_kept == (elapsed_for(any_jobs, any_studio) <= any_studio.available)
}
