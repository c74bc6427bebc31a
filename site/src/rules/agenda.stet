// A timetable spelled out as the things that the crew does, one after another.
import ./running_order { groups_by_sofa }
import ./timetable { Job, Slot, Studio, Timetable }

pub table Activity | label: Str {
  setup            | "Setup"
  move             | "Furniture move"
  relight          | "Lighting change"
  shoot            | "Shot"
}

// `job` is the shot that the step takes or prepares for, and `slot` is its place in the timetable.
pub data Step { activity: Activity, start: Int, minutes: Int, job: Job, slot: Int }

pub fn agenda(day: Timetable) -> List<Step> {
  claim result.sum(step => step.minutes) == day.minutes()

  first = day.slots.first() else return []
  var steps: List<Step> = [
    Step { activity: :setup, start: 0, minutes: day.studio.setup, job: first.job, slot: 0 },
  ]
  for at, slot in day.slots {
    invariant steps.sum(step => step.minutes)
      == if at == 0 { day.studio.setup } else { day.slots[at - 1].end }

    steps.append(steps_in(slot, at, day.studio))
  }

  steps
}

// The chore that begins each block of the day.
pub fn leading_chore(studio: Studio) -> Activity {
  if groups_by_sofa(studio) { :move } else { :relight }
}

fn steps_in(slot: Slot, at: Int, studio: Studio) -> List<Step> {
  var steps = List<Step>()
  lights_go_first = not groups_by_sofa(studio)
  if slot.changes_lights and lights_go_first {
    add_step(edit steps, :relight, studio.relight, slot, at)
  }

  if slot.moves_sofa { add_step(edit steps, :move, studio.move, slot, at) }
  if slot.changes_lights and not lights_go_first {
    add_step(edit steps, :relight, studio.relight, slot, at)
  }

  add_step(edit steps, :shoot, slot.job.minutes, slot, at)
  steps
}

fn add_step(edit steps: List<Step>, activity: Activity, minutes: Int, slot: Slot, at: Int) {
  start = slot.start + steps.sum(step => step.minutes)
  steps.push(Step { activity, start, minutes, job: slot.job, slot: at })
}

// The setup by itself, and then each leading chore with all that follows it.
pub fn blocks(day: Timetable) -> List<List<Step>> {
  var found = List<List<Step>>()
  for step in agenda(day) {
    if found.is_empty() or step.activity == leading_chore(day.studio) { found.push([]) }
    found[found.size - 1].push(step)
  }

  found
}
