// A timetable spelled out as the things that the crew does, one after another.
import ./running_order { groups_by_sofa }
import ./timetable { Job, Slot, Studio, Timetable, break_in, work_in }

pub table Activity | label: Str {
  setup            | "Setup"
  move             | "Furniture move"
  relight          | "Lighting change"
  shoot            | "Shot"
  rest             | "Break"
}

// `job` is the shot that the step takes or prepares for, and `slot` is its place in the timetable.
// A break has those of the step that follows it.
pub data Step { activity: Activity, start: Int, minutes: Int, job: Job, slot: Int }

// The job that the latest chore of this kind prepared for.
spec fn latest(chore: Activity, steps: [Step]) -> Job? {
  step = try steps.last()
  if step.activity == chore { step.job } else { latest(chore, steps[..steps.size - 1]) }
}

spec fn breaks_in(steps: [Step]) -> Int { steps.count(it => it.activity == :rest) }

// The break is taken once, and in time unless the setup is too long. Work comes after it just when
// that would otherwise end after `break_by`.
spec fn heeds_the_break(step: Step, earlier: [Step], studio: Studio) -> Bool {
  end = step.start + step.minutes
  match step.activity {
    :setup => true
    :rest => breaks_in(earlier) == 0 and step.start <= max(studio.break_by, studio.setup)
    _ if breaks_in(earlier) > 0 => end - studio.break_minutes > studio.break_by
    else => end <= studio.break_by or studio.break_minutes == 0
  }
}

// A crew that has done the earlier steps is able to do this, and needs to.
spec fn is_called_for(
  activity: Activity,
  minutes: Int,
  job: Job,
  earlier: [Step],
  studio: Studio,
) -> Bool {
  has_sofa = latest(:move, earlier)?.shot.variant == job.shot.variant
  has_lights = latest(:relight, earlier)?.lighting == job.lighting
  match activity {
    :setup => minutes == studio.setup
    :move => minutes == studio.move and not has_sofa
    :relight => minutes == studio.relight and not has_lights
    :shoot => minutes == job.minutes and has_sofa and has_lights
    :rest => minutes == studio.break_minutes > 0
  }
}

// A crew that has done the earlier steps can do this one when it says, and needs to.
spec fn can_follow(step: Step, earlier: [Step], studio: Studio) -> Bool {
  step.start == earlier.sum(it => it.minutes)
    and (step.activity == :setup) == earlier.is_empty()
    and heeds_the_break(step, earlier, studio)
    and is_called_for(step.activity, step.minutes, step.job, earlier, studio)
}

spec fn can_be_followed(steps: [Step], studio: Studio) -> Bool {
  every at, step in steps { can_follow(step, steps[..at], studio) }
}

spec fn shots_in(steps: [Step]) -> [Int] {
  steps.filter(it => it.activity == :shoot).map(it => it.slot)
}

// The list so far can be followed, and has had its break just if its work has gone past `break_by`.
spec fn is_under_way(steps: [Step], studio: Studio) -> Bool {
  last = steps.last() else return false
  end = last.start + last.minutes
  can_be_followed(steps, studio)
    and end == steps.sum(it => it.minutes)
    and steps.all(it => 0 <= it.start <= it.start + it.minutes <= end)
    and (if steps.size == 1 { end == studio.setup } else { end >= studio.setup })
    and if studio.break_minutes > 0 and steps.size > 1 and end > studio.break_by {
      breaks_in(steps) == 1 and end - studio.break_minutes > studio.break_by
    } else {
      breaks_in(steps) == 0
    }
}

pub fn agenda(day: Timetable) -> List<Step> {
  claim result.sum(step => step.minutes) == day.elapsed()
  claim can_be_followed(result, day.studio)

  // The timetable's shots are each taken once, in its order.
  claim shots_in(result) == range_list(0, day.slots.size)
  claim every step in result { day.slots.get(step.slot)?.job == step.job }

  // No step runs past the end of the booking.
  claim every step in result {
    0 <= step.start <= step.start + step.minutes <= day.studio.available
  }

  // A crew that wants a break gets just one on any day that runs past its time, and isn't kept in
  // the studio only to take it.
  claim breaks_in(result)
    == if day.studio.break_minutes > 0 and day.elapsed() > day.studio.break_by { 1 } else { 0 }
  claim if result.last() is some(last) { last.activity == :shoot }

  first = day.slots.first() else return []
  var steps: List<Step> = [
    Step { activity: :setup, start: 0, minutes: day.studio.setup, job: first.job, slot: 0 },
  ]
  for at, slot in day.slots {
    invariant steps.sum(step => step.minutes)
      == if at == 0 { day.studio.setup } else { day.slots[at - 1].end }
    invariant is_under_way(steps, day.studio)
    invariant if at == 0 {
      steps.size == 1
    } else {
      steps.size > 1 and steps.last()?.activity == :shoot
    }

    // The last shot's sofa is still in place, even after a break.
    invariant latest(:move, steps)?.shot.variant == day.slots.get(at - 1)?.job.shot.variant

    // So are its lights. The prover can find this, but `add_steps` requires both, so both are
    // shown.
    invariant latest(:relight, steps)?.lighting == day.slots.get(at - 1)?.job.lighting

    add_steps(edit steps, slot, at, day.studio)
  }

  steps
}

// The chore that begins each block of the day.
pub fn leading_chore(studio: Studio) -> Activity {
  if groups_by_sofa(studio) { :move } else { :relight }
}

fn add_steps(edit steps: List<Step>, slot: Slot, at: Int, studio: Studio) {
  proved require is_under_way(steps, studio) and steps.sum(it => it.minutes) == slot.start
  proved require (steps.size == 1) == (slot.start == studio.setup)
  proved require slot.end == slot.start + work_in(slot, studio) + break_in(slot, studio)
  proved require slot.moves_sofa == (latest(:move, steps)?.shot.variant != slot.job.shot.variant)
  proved require slot.changes_lights == (latest(:relight, steps)?.lighting != slot.job.lighting)
  claim is_under_way(steps, studio) and steps.sum(it => it.minutes) == slot.end
  claim steps.size > 1 and steps.last()?.activity == :shoot
  claim every step in steps {
    (old steps).has(step) or (step.job == slot.job and step.slot == at)
  }

  claim shots_in(steps) == shots_in(old steps) + [at]
  claim latest(:move, steps)?.shot.variant == slot.job.shot.variant
  claim latest(:relight, steps)?.lighting == slot.job.lighting

  lights_go_first = not groups_by_sofa(studio)
  if slot.changes_lights and lights_go_first {
    add_work(edit steps, :relight, studio.relight, slot, at, studio)
  }

  if slot.moves_sofa { add_work(edit steps, :move, studio.move, slot, at, studio) }
  if slot.changes_lights and not lights_go_first {
    add_work(edit steps, :relight, studio.relight, slot, at, studio)
  }

  add_work(edit steps, :shoot, slot.job.minutes, slot, at, studio)
}

// The break goes first, if it's still to be taken and this work would end too late for it.
fn add_work(
  edit steps: List<Step>,
  activity: Activity,
  minutes: Int,
  slot: Slot,
  at: Int,
  studio: Studio,
) {
  spec start = (old steps).sum(it => it.minutes)
  proved require is_under_way(steps, studio) and minutes >= 0
  proved require is_called_for(activity, minutes, slot.job, steps, studio)
  proved require activity is :move | :relight | :shoot
  claim is_under_way(steps, studio) and steps.size > 1 and steps.last()?.activity == activity
  claim steps.sum(it => it.minutes)
    == start
      + minutes
      + if breaks_in(old steps) == 0 and start + minutes > studio.break_by {
        studio.break_minutes
      } else {
        0
      }

  claim every step in steps {
    (old steps).has(step) or (step.job == slot.job and step.slot == at)
  }

  claim shots_in(steps)
    == if activity == :shoot { shots_in(old steps) + [at] } else { shots_in(old steps) }
  claim latest(:move, steps)
    == if activity == :move { some(slot.job) } else { latest(:move, old steps) }
  claim latest(:relight, steps)
    == if activity == :relight { some(slot.job) } else { latest(:relight, old steps) }

  if studio.break_minutes > 0
      and next_start(steps) + minutes > studio.break_by
      and not steps.any(it => it.activity == :rest) {
    add_step(edit steps, :rest, studio.break_minutes, slot, at)
  }

  add_step(edit steps, activity, minutes, slot, at)
}

fn next_start(steps: [Step]) -> Int { steps.last().map(it => it.start + it.minutes) else 0 }

fn add_step(edit steps: List<Step>, activity: Activity, minutes: Int, slot: Slot, at: Int) {
  claim steps
    == old steps
      + [Step { activity, start: steps[steps.size - 1].start, minutes, job: slot.job, slot: at }]
  claim if (old steps).last() is some(previous) {
    steps[steps.size - 1].start == previous.start + previous.minutes
  }

  claim shots_in(steps)
    == if activity == :shoot { shots_in(old steps) + [at] } else { shots_in(old steps) }
  claim breaks_in(steps) == breaks_in(old steps) + (if activity == :rest { 1 } else { 0 })
  claim every studio: Studio {
    if can_be_followed(old steps, studio) and can_follow(steps[steps.size - 1], old steps, studio) {
      can_be_followed(steps, studio)
    }
  }

  claim every chore: Activity {
    latest(chore, steps)
      == if chore == activity { some(slot.job) } else { latest(chore, old steps) }
  }

  steps.push(Step { activity, start: next_start(steps), minutes, job: slot.job, slot: at })
}

// The setup, and then each leading chore with all that follows it. The break stays with the step
// before it.
pub fn blocks(day: Timetable) -> List<List<Step>> {
  claim result.flat_map(block => block) == agenda(day)
  claim every block in result { not block.is_empty() }

  var found = List<List<Step>>()
  steps = agenda(day)
  for done, step in steps {
    invariant found.flat_map(block => block) == steps[..done]

    spec earlier = found
    if found.is_empty() or step.activity == leading_chore(day.studio) { found.push([]) }
    spec opened = found
    prove opened.flat_map(block => block) == earlier.flat_map(block => block)
    found[found.size - 1].push(step)
    spec last = found.size - 1
    prove opened.flat_map(block => block) == opened[..last].flat_map(block => block) + opened[last]
    prove found.flat_map(block => block) == found[..last].flat_map(block => block) + found[last]
  }

  found
}
