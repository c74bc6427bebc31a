import ./examples { SmallStudio, front, side, sofa }

const jobs = [Job(sofa(1, 1, 1), front), Job(sofa(1, 1, 1), side), Job(sofa(2, 1, 1), side)]

fn outline_of(studio: Studio) -> List<Text> {
  blocks(Timetable(studio, jobs)).map(block => block.map(it => it.activity.name).join(" "))
}

test "a block begins with whichever chore is slower" {
  studio = Studio { available: 480, setup: 30, move: 15, relight: 7 }
  expect outline_of(studio) == ["setup", "move relight shoot relight shoot", "move shoot"]
  expect outline_of(Studio { ..studio, relight: 16 })
    == ["setup", "relight move shoot", "relight shoot move shoot"]
}

test "each step starts as the one before it ends" (small: SmallStudio) {
  var clock = 0
  for step in agenda(Timetable(small.studio(), jobs)) {
    expect step.start == clock
    clock += step.minutes
  }
}
