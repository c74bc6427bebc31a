import ./examples { SmallStudio, front, side, sofa }

const jobs = [Job(sofa(1, 1, 1), front), Job(sofa(1, 1, 1), side), Job(sofa(2, 1, 1), side)]

fn outline_of(studio: Studio) -> List<Text> {
  blocks(Timetable(studio, jobs)).map(block => block.map(it => it.activity.name).join(" "))
}

test "a block begins with whichever chore is slower" {
  studio = Studio { available: 480, setup: 30, move: 15, relight: 7 }
  expect outline_of(studio) == ["setup", "move relight shoot relight shoot", "move shoot"]
  expect outline_of(Studio { ..studio, relight: 16 })
    == ["setup", "relight move shoot", "relight shoot move shoot"]
}

test "the break can come between a block's chores, or end a block" {
  studio = Studio { available: 480, setup: 30, move: 15, relight: 7, break_minutes: 20 }
  expect outline_of(Studio { ..studio, break_by: 45 })
    == ["setup", "move rest relight shoot relight shoot", "move shoot"]
  expect outline_of(Studio { ..studio, break_by: 74 })
    == ["setup", "move relight shoot relight shoot rest", "move shoot"]
  expect outline_of(Studio { ..studio, relight: 16, break_by: 45 })
    == ["setup rest", "relight move shoot", "relight shoot move shoot"]
}

test "a chore that takes no time waits for the break only if it would end after its time" {
  studio = Studio { available: 480, setup: 30, move: 0, relight: 0, break_minutes: 20 }
  expect outline_of(Studio { ..studio, break_by: 29 })[0] == "setup rest"
  expect outline_of(Studio { ..studio, break_by: 30 })[1] == "move relight rest shoot relight shoot"
}

test "a list with a break is the list without one, moved on from the first step that ends late" (
  small: SmallStudio,
) {
  studio = Studio { ..small.studio(), available: 1440 }
  nonstop = agenda(Timetable(Studio { ..studio, break_minutes: 0 }, jobs))
  expect nonstop.all(it => it.activity != :rest)
  late = nonstop.find_where(it => it.activity != :setup and it.start + it.minutes > studio.break_by)
  var expected = copy nonstop
  if late is some(at) and studio.break_minutes > 0 {
    for edit step in expected[at..] { step.start += studio.break_minutes }
    expected.insert(at, Step { ..nonstop[at], activity: :rest, minutes: studio.break_minutes })
  }

  day = Timetable(studio, jobs)
  expect agenda(day) == expected and day.elapsed() == expected.sum(it => it.minutes)
}

test "each step starts as the one before it ends" (small: SmallStudio) {
  var clock = 0
  for step in agenda(Timetable(small.studio(), jobs)) {
    expect step.start == clock
    clock += step.minutes
  }
}
