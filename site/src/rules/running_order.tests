import ./examples { SmallSofa, close_up, front, moves_and_relights, side, sofa }
import ./timetable { Timetable }

const heavy_sofas = Studio { available: 1440, setup: 0, move: 20, relight: 5 }
const fussy_lights = Studio { ..heavy_sofas, move: 5, relight: 20 }

fn changes(jobs: [Job], studio: Studio) -> (Int, Int) {
  moves_and_relights(Timetable(studio, arrange(jobs, studio)))
}

fn three_sofas_twice() -> List<Job> {
  [1, 2, 3].flat_map(size => [Job(sofa(size, 1, 1), front), Job(sofa(size, 1, 1), side)])
}

test "heavy sofas are each moved once, and the lights are left on for the next" {
  expect changes(three_sofas_twice(), heavy_sofas) == (3, 4)
}

test "fussy lights are each set once, and the last sofa stays for the next" {
  expect changes(three_sofas_twice(), fussy_lights) == (5, 2)
}

test "sofas are chained so that no lighting is set twice, where that can be done" {
  (a, b, c, d) = (sofa(1, 1, 1), sofa(2, 1, 1), sofa(3, 1, 1), sofa(4, 1, 1))
  jobs = [
    Job(a, side),
    Job(b, close_up),
    Job(c, side),
    Job(c, close_up),
    Job(d, side),
    Job(d, front),
  ]
  expect changes(jobs, heavy_sofas) == (4, 3)
}

test "there's nothing to arrange in an empty list" { expect arrange([], heavy_sofas).is_empty() }

type View = Int where 0 <= it <= 2

test "the slower thing to change is never set up twice" (wanted: List<(SmallSofa, View)>) {
  cameras = [front, side, close_up]
  jobs = wanted.first_items(30).map(((small, at)) => Job(small.variant(), cameras[at]))
  expect changes(jobs, heavy_sofas).0 == Set.of(jobs.map(job => job.shot.variant)).size
  expect changes(jobs, fussy_lights).1 == Set.of(jobs.map(job => job.lighting)).size
}
