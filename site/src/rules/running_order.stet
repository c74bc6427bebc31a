// Puts shots in an order that saves furniture moves and lighting changes.
//
// The shots are gathered in blocks by whichever takes longer to change, the sofa or the lights, so
// that each of those is set up once. The blocks are then laid like dominoes, so that the other one
// can often stay as it is from the end of one block into the next.
import ./camera { Lighting }
import ./timetable { Job, Studio, elapsed_for }
import ./variant { Variant }

// One sofa under one lighting. `block` numbers the slower of the two, and `step` the quicker.
data Stop { block: Int, step: Int }

data Block { id: Int, steps: List<Int> }

pub fn groups_by_sofa(studio: Studio) -> Bool { studio.move >= studio.relight }

pub fn arrange(jobs: [Job], studio: Studio) -> List<Job> {
  claim is_permutation(result, jobs)

  var sofas = Map<Variant, Int>()
  for job in jobs {
    if not sofas.has(job.shot.variant) { sofas[job.shot.variant] = sofas.size }
  }

  blocks = blocks_of(jobs.map(job => stop_for(job, sofas, studio)))
  var best = jobs.list(), least = Int.max_value()
  for lighting in Lighting.all {
    first = opening_job(jobs, lighting) else continue
    places = route(blocks, stop_for(first, sofas, studio))
    ordered = jobs.sorted_by(job => places[stop_for(job, sofas, studio)])
    elapsed = elapsed_for(ordered, studio)
    if elapsed < least { (best, least) = (ordered, elapsed) }
  }

  best
}

fn stop_for(job: Job, sofas: Map<Variant, Int>, studio: Studio) -> Stop {
  (sofa, lights) = (sofas[job.shot.variant], Int(job.lighting))
  if groups_by_sofa(studio) {
    Stop { block: sofa, step: lights }
  } else {
    Stop { block: lights, step: sofa }
  }
}

fn blocks_of(stops: [Stop]) -> List<Block> {
  var blocks = Map<Int, Block>()
  for stop in stops {
    edit block = blocks.get_or_insert(stop.block, Block { id: stop.block, steps: [] })
    if not block.steps.has(stop.step) { block.steps.push(stop.step) }
  }

  blocks.values()
}

// A day that opens with these lights begins on the sofa that has the least use under any others.
fn opening_job(jobs: [Job], lighting: Lighting) -> Job? {
  jobs
    .filter(job => job.lighting == lighting)
    .min_by(
      job => jobs.count(it => it.shot.variant == job.shot.variant and it.lighting != lighting)
    )
}

// Gives each stop its place in the day, beginning with `first`.
fn route(blocks: [Block], first: Stop) -> Map<Stop, Int> {
  var places = Map<Stop, Int>(), waiting = blocks.list(), current = first.step
  var next = waiting.find_where(block => block.id == first.block)
  while next is some(at) {
    block = waiting.remove(at)

    // The step that's already in place goes first, and the one that others can use goes last.
    for step in block.steps.sorted_by(it => (it != current, demand_for(it, waiting))) {
      places[Stop { block: block.id, step }] = places.size
      current = step
    }

    next = waiting.find_min_by(it => (not it.steps.has(current), it.steps.size))
  }

  places
}

// A block with only this step can't follow on from any other, so it counts above the rest.
fn demand_for(step: Int, waiting: [Block]) -> (Bool, Int) {
  (
    waiting.any(it => it.steps.size == 1 and it.steps[0] == step),
    waiting.count(it => it.steps.has(step)),
  )
}
