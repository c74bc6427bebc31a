// A choice of shots that the planner is trying out. It keeps running totals, so that a shot can be
// added, judged and taken back without laying out the whole day.
import ./backlog { Backlog }
import ./camera { Lighting }
import ./running_order { arrange, groups_by_sofa }
import ./timetable { Job, Studio, elapsed_for }

// How many shots use each of some things, and how many of those things are in use at all.
type Usage { shots: List<Int>, in_use: Int = 0 }

fn Usage.new(size: Int) -> Usage { Usage { shots: List.filled(size, 0) } }

fn Usage.has(self, at: Int) -> Bool { @shots[at] > 0 }

fn Usage.change(edit self, at: Int, by: Int) {
  if @shots[at] == 0 { @in_use += 1 }
  @shots[at] += by
  if @shots[at] == 0 { @in_use -= 1 }
}

pub type Draft {
  // For each need, the sofa that's to be photographed for it.
  sofa_for: List<Int?>,
  // For each listing, how many of its needs are still unmet.
  unmet: List<Int>,
  sofas: Usage,
  lightings: Usage,
  // A stop is one sofa under one lighting.
  stops: Usage,
  shooting_minutes: Int = 0,
  pub readonly worth: Int = 0,
}

const lighting_count = Lighting.all.size

fn stop_number(sofa: Int, lighting: Lighting) -> Int { sofa * lighting_count + Int(lighting) }

// Each need that it meets is met by one of the sofas that the backlog offers for it.
pub spec fn Draft.keeps_to(self, backlog: Backlog) -> Bool {
  @sofa_for.size == backlog.needs.size and every at, chosen in @sofa_for {
    if chosen is some(sofa) { backlog.needs[at].sofas.has(sofa) }
  }
}

pub fn Draft.new(backlog: Backlog) -> Draft {
  claim result.keeps_to(backlog)

  Draft {
    sofa_for: backlog.needs.map(_ => none),
    unmet: backlog.needs_of.map(needs => needs.size),
    sofas: Usage(backlog.variants.size),
    lightings: Usage(lighting_count),
    stops: Usage(backlog.variants.size * lighting_count),
  }
}

// Adds a job that was chosen elsewhere, which has to be for a need that's still unmet.
pub fn Draft.add(edit self, backlog: Backlog, job: Job) {
  claim if (old self).keeps_to(backlog) { @keeps_to(backlog) }

  sofa = backlog.variants.find(job.shot.variant) else panic("a job is of a listed sofa")
  need = backlog.needs.find_where(it => it.camera.id == job.shot.camera and it.sofas.has(sofa))
    else panic("a job meets a need")
  @sofa_for[need] = sofa
  @tally(backlog, need, sofa, 1)
}

pub fn Draft.repairs(self, listing: Int) -> Bool { @unmet[listing] == 0 }

pub fn Draft.sofas_on_set(self) -> List<Int> { Set.of(@sofa_for.filter_map(it => it)).keys() }

// Adds the shots that a repairable listing still lacks, and returns the needs that they meet.
pub fn Draft.repair(edit self, backlog: Backlog, listing: Int) -> List<Int> {
  claim if (old self).keeps_to(backlog) { @keeps_to(backlog) }

  lacking = backlog.needs_of[listing].filter(need => @sofa_for[need] is none)
  for need in lacking {
    sofa = @handiest_sofa(backlog, need, listing)
    @sofa_for[need] = sofa
    @tally(backlog, need, sofa, 1)
  }

  lacking
}

// A sofa that's already under the right lights is best, and then one that's on the set at all.
fn Draft.handiest_sofa(self, backlog: Backlog, need: Int, listing: Int) -> Int {
  lighting = backlog.needs[need].camera.lighting
  backlog.needs[need].sofas.min_by(sofa => {
    if not @sofas.has(sofa) {
      return if sofa == listing { 2 } else { 3 }
    }

    if @stops.has(stop_number(sofa, lighting)) { 0 } else { 1 }
  }) else panic("each need of a repairable listing has a sofa")
}

pub fn Draft.drop(edit self, backlog: Backlog, need: Int) {
  claim if (old self).keeps_to(backlog) { @keeps_to(backlog) }

  sofa = @sofa_for[need].take() else return
  @tally(backlog, need, sofa, -1)
}

// Drops a sofa's shots, and then any others that no longer help to repair a listing.
pub fn Draft.send_back(edit self, backlog: Backlog, sofa: Int) {
  claim if (old self).keeps_to(backlog) { @keeps_to(backlog) }

  for need in backlog.needs_of[sofa] {
    if @sofa_for[need] == sofa { @drop(backlog, need) }
  }

  for at, need in backlog.needs {
    if @sofa_for[at] is not none and not need.listings.any(it => @repairs(it)) {
      @drop(backlog, at)
    }
  }
}

// Counts a shot in if `by` is 1, and out if it's -1.
fn Draft.tally(edit self, backlog: Backlog, need: Int, sofa: Int, by: Int) {
  camera = backlog.needs[need].camera
  @sofas.change(sofa, by)
  @lightings.change(Int(camera.lighting), by)
  @stops.change(stop_number(sofa, camera.lighting), by)
  @shooting_minutes += by * camera.minutes
  for listing in backlog.needs[need].listings {
    if @repairs(listing) { @worth -= backlog.worth[listing] }
    @unmet[listing] -= by
    if @repairs(listing) { @worth += backlog.worth[listing] }
  }
}

pub fn Draft.jobs(self, backlog: Backlog) -> List<Job> {
  claim if @keeps_to(backlog) {
    every job in result { backlog.offers(job) }
  }

  var jobs = List<Job>()
  for at, need in backlog.needs {
    if @sofa_for[at] is some(sofa) { jobs.push(Job(backlog.variants[sofa], need.camera)) }
  }

  jobs
}

// No order is less work than this, since each sofa and lighting is set up at least once, and
// getting from one stop to the next takes at least one change.
pub fn Draft.least_work(self, studio: Studio) -> Int {
  if @stops.in_use == 0 { return 0 }
  repeats = max(0, @stops.in_use + 1 - @sofas.in_use - @lightings.in_use)
  changes = @sofas.in_use * studio.move + @lightings.in_use * studio.relight
  studio.setup + @shooting_minutes + changes + repeats * min(studio.move, studio.relight)
}

// The running order is never more work than this, which is what it takes if no block follows on.
fn Draft.most_work(self, studio: Studio) -> Int {
  changes = if groups_by_sofa(studio) {
    @sofas.in_use * studio.move + @stops.in_use * studio.relight
  } else {
    @lightings.in_use * studio.relight + @stops.in_use * studio.move
  }

  studio.setup + @shooting_minutes + changes
}

pub fn Draft.fits(self, backlog: Backlog, studio: Studio) -> Bool {
  @most_work(studio) <= studio.work_allowed()
    or elapsed_for(arrange(@jobs(backlog), studio), studio) <= studio.available
}
