// The quickest way to picture a sofa that can't be brought in, by photographing others.
import ./camera { Camera, Lighting }
import ./listing { Listing }
import ./timetable { Job, Studio, elapsed_for, end_of }
import ./variant { Feature, Variant, is_accurate }

// Some shots in order, and the views that are still left after them.
data Route { jobs: List<Job>, elapsed: Int, left: List<Camera> }

spec fn Route.keeps_to(self, listings: [Listing], views: [Camera]) -> Bool {
  @jobs.all(it => it.is_doable(listings, views)) and @left.all(it => views.has(it))
}

// The route fits in the day, and each view is either pictured by it or still left.
spec fn Route.is_on_course(self, sold: Variant, views: [Camera], studio: Studio) -> Bool {
  (@jobs.is_empty() or end_of(@jobs, studio) <= studio.available)
    and views.all(view => @left.has(view) or @jobs.any(it => it.shot.suits(view, sold)))
}

// All that the search depends on, for one day: the views, and the features that each stand-in
// shares.
pub type Puzzle { views: List<Int>, likenesses: List<List<Bool>> }

// Shots that picture `sold` in all of these views within the day, if there are any. Many listings
// pose the same puzzle, so those that have no answer are kept in `unsolvable`, and not tried again.
pub fn with_stand_ins(
  sold: Variant,
  views: [Camera],
  listings: [Listing],
  studio: Studio,
  edit unsolvable: Set<Puzzle>,
) -> List<Job>? {
  claim if result is some(jobs) {
    every job in jobs { job.is_doable(listings, views) }
  }

  claim if result is some(jobs) {
    (jobs.is_empty() or end_of(jobs, studio) <= studio.available)
      and views.all(view => jobs.any(it => it.shot.suits(view, sold)))
  }

  sofas = likest_sofas(sold, listings)
  if not views.all(view => sofas.any(it => is_accurate(view.reveals, it, sold))) { return none }
  puzzle = Puzzle {
    views: views.map(it => it.id),
    likenesses: sofas
      .map(sofa => Feature.all.map(it => sofa.option(it) == sold.option(it)))
      .sorted(),
  }

  if unsolvable.has(puzzle) { return none }

  // The quickest route is always taken further, so another that leaves the same views, sofa and
  // lights can't do better.
  var routes = Heap<Route>(), seen = Set<(List<Int>, Variant?, Lighting?)>()
  routes.push(Route { jobs: [], elapsed: 0, left: views }, is_quicker)
  while routes.pop(is_quicker) is some(route) {
    invariant every waiting in routes.items() { waiting.keeps_to(listings, views) }
    invariant every waiting in routes.items() { waiting.is_on_course(sold, views, studio) }

    if route.left.is_empty() { return route.jobs }
    last = route.jobs.last()
    scene = (route.left.map(it => it.id), last?.shot.variant, last?.lighting)
    if seen.has(scene) { continue }
    seen.add(scene)
    for sofa in sofas {
      for lighting in Lighting.all {
        if with_stop(route, sold, sofa, lighting, studio) is some(next) {
          routes.push(next, is_quicker)
        }
      }
    }
  }

  unsolvable.add(puzzle)
  none
}

fn is_quicker(a: Route, b: Route) -> Bool { a.elapsed < b.elapsed }

// Adds every shot that one sofa can give under one lighting. It's none if there are no such shots,
// or if they'd leave too little time for the rest.
fn with_stop(
  route: Route,
  sold: Variant,
  sofa: Variant,
  lighting: Lighting,
  studio: Studio,
) -> Route? {
  claim if result is some(next) {
    next.left.all(it => route.left.has(it))
      and next.jobs.all(job => route.jobs.has(job) or route.left.any(it => job == Job(sofa, it)))
  }

  claim if result is some(next) {
    end_of(next.jobs, studio) <= studio.available
      and route.jobs.all(job => next.jobs.has(job))
      and route.left.all(
        view => next.left.has(view) or next.jobs.any(it => it.shot.suits(view, sold))
      )
  }

  var jobs = copy route.jobs, left = List<Camera>()
  for done, view in route.left {
    invariant every seen in route.left[..done] {
      left.has(seen) or jobs.any(it => it.shot.suits(seen, sold))
    }

    invariant left.size == done or not jobs.is_empty()

    if view.lighting == lighting and is_accurate(view.reveals, sofa, sold) {
      jobs.push(Job(sofa, view))
    } else {
      left.push(view)
    }
  }

  if left.size == route.left.size { return none }
  elapsed = elapsed_for(jobs, studio)
  relights = Lighting.all.count(other => other != lighting and left.any(it => it.lighting == other))
  work_left = left.sum(it => Int(it.minutes)) + relights * studio.relight
  if studio.end_after(elapsed, work_left) > studio.available { return none }
  Route { jobs, elapsed, left }
}

// The sofas to hand, less each one that shares no more with `sold` than another does. With three
// features, that leaves at most three.
fn likest_sofas(sold: Variant, listings: [Listing]) -> List<Variant> {
  claim every sofa in result { listings.any(it => it.variant == sofa and it.is_available) }

  var sofas = List<Variant>()
  for listing in listings {
    sofa = listing.variant
    if not listing.is_available or sofas.any(it => can_replace(it, sofa, sold)) { continue }
    sofas.retain(it => not can_replace(sofa, it, sold))
    sofas.push(sofa)
  }

  sofas
}

fn can_replace(sofa: Variant, other: Variant, sold: Variant) -> Bool {
  Feature.all.all(it => sofa.option(it) == sold.option(it) or other.option(it) != sold.option(it))
}
