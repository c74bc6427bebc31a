import ./examples { SmallListing, SmallStudio, catalog_of }
import ./marking { mark_each_taken }
import ./nesting { Level }
import ./sample { sample_catalog }
import ./timetable { Studio }

test "a shoot leaves a sound catalog, and the next day's plan promises none of its repairs again" (
  wanted: List<SmallListing>,
  levels: List<Level>,
  small: SmallStudio,
) {
  var catalog = Catalog { ..catalog_of(wanted, levels), studio: small.studio() }
  first = plan_for(catalog)
  mark_each_taken(edit catalog, first.day.shots())
  expect catalog.is_sound()

  second = rehearse(catalog)
  for repair in first.credit.repairs {
    expect second.before.findings[repair.listing].gallery.verdict == :accurate
    expect not second.promised.repairs.any(it => it.listing == repair.listing)
  }
}

fn sample_visits(available: Int) -> Int {
  var catalog = sample_catalog()
  catalog.studio.available = available
  plan_for(catalog).credit.visits
}

test "on the sample, twenty more minutes don't lose visits" {
  expect sample_visits(415) >= sample_visits(395)
}

test "on the sample, a break costs no more than its minutes, and a break of 0 changes nothing" {
  set_time_limit(120s)
  (break_minutes, break_by, working) =
    each((0, 0, 480), (0, 300, 480), (45, 240, 435), (45, 460, 460), (1440, 240, 240))
  var resting = sample_catalog(), nonstop = sample_catalog()
  resting.studio = Studio { ..resting.studio, break_minutes, break_by }
  nonstop.studio.available = working
  expect plan_for(resting).day.shots() == plan_for(nonstop).day.shots()
}

// The sample is too large for the model, but any list that fits a day also fits a longer one. The
// search is a heuristic, so it's allowed to fall a little short of that.
test "on the sample, each day wins at least 98% of what any shorter one does" {
  set_time_limit(120s)
  var most = 0
  for available in 60..=720 by 5 {
    visits = sample_visits(available)
    expect visits * 100 >= most * 98
    most = max(most, visits)
  }
}
