import ./credit { credit }
import ./examples { SmallListing, SmallStudio, cameras, small_shop }
import ./listing { existing_shots }

type Step = repair(u8) | send_back(u8)

test "a draft's running totals agree with the credit and the clock" (
  wanted: List<SmallListing>,
  steps: List<Step>,
  small: SmallStudio,
) {
  (listings, studio) = (small_shop(wanted), small.studio())
  backlog = Backlog(listings, cameras)
  if backlog.repairable.is_empty() { return }
  var draft = Draft(backlog)
  for step in steps {
    match step {
      :repair(n) => _ = draft.repair(backlog, backlog.repairable[Int(n) % backlog.repairable.size])
      :send_back(n) => draft.send_back(backlog, Int(n) % listings.size)
    }
  }

  jobs = arrange(draft.jobs(backlog), studio)
  earned = credit(listings, cameras, existing_shots(listings), jobs.map(job => job.shot))
  expect draft.worth == earned.visits * (listings.size + 1) + earned.repairs.size
  work = elapsed_for(jobs, Studio { ..studio, break_minutes: 0 })
  expect draft.least_work(studio) <= work <= draft.most_work(studio)
  if not jobs.is_empty() {
    expect draft.fits(backlog, studio) == (elapsed_for(jobs, studio) <= studio.available)
  }
}
