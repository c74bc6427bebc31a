// The studio day, as it was kept or else as it's proposed.
import widgets/tabs
import ../parts/coverage_map { CoverageMap }
import ../rules/backlog { Backlog }
import ../rules/marking { untaken }
import ../rules/planner { Plan }
import ../rules/promise { day_for }
import ../store
import ./outcome { Outcome }
import ./shoot_list { ShootList }
import ./studio_form { StudioForm }

pub view ShootScreen() {
  live plan = day_for(store.catalog)

  <div class="sides">
    <div class="controls"><StudioForm/></div>
    <div class="results">
      if @plan.day.slots.is_empty() {
        (headline, advice) = why_no_shots()
        <div class="sheet idle">
          <h2 class="headline">{headline}</h2><p class="muted">{advice}</p>
        </div>
      } else {
        if store.catalog.kept is not none {
          <p class="alert" role="status">
            "This list is kept. Its steps and times stay as they are until it's marked as taken or discarded."
          </p>
        }
        <Outcome
          plan={@plan}
          untaken={untaken(store.catalog, @plan.day.shots()).size}
          today={store.audit.whole}
        />
        <Details plan={@plan}/>
      }
    </div>
  </div>
}

table Detail | label: Str {
  list       | "Shoot list"
  map        | "Map of repairs"
}

view Details(plan: Plan) {
  var detail = Detail.list

  <tabs.Tabs
    id="details"
    class="details"
    aria-label="Details"
    items={Detail.all}
    selected={@detail}
    on.select={@detail = value}
  >
    view label(it) { {it.label} }
  </tabs.Tabs>
  <tabs.Panel id="details" class="panel">
    match @detail {
      :list => <ShootList plan={plan}/>
      :map => <AfterMap plan={plan}/>
    }
  </tabs.Panel>
}

fn why_no_shots() -> (Text, Text) {
  today = store.audit.whole
  if today.all().listings == 0 {
    return ("There's nothing to photograph yet.", "Add some variants to the outline first.")
  }

  if today.accurate == today.all() {
    return (
      "There's nothing left to shoot.",
      "Every listing has an accurate picture in every view.",
    )
  }

  if Backlog(store.catalog.listings(), store.catalog.cameras).repairable.is_empty() {
    return (
      "None of the sofas that are needed can be brought in.",
      "Allow one of them, and it can be planned for.",
    )
  }

  var advice =
    "It needs time to set up, carry a sofa in, light it and take every view that it lacks."
  if store.catalog.studio.work_allowed() < store.catalog.studio.available {
    advice += " The break takes some of the day too."
  }

  ("The day is too short to repair a listing.", advice)
}

view AfterMap(plan: Plan) {
  live repaired =
    Set.of(plan.credit.repairs.filter_map(it => store.audit.findings.get(it.listing)?.id))

  <section class="sheet">
    <header class="caption">
      <h3>"After the shoot"</h3>
      <ul class="legend">
        <li data-verdict="accurate"><span class="mark"></span>"Already accurate"</li>
        <li data-verdict="repaired"><span class="mark"></span>"Repaired"</li>
        <li data-verdict={store.audit.whole.worst().name}>
          <span class="mark"></span>"Still to fix"
        </li>
      </ul>
    </header>
    <CoverageMap findings={store.audit.findings} repaired={@repaired}/>
  </section>
}
