// What the day's remaining shots would win, and where its minutes go.
import ../parts/words
import ../rules/agenda { Activity, agenda }
import ../rules/audit { Count, Tally }
import ../rules/planner { Plan }
import ../rules/timetable { Timetable }

pub view Outcome(plan: Plan, untaken: Int, today: Tally) {
  live repaired = Count { listings: plan.credit.repairs.size, visits: plan.credit.visits }
  live before = today.accurate.percent_of(today.all())
  live after = today.accurate.plus(@repaired).percent_of(today.all())

  <h2 class="headline">
    if untaken == 0 {
      "Every shot on this list has been taken."
    } else {
      "{words.shots(untaken)} would repair "
      <em data-verdict="repaired">{words.listings(@repaired.listings)}</em>
      " with {words.visits(@repaired.visits)}."
    }
  </h2>
  <div class="sheet meters">
    <section class="gain">
      <p class="caption">
        <span>
          if today.all().visits > 0 {
            "Visits that see accurate pictures"
          } else {
            "Listings with accurate pictures"
          }
        </span>
        <strong>"{@before}% → {@after}%"</strong>
      </p>
      <div class="track" aria-hidden="true">
        <span data-verdict="accurate" style.width="{@before}%"></span>
        <span data-verdict="repaired" style.width="{@after - @before}%"></span>
      </div>
    </section>
    <Timeline day={plan.day}/>
  </div>
}

view Timeline(day: Timetable) {
  live steps = agenda(day)
  live activities = Activity.all.filter(activity => @steps.any(it => it.activity == activity))

  fn spent_on(activity: Activity) -> Text {
    done = @steps.filter(step => step.activity == activity)
    minutes = "{done.sum(step => step.minutes)} min"
    if activity is :setup | :rest { return "{activity.label}, {minutes}" }
    "{words.counted(done.size, activity.label.lower_ascii())}, {minutes}"
  }

  <section class="timeline">
    <p class="caption">
      <span>"Studio time, setup included"</span>
      <strong>"{day.elapsed()} of {day.studio.available} min"</strong>
    </p>
    <div class="track" aria-hidden="true">
      for at, step in @steps key at {
        <span
          data-activity={step.activity.name}
          data-tip="{words.clock(step.start)} {step.activity.label}, {step.minutes} min"
          style.width="{100.0 * F64(step.minutes) / F64(day.studio.available)}%"
        ></span>
      }
    </div>
    <ul class="legend">
      for activity in @activities key activity {
        <li data-activity={activity.name}><span class="mark"></span>{spent_on(activity)}</li>
      }
    </ul>
  </section>
}
