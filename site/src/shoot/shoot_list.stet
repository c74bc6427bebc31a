// The shoot list, as the crew would follow it.
import browser
import icons { Icon }
import widgets/dialog
import widgets/menus
import ../files/transfer { download }
import ../navigation
import ../parts/clicks { is_first_click }
import ../parts/words
import ../rules/agenda { Step, blocks }
import ../rules/credit { Credit, Repair }
import ../rules/list_commands { discard_list, keep_list, mark_all_taken, rule_out }
import ../rules/marking
import ../rules/named { NamedSofa }
import ../rules/planner { Plan }
import ../rules/running_order { groups_by_sofa }
import ../rules/standing { Standing, standings }
import ../sketch/sketch { Sketch }
import ../store
import ./spreadsheet

pub view ShootList(plan: Plan) {
  live by_sofa = groups_by_sofa(plan.day.studio)
  live by_slot = standings(plan, store.catalog)

  <section class="shoot-list">
    <header class="caption">
      <hgroup>
        <h3>{store.catalog.name}</h3>
        <small class="muted">
          if @by_sofa {
            "Grouped by sofa, so that each is carried in once."
          } else {
            "Grouped by lighting, so that each is set once."
          }
          " A listing is credited once, to the shot that finishes its repair."
        </small>
      </hgroup>
      <Commands plan={plan}/>
    </header>
    for block in blocks(plan.day) key (block[0].activity, block[0].slot) {
      <ol class="sheet block">
        for at, step in block key at {
          <li class="step" data-activity={step.activity.name}>
            <time>{words.clock(step.start)}</time>
            if step.activity == :shoot {
              <Shooting step={step} credit={plan.credit} standing={@by_slot[step.slot]}/>
            } else {
              <Chore step={step}/>
            }
            <span class="minutes">"{step.minutes} min"</span>
          </li>
        }
      </ol>
    }
    <p class="end-of-day">
      <time>{words.clock(plan.day.elapsed())}</time>
      "Finished, with {words.duration(plan.day.studio.available - plan.day.elapsed())} to spare"
    </p>
  </section>
}

view Commands(plan: Plan) {
  live is_kept = store.catalog.kept is not none

  // The crew is only handed a list that has been kept.
  fn keep() -> ignorable Bool {
    seen = copy store.catalog
    store.change(it => keep_list(edit it, seen, plan.day))
  }

  fn keep_or_discard() {
    if @is_kept {
      seen = copy store.catalog
      store.change_and_tell("Discarded the list.", it => discard_list(edit it, seen))
    } else {
      keep()
    }
  }

  fn keep_and_download() {
    if not keep() { return }
    download("shoot-list.csv", "text/csv", spreadsheet.shoot_list(plan, store.catalog))
  }

  fn record() {
    (shots, seen) = (plan.day.shots(), copy store.catalog)
    (question, detail) = question_for(marking.untaken(seen, shots).size)
    if not await dialog.confirm(question, detail: detail, accept: "Mark as taken") { return }
    count = marking.untaken(store.catalog, shots).size
    news = if count == 0 { "Finished the list." } else { "Attached {words.shots(count)}." }
    store.change_and_tell(news, it => mark_all_taken(edit it, seen, shots))
  }

  <div class="row commands">
    <button type="button" class="ghost" on.click={if keep() { Window.print() }}>
      <Icon name={icons.printer}/>"Print"
    </button>
    <button type="button" class="ghost" on.click={keep_and_download()}>
      <Icon name={icons.download}/>"Download"
    </button>
    <button type="button" class="ghost" on.click={if is_first_click(event) { keep_or_discard() }}>
      if @is_kept {
        <Icon name={icons.pin_off}/>"Discard this list"
      } else {
        <Icon name={icons.pin}/>"Keep this list"
      }
    </button>
    <button type="button" class="primary" on.click={await record()}>
      <Icon name={icons.check}/>"Mark all as taken"
    </button>
  </div>
}

fn question_for(untaken: Int) -> (Text, Text) {
  if untaken == 0 {
    return (
      "Mark this list as taken?",
      "Its shots are all attached already. The next day will be planned.",
    )
  }

  (
    "Mark {words.shots(untaken)} as taken?",
    "They'll be attached to their sofas' listings, and the next day will be planned.",
  )
}

view Chore(step: Step) {
  <span class="symbol">
    match step.activity {
      :move => <Icon name={icons.sofa}/>
      :relight => <Icon name={icons.lightbulb}/>
      :rest => <Icon name={icons.coffee}/>
      else => <Icon name={icons.door_open}/>
    }
  </span>
  <div class="work">
    <span class="task">{spreadsheet.instruction(step, store.catalog)}</span>
    if step.activity == :move {
      variant = step.job.shot.variant
      sofa = NamedSofa(variant, store.catalog.range.sofa(variant))

      // Each sofa has its own button, so a press that began beside one can't end beside another.
      <RuleOut key={sofa} sofa={sofa}/>
    }
  </div>
}

view RuleOut(sofa: NamedSofa) {
  fn press(click: PointerEvent) {
    // Taking the focus enters any minutes that are being typed, as a step of their own.
    if browser.event_of(click.handle)?.current_target?.as<HTMLElement>() is some(button) {
      button.focus(prevent_scroll: true)
    }

    await next_draw()
    store.change_and_tell("Planned again without {sofa.title}.", it => rule_out(edit it, sofa))
  }

  // The focus waits for the click, or the list could be planned again under the pointer.
  <button
    type="button"
    class="ghost small commands"
    aria-label="Can't bring {sofa.title}"
    on.mousedown={event.prevent_default()}
    on.click={if is_first_click(event) { await press(event) }}
  >
    "Can't bring it"
  </button>
}

view Shooting(step: Step, credit: Credit, standing: Standing) {
  camera = store.catalog.camera(step.job.shot.camera) else return
  repairs = credit.for_shot(step.slot)

  <Sketch sofa={store.catalog.range.sofa(step.job.shot.variant)} reveals={camera.reveals}/>
  <div class="work">
    <span class="task">{spreadsheet.instruction(step, store.catalog)}</span>
    match standing {
      :taken => <span class="credit taken"><Icon name={icons.check}/>"Taken"</span>
      :unneeded => <span class="credit muted">"No longer helps to repair a listing"</span>
      :helpful if repairs.is_empty() => <span class="credit muted">
        "Counts toward a later shot's repairs"
      </span>
      :helpful => <Repairs repairs={repairs}/>
    }
  </div>
}

view Repairs(repairs: [Repair]) {
  <menus.Popover popup_label="Listings repaired" class="link credit">
    view label() {
      "Repairs {words.listings(repairs.size)} · {words.visits(repairs.sum(it => it.visits))}"
    }
    <ul class="repaired">
      for repair in repairs.sorted_by(it => -it.visits) key repair.listing {
        finding = store.audit.findings.get(repair.listing) else continue
        <li>
          <button type="button" class="link" on.click={navigation.open_row(finding.id)}>
            {finding.sofa.title()}
          </button>
          <span class="muted">{repair.visits.with_commas()}</span>
        </li>
      }
    </ul>
  </menus.Popover>
}
