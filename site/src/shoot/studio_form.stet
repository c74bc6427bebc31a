// How long the studio is booked for, how long its chores take, and the crew's break.
import ../parts/words
import ../rules/timetable { Minutes }
import ../store

live studio = store.catalog.studio

pub view StudioForm() {
  <aside class="sheet studio">
    <h2>"The studio day"</h2>
    <DayLength/>
    <MinutesField
      label="Available"
      hint="The whole booking"
      minutes={@studio.available}
      on.change={store.change(it => it.studio.available = value)}
    />
    <MinutesField
      label="Setup"
      hint="Once, at the start"
      minutes={@studio.setup}
      on.change={store.change(it => it.studio.setup = value)}
    />
    <MinutesField
      label="Furniture move"
      hint="Each sofa carried in"
      minutes={@studio.move}
      on.change={store.change(it => it.studio.move = value)}
    />
    <MinutesField
      label="Lighting change"
      hint="Each time the lights are set"
      minutes={@studio.relight}
      on.change={store.change(it => it.studio.relight = value)}
    />
    <MinutesField
      label="Break"
      hint="Its length, or 0 for none"
      minutes={@studio.break_minutes}
      on.change={store.change(it => it.studio.break_minutes = value)}
    />
    <MinutesField
      label="Break by"
      hint="Its latest start, from 0:00"
      minutes={@studio.break_by}
      on.change={store.change(it => it.studio.break_by = value)}
    />
    <AwaySofas/>
  </aside>
}

// Planning waits until the slider is let go, so that a drag is smooth and is one step to undo.
view DayLength() {
  var dragged: Minutes? = none
  live shown: Minutes = @dragged else @studio.available

  <div class="length">
    <strong>{words.duration(@shown)}</strong>
    <input
      type="range"
      aria-label="Length of the day"
      min="0"
      max="1440"
      step="15"
      value={@shown}
      on.input={@dragged = value}
      on.change={
        @dragged = none
        store.change(it => it.studio.available = value)
      }
      on.blur={@dragged = none}
    />
  </div>
}

view MinutesField(label: Str, hint: Str, minutes: Minutes, on.change: Minutes) {
  <label class="minutes">
    <span>{label}<small>{hint}</small></span>
    <span class="input">
      <input
        inputmode="numeric"
        aria-label="{label} minutes"
        value={minutes}
        on.change={on.change(value)}
      />
      "min"
    </span>
  </label>
}

view AwaySofas() {
  live away = store.audit.findings.filter(it => not it.listing.is_available)

  if not @away.is_empty() {
    <details>
      <summary>"{words.counted(@away.size, "sofa")} can't be brought in"</summary>
      <ul tabindex="-1">
        for finding in @away {
          title = finding.sofa.title()
          <li>
            <span>{title}</span>
            <button
              type="button"
              class="small"
              aria-label="Allow {title}"
              on.click={store.change_listing(finding.id, it => it.is_available = true)}
            >
              "Allow"
            </button>
          </li>
        }
      </ul>
    </details>
  }
}
