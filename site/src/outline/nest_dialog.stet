// Rebuilds all the groups from the listings' features, after showing what that would do.
import extra/sortable { Sortable }
import widgets/dialog
import ../rules/audit { Audit }
import ../rules/nesting { Level }
import ../rules/variant { Feature }
import ../store

pub view NestDialog(on.close) {
  var order = store.catalog.levels + Level.all.filter(level => not store.catalog.levels.has(level))
  var ticked = Set.of(store.catalog.levels)
  live levels = @order.filter(level => @ticked.has(level))

  fn nest() {
    chosen = copy @levels
    store.change_and_tell("Nested the listings again.", it => it.nest_by(chosen))
    on.close()
  }

  <dialog.Dialog aria-label="Nest by" on.close={on.close()}>
    <form on.submit={nest()}>
      <h2>"Nest by"</h2>
      <p class="muted">
        "Tick the levels, and drag the outermost to the top. This replaces all of the groups, and decides where new variants go."
      </p>
      <Sortable
        items={@order}
        id={level => Int(level)}
        name={level => Text(level.label)}
        label="Levels"
        by_handle_only
        on.move={value.apply(edit @order, level => Int(level))}
      >
        view row(level) {
          <label>
            <input
              type="checkbox"
              checked={@ticked.has(level)}
              on.change={if checked { @ticked.add(level) } else { _ = @ticked.swap_remove(level) }}
            />
            {level.label}
          </label>
        }
      </Sortable>
      <Effect levels={@levels}/>
      <footer>
        <button type="button" on.click={on.close()}>"Cancel"</button>
        <button class="primary">"Nest"</button>
      </footer>
    </form>
  </dialog.Dialog>
}

fn audit_with(levels: [Level]) -> Audit {
  var trial = copy store.catalog
  trial.nest_by(levels)
  Audit(trial)
}

view Effect(levels: [Level]) {
  live after = audit_with(levels)

  <div class="effect">
    <span class="eyebrow">"Listings that would show the wrong"</span>
    <dl>
      for feature in Feature.all key feature {
        <div>
          <dt>{feature.label}</dt>
          <dd>
            "{store.audit.showing_wrong(feature).with_commas()} → {@after.showing_wrong(feature).with_commas()}"
          </dd>
        </div>
      }
    </dl>
    <small class="muted">
      "Nesting only chooses among wrong pictures. An accurate one is used however far away it is."
    </small>
  </div>
}
