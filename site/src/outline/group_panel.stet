// One group: its name, what can be done with it, and how its listings are doing.
import icons { Icon }
import ../parts/removing
import ../rules/outline
import ../store
import ./add_dialog { AddDialog }
import ./overview { Overview }

pub view GroupPanel(id: Int) {
  var is_adding = false
  live name = store.catalog.node(id)?.group_name() else ""
  live findings = store.audit.under(id)

  fn ungroup() {
    store.change_and_tell("Ungrouped {@name}.", it => outline.ungroup(edit it.nodes, id))
  }

  <div class="row group">
    <input
      id="group-name"
      aria-label="Group name"
      value={@name}
      on.change={store.change(it => it.rename_group(id, value))}
    />
    <button type="button" class="ghost small end" on.click={@is_adding = true}>
      <Icon name={icons.plus}/>"Add variants here"
    </button>
    <button type="button" class="ghost small" on.click={ungroup()}>
      <Icon name={icons.ungroup}/>"Ungroup"
    </button>
    <button type="button" class="ghost small" on.click={removing.remove(@name, :group(id))}>
      <Icon name={icons.trash_2}/>"Remove group"
    </button>
  </div>
  if @is_adding { <AddDialog into={id} on.close={@is_adding = false}/> }
  if store.audit.by_row.get(id) is some(tally) {
    <Overview findings={@findings} tally={tally} is_group/>
  } else {
    <p class="empty">
      "This group has no listings. Drag some into it, and they'll borrow from each other first."
    </p>
  }
}
