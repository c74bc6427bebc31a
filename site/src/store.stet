// The catalog that's open, which is kept in the browser, and what follows from it.
import storage
import extra/undo
import widgets/toasts
import ./rules/audit { Audit }
import ./rules/catalog { Catalog, Refusal, read_catalog }
import ./rules/listing { Listing }
import ./rules/sample { sample_catalog }

var history = undo.History<Catalog>.new(max_steps: 100)

// Undo would erase another tab's work, so that starts the history afresh.
live saved = storage.slot(
  "catalog",
  sample_catalog(),
  from_text: read_catalog,
  on.outside_change: @history.clear(),
)

pub live catalog = @saved.value
pub live audit = Audit(@catalog)
pub live is_unreadable = @saved.is_unreadable
pub live can_undo = @history.can_undo()
pub live can_redo = @history.can_redo()

// Makes a change as one step that can be undone. If it's refused, none of it is made, and the
// person is told why.
pub fn change(make_change: fn(edit Catalog) fails Refusal) -> ignorable Bool {
  @saved.read_again()
  var changed = copy @saved.value
  make_change(edit changed) catch refusal {
    toasts.show(refusal.message, kind: :error)
    return false
  }

  // A save that couldn't be read back would lose the whole range, and not just this change.
  if not changed.is_sound() { panic("a change keeps the catalog sound") }
  if changed != @saved.value {
    @history.record(@saved.value)
    @saved.set(changed)
  }

  true
}

pub fn change_listing(id: Int, make_change: fn(edit Listing)) {
  change(it => it.change_listing(id, listing => make_change(edit listing)))
}

pub fn undo_change() {
  @saved.read_again()
  var restored = copy @saved.value
  if @history.undo(edit restored) { @saved.set(restored) }
}

pub fn redo_change() {
  @saved.read_again()
  var restored = copy @saved.value
  if @history.redo(edit restored) { @saved.set(restored) }
}

// Tells of the change that has just been made, and offers to take it back.
pub action announce(news: Text) {
  overlap if running

  just_after = copy @catalog
  if not await toasts.show_with_button(news, "Undo", duration: 6s) { return }
  if @catalog == just_after and @can_undo {
    undo_change()
  } else {
    toasts.show("Things have changed since then. Use the arrows at the top to step back.")
  }
}
