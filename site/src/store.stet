// The catalog that's open, which is kept in the browser, and what follows from it.
import storage
import extra/undo
import widgets/toasts
import ./rules/audit { Audit }
import ./rules/catalog { Catalog, Refusal, read_catalog }
import ./rules/listing { Listing }
import ./rules/sample { sample_catalog }

var history = undo.History<Catalog>.new(max_steps: 100)

// Undo would erase another tab's work, so that starts the history afresh.
live saved = storage.slot(
  "catalog",
  sample_catalog(),
  from_text: read_catalog,
  on.outside_change: @history.clear(),
)

pub live catalog = @saved.value
pub live audit = Audit(@catalog)
pub live is_unreadable = @saved.is_unreadable
pub live can_undo = @history.can_undo()
pub live can_redo = @history.can_redo()

// A save that couldn't be read back would lose the whole range, and not just the last change.
type SoundCatalog = Catalog where it.is_sound()

// After a failed save, this tab doesn't hear of the others. `set` would then erase their work.
fn save(next: SoundCatalog) { @saved.change(it => it = next) }

// Makes a change as one step that can be undone. If it's refused, none of it is made, and the
// person is told why. Nor is it made after any other failure, which is left to the caller.
pub fn change<E>(make_change: fn(edit Catalog) fails Refusal | E) -> ignorable Bool fails E {
  @saved.read_again()
  var changed = copy @saved.value
  {
    make_change(edit changed)
    if not changed.is_true_to_kept_list() { fail Refusal.list_is_kept }
  } catch Refusal(refusal) {
    toasts.show(refusal.message, kind: :error)
    return false
  }

  if changed != @saved.value {
    @history.record(@saved.value)
    save(changed)
  }

  true
}

pub fn change_listing(id: Int, make_change: fn(edit Listing)) {
  change(it => it.change_listing(id, listing => make_change(edit listing)))
}

pub fn undo_change() {
  @saved.read_again()
  var restored = copy @saved.value
  if @history.undo(edit restored) { save(restored) }
}

pub fn redo_change() {
  @saved.read_again()
  var restored = copy @saved.value
  if @history.redo(edit restored) { save(restored) }
}

// Makes a change, tells of it, and offers to take it back if it changed anything.
pub fn change_and_tell(news: Str, make_change: fn(edit Catalog) fails Refusal) -> ignorable Bool {
  change_and_describe(it => {
    make_change(edit it)
    news
  })
}

// The same, for news that only the change itself can give.
pub fn change_and_describe<E>(
  make_change: fn(edit Catalog) -> Text fails Refusal | E,
) -> ignorable Bool fails E {
  @saved.read_again()
  before = copy @saved.value
  var news = ""
  if not change(it => news = make_change(edit it)) { return false }
  if @saved.value == before { toasts.show(news) } else { offer_undo(news, before, @saved.value) }
  true
}

action offer_undo(news: Text, before: Catalog, after: Catalog) {
  overlap if running

  if not await toasts.show_with_button(news, "Undo", duration: 6s) { return }
  if @catalog == after and one_step_back() == before {
    undo_change()
  } else {
    toasts.show("Things have changed since then. Use the arrows at the top to step back.")
  }
}

// What Undo would bring back.
fn one_step_back() -> Catalog? {
  var trial = copy @history, restored = copy @catalog
  if trial.undo(edit restored) { restored } else { none }
}
