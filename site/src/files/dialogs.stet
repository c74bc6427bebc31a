// The dialogs that ask for files.
import uploads
import widgets/dialog
import ../parts/photos
import ../rules/catalog { Catalog }
import ../store
import ./importing { import_listings }
import ./replacing { open_backup }
import ./transfer { read_text }

pub table TextFile | title: Str        | accept: Str      | advice: Str {
  sheet            | "Import listings" | ".csv,.tsv,.txt" | "Choose a CSV file with the columns Size, Fabric and Legs, and any of Visits, Can be brought (Yes or No) and Shot for a view (its file name). Listings that are here are updated, and new ones are added."
  backup           | "Open a backup"   | ".json"          | "Choose a backup that this page saved. It takes the place of the range that's open."
}

// It stays open if the file is refused, so that another can be tried.
pub view TextFileDialog(kind: TextFile, on.close) {
  var problem = ""

  action open_first(files: List<File>) {
    skip if running

    file = files.first() else return
    load(kind, await read_text(file)) catch refused {
      @problem = refused.message
      return
    }

    await on.close()
  }

  <FileDialog
    title={kind.title}
    advice={kind.advice}
    problem={@problem}
    on.dropped={open_first(value)}
    on.close={on.close()}
  >
    <uploads.FileButton
      class="primary"
      accept={kind.accept}
      multiple={false}
      on.files={open_first(value)}
    >
      "Choose a file"
    </uploads.FileButton>
    <span>"or drop it here"</span>
  </FileDialog>
}

fn load(kind: TextFile, text: Str) {
  match kind {
    :sheet => import_listings(text)
    :backup => open_backup(text)
  }
}

// It closes at once, and the page reports on the photos when they've been read.
pub view PhotosDialog(on.close) {
  // The range as it was when the file chooser opened.
  var seen: Catalog? = none

  fn add(files: [File], chosen_in: Catalog) {
    if files.is_empty() { return }
    photos.add_photos(chosen_in, files)
    on.close()
  }

  <FileDialog
    title="Add photos"
    advice="Choose as many photos as you like. Each becomes the preview of the shot that has its file name, so import those names first."
    on.dropped={add(value, store.catalog)}
    on.close={on.close()}
  >
    <uploads.FileButton
      class="primary"
      accept="image/*"
      multiple
      on.click={@seen = store.catalog}
      on.files={add(value, @seen else store.catalog)}
    >
      "Choose photos"
    </uploads.FileButton>
    <span>"or drop them here"</span>
  </FileDialog>
}

// The children go in its drop zone.
view FileDialog(
  title: Str,
  advice: Str,
  children: view(),
  on.dropped: List<File>,
  on.close,
  problem: Str = "",
) {
  <dialog.Dialog aria-label={title} on.close={on.close()}>
    <div class="stack">
      <h2>{title}</h2>
      <p class="muted">{advice}</p>
      <uploads.DropZone class="empty" on.files={on.dropped(value)}>children()</uploads.DropZone>
      if not problem.is_empty() {
        <p class="alert danger" role="alert">"{problem} Nothing was changed."</p>
      }
      <button type="button" on.click={on.close()}>"Cancel"</button>
    </div>
  </dialog.Dialog>
}
