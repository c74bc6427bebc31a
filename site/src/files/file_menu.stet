// Getting a range into and out of the browser.
import icons { Icon }
import json
import uploads
import widgets/dialog
import widgets/menus { Menu, MenuItem }
import ../navigation
import ../parts/photos
import ../parts/reports
import ../parts/words
import ../rules/catalog { Catalog, empty_catalog, read_catalog }
import ../rules/import_summary { ImportSummary, summarize }
import ../rules/listing_sheet { apply_sheet, read_sheet, write_sheet }
import ../rules/picture_sheet { write_pictures }
import ../rules/sample { sample_catalog }
import ../rules/text_file { FileProblem }
import ../store
import ./transfer { download, read_text }

table Source | title: Str        | accept: Str      | advice: Str {
  sheet      | "Import listings" | ".csv,.tsv,.txt" | "Choose a CSV file with the columns Size, Fabric and Legs, and any of Visits, Can be brought (Yes or No) and Shot for a view (its file name). Listings that are here are updated, and new ones are added."
  photos     | "Add photos"      | "image/*"        | "Choose as many photos as you like. Each becomes the preview of the shot that has its file name, so import those names first."
  backup     | "Open a backup"   | ".json"          | "Choose a backup that this page saved. It takes the place of the range that's open."
}

fn replace_catalog(next: Catalog, news: Str) {
  store.change_and_tell(news, it => it = next)
  navigation.open_row(none)
}

action start_over(next: Catalog, news: Text) {
  skip if running

  detail =
    "Undo can bring it back until this page is closed. To keep it for longer, save a backup first."
  if await dialog.confirm(
    "Replace {store.catalog.name}?",
    detail: detail,
    accept: "Replace",
    is_destructive: true,
  ) {
    replace_catalog(next, news)
  }
}

pub view FileMenu() {
  var opening: Source? = none

  <Menu class="ghost">
    view label() { "File"<Icon name={icons.chevron_down}/> }
    <MenuItem on.click={@opening = :sheet}>"Import listings…"</MenuItem>
    <MenuItem on.click={@opening = :photos}>"Add photos…"</MenuItem>
    <MenuItem
      on.click={download("listings.csv", "text/csv", write_sheet(store.catalog, store.audit))}
    >
      "Export listings"
    </MenuItem>
    <MenuItem on.click={download("pictures.csv", "text/csv", write_pictures(store.catalog))}>
      "Export pictures"
    </MenuItem>
    <hr/>
    <MenuItem on.click={@opening = :backup}>"Open a backup…"</MenuItem>
    <MenuItem
      on.click={download(
        "{store.catalog.name}.json",
        "application/json",
        json.encode(store.catalog),
      )}
    >
      "Save a backup"
    </MenuItem>
    <hr/>
    <MenuItem on.click={start_over(empty_catalog(), "Started an empty range.")}>
      "Start an empty range"
    </MenuItem>
    <MenuItem on.click={start_over(sample_catalog(), "Loaded the sample.")}>
      "Load the sample"
    </MenuItem>
  </Menu>
  if @opening is some(source) { <OpenDialog source={source} on.close={@opening = none}/> }
}

view OpenDialog(source: Source, on.close) {
  var problem = ""

  // The range as it was when the file chooser opened.
  var seen: Catalog? = none

  fn choose(files: [File], chosen_in: Catalog) {
    first = files.first() else return
    if source != :photos { return open(first) }
    photos.add_photos(chosen_in, files)
    on.close()
  }

  action open(file: File) {
    skip if running

    load(source, await read_text(file)) catch refused {
      @problem = refused.message
      return
    }

    await on.close()
  }

  <dialog.Dialog aria-label={source.title} on.close={on.close()}>
    <div class="stack">
      <h2>{source.title}</h2>
      <p class="muted">{source.advice}</p>
      <uploads.DropZone class="empty" on.files={choose(value, store.catalog)}>
        <uploads.FileButton
          class="primary"
          accept={source.accept}
          multiple={source == :photos}
          on.click={@seen = store.catalog}
          on.files={choose(value, @seen else store.catalog)}
        >
          if source == :photos { "Choose photos" } else { "Choose a file" }
        </uploads.FileButton>
        <span>
          if source == :photos { "or drop them here" } else { "or drop it here" }
        </span>
      </uploads.DropZone>
      if not @problem.is_empty() {
        <p class="alert danger" role="alert">"{@problem} Nothing was changed."</p>
      }
      <button type="button" on.click={on.close()}>"Cancel"</button>
    </div>
  </dialog.Dialog>
}

fn load(source: Source, text: Str) {
  match source {
    :backup => {
      opened = read_catalog(text)
        else fail FileProblem { message: "That isn't a backup from this page." }
      replace_catalog(opened, "Opened {opened.name}.")
    }
    :sheet => import_listings(text)
    :photos => panic("photos aren't read as text")
  }
}

fn import_listings(text: Str) {
  var summary = ImportSummary {}
  is_imported = store.change_and_describe(it => {
    (before, rows) = (copy it, read_sheet(text, it.cameras))
    apply_sheet(edit it, rows)
    summary = summarize(before, it)
    import_news(rows.size, summary)
  })

  if is_imported and not summary.new_options.is_empty() {
    reports.show(
      "The import added these to the range. Check that they're spelled as you meant.",
      summary.new_options.map((feature, names) => "{feature.label}: {names.join(", ")}"),
    )
  }
}

fn import_news(row_count: Int, summary: ImportSummary) -> Text {
  [
    "Imported {words.listings(row_count)}, with {summary.new_listings.with_commas()} new.",
    "Attached {words.shots(summary.attached)}, and replaced {summary.replaced.with_commas()}.",
    "Ruled out {words.counted(summary.ruled_out, "sofa")}, and allowed {summary.allowed.with_commas()}.",
  ].join(" ")
}
