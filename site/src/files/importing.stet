// Importing a sheet of listings, and telling of what it did.
import ../parts/reports
import ../parts/words
import ../rules/import_summary { ImportSummary, summarize }
import ../rules/listing_sheet { apply_sheet, read_sheet }
import ../store

pub fn import_listings(text: Str) {
  var summary = ImportSummary {}
  is_imported = store.change_and_describe(it => {
    (before, rows) = (copy it, read_sheet(text, it.cameras))
    apply_sheet(edit it, rows)
    summary = summarize(before, it)
    import_news(rows.size, summary)
  })

  if is_imported and not summary.new_options.is_empty() {
    reports.show(
      "The import added these to the range. Check that they're spelled as you meant.",
      summary.new_options.map((feature, names) => "{feature.label}: {names.join(", ")}"),
    )
  }
}

fn import_news(row_count: Int, summary: ImportSummary) -> Text {
  [
    "Imported {words.listings(row_count)}, with {summary.new_listings.with_commas()} new.",
    "Attached {words.shots(summary.attached)}, and replaced {summary.replaced.with_commas()}.",
    "Ruled out {words.counted(summary.ruled_out, "sofa")}, and allowed {summary.allowed.with_commas()}.",
  ].join(" ")
}
