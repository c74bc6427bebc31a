// What an import did, which is found by comparing the range before it and after.
import ./catalog { Catalog }
import ./listing { Listing }
import ./variant { Feature }

pub data ImportSummary {
  new_listings: Int = 0,
  attached: Int = 0,
  replaced: Int = 0,
  ruled_out: Int = 0,
  allowed: Int = 0,
  // A feature that gained no options has no entry.
  new_options: Map<Feature, List<Text>> = Map(),
}

pub fn summarize(before: Catalog, after: Catalog) -> ImportSummary {
  earlier = Map.of(before.listings(), it => (it.variant, it))
  var summary = ImportSummary {}
  for now in after.listings() {
    if not earlier.has(now.variant) { summary.new_listings += 1 }
    summary.count_changes(earlier.get(now.variant) else Listing { variant: now.variant }, now)
  }

  for feature in Feature.all {
    known = Set.of(before.range.ids(feature))
    added = after.range.choices(feature).filter(it => not known.has(it.id))
    if not added.is_empty() { summary.new_options[feature] = added.map(it => it.name) }
  }

  summary
}

fn ImportSummary.count_changes(edit self, was: Listing, now: Listing) {
  if was.is_available and not now.is_available { @ruled_out += 1 }
  if now.is_available and not was.is_available { @allowed += 1 }
  for attachment in now.attachments {
    match was.attachment(attachment.camera) {
      none => @attached += 1
      some(held) => if held != attachment { @replaced += 1 }
    }
  }
}
