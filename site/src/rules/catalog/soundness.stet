// Whether a catalog can be trusted, which is checked whenever one is saved or read.
part of catalog

pub fn Catalog.is_true_to_kept_list(self) -> Bool {
  kept = @kept else return true
  kept.is_true_of(@listings(), @cameras, @studio)
}

// Whether its parts agree with each other. The page's commands keep that so, apart from the kept
// list, which the store checks after each. But a file could have been written by anyone.
pub fn Catalog.is_sound(self) -> Bool {
  // These are what the other rules take for granted.
  claim if result {
    @nodes.all_distinct(it => it.id)
      and @cameras.all_distinct(it => it.id)
      and @listings().all_distinct(it => it.variant)
      and not @cameras.is_empty()
      and @is_true_to_kept_list()
  }

  listings = @listings()
  ids = @nodes.map(it => it.id)
    + @cameras.map(it => it.id)
    + Feature.all.flat_map(feature => @range.choices(feature).map(it => it.id))
  Set.of(ids).size == ids.size
    and ids.all(id => 0 <= id < @next_id)
    and @next_id < 1 << 50
    and not @cameras.is_empty()
    and Set.of(@levels).size == @levels.size
    and listings.size <= max_listings
    and Set.of(listings.map(it => it.variant)).size == listings.size
    and listings.all(listing => @can_hold(listing))
    and outline.find_trails(@nodes) is not none
    and @is_true_to_kept_list()
}

fn Catalog.can_hold(self, listing: Listing) -> Bool {
  @range.positions(listing.variant) is not none
    and listing.attachments.all(it => @camera(it.camera) is not none)
    and Set.of(listing.attachments.map(it => it.camera)).size == listing.attachments.size
}

pub fn read_catalog(text: Str) -> Catalog? {
  claim if result is some(catalog) { catalog.is_sound() }

  catalog = try json.try_decode<Catalog>(text)
  if catalog.is_sound() { catalog } else { none }
}
