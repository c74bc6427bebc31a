// What `has_recorded` says of the rows holds of the listings too, position by position.
part of marking

pub proof fn listings_gain_their_shots(before: Catalog, after: Catalog, shots: [Shot]) {
  require has_recorded(before, after, shots)
  claim after.listings().size == before.listings().size
  claim every at, listing in before.listings() {
    has_gained(listing, after.listings()[at], shots, before.cameras)
  }

  rows_gain_their_shots(before.nodes, after.nodes, shots, before.cameras)
}

proof fn rows_gain_their_shots(before: [Node], after: [Node], shots: [Shot], cameras: [Camera]) {
  require after.size == before.size
  require every at, node in before {
    match node.content {
      :group(_) => after[at].content == node.content
      :listing(was) => after[at].content is :listing(now) and has_gained(was, now, shots, cameras)
    }
  }

  spec old_listings = before.filter_map(node => node.listing())
  spec new_listings = after.filter_map(node => node.listing())
  claim new_listings.size == old_listings.size
    and every at, listing in old_listings { has_gained(listing, new_listings[at], shots, cameras) }

  if before.size > 0 {
    rows_gain_their_shots(before[..before.size - 1], after[..before.size - 1], shots, cameras)
  }
}
