// Marking shots as taken, and what it means for a catalog to have gained a shot.
import ./camera { Camera, Shot }
import ./catalog { Catalog }
import ./listing { Attachment, Listing, existing_shots }
import ./outline { Node }
import ./variant { Variant }

part lemmas/marking

// The listing has gained those of the shots that are of its sofa, in a known view. It has lost
// none, and is otherwise as it was.
pub spec fn has_gained(before: Listing, after: Listing, shots: [Shot], cameras: [Camera]) -> Bool {
  after.variant == before.variant
    and after.visits == before.visits
    and after.is_available == before.is_available
    and every shot: Shot {
      after.has_shot(shot)
        == (before.has_shot(shot)
          or (shots.has(shot)
            and shot.variant == before.variant
            and cameras.any(it => it.id == shot.camera)))
    }
}

// Every listing has gained its shots, and nothing else in the catalog has changed.
pub spec fn has_recorded(before: Catalog, after: Catalog, shots: [Shot]) -> Bool {
  after == Catalog { ..before, nodes: after.nodes }
    and after.nodes.size == before.nodes.size
    and every at, node in before.nodes {
      after.nodes[at].id == node.id
        and after.nodes[at].parent == node.parent
        and match node.content {
          :group(_) => after.nodes[at].content == node.content
          :listing(was) =>
            after.nodes[at].content is :listing(now) and has_gained(was, now, shots, before.cameras)
        }
    }
}

// Apart from this attachment on this sofa, every name and photo was there before.
pub spec fn holds_nothing_new_but(
  sofa: Variant,
  added: Attachment,
  before: Catalog,
  after: Catalog,
) -> Bool {
  every now in after.listings() {
    every held in now.attachments {
      (now.variant == sofa and held == added)
        or before.listings().any(was => was.variant == now.variant and was.attachments.has(held))
    }
  }
}

// Each listing still has every shot that it had, with the same file name and photo.
pub spec fn keeps_photos(before: Catalog, after: Catalog) -> Bool {
  every at, node in before.nodes {
    if node.content is :listing(was) {
      after.nodes.get(at)?.content is some(:listing(now))
        and every kept in was.attachments { now.attachments.has(kept) }
    }
  }
}

// Attaches a shot with no name to its sofa's listing, if that and its view are still here. A shot
// that's already there stays. Photos are attached by `record_photo`.
pub fn mark_taken(edit catalog: Catalog, shot: Shot) {
  claim has_recorded(old catalog, catalog, [shot])
  claim keeps_photos(old catalog, catalog)

  // No shot gets a name or a photo.
  claim holds_nothing_new_but(
    shot.variant,
    Attachment { camera: shot.camera },
    old catalog,
    catalog,
  )

  if catalog.camera(shot.camera) is none { return }
  catalog.change_listings(listing => {
    if listing.variant == shot.variant and listing.attachment(shot.camera) is none {
      listing.attach(Attachment { camera: shot.camera })
    }
  })
}

pub fn mark_each_taken(edit catalog: Catalog, shots: [Shot]) {
  claim has_recorded(old catalog, catalog, shots)
  claim keeps_photos(old catalog, catalog)

  for shot in shots { mark_taken(edit catalog, shot) }
}

// Those of the shots that their sofas don't have yet.
pub fn untaken(catalog: Catalog, shots: [Shot]) -> List<Shot> {
  claim every shot: Shot {
    result.has(shot) == (shots.has(shot) and not catalog.listings().any(it => it.has_shot(shot)))
  }

  taken = Set.of(existing_shots(catalog.listings()))
  shots.filter(shot => not taken.has(shot))
}
