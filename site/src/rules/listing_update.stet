// What the rows of an imported sheet do to their sofas' listings.
import ./catalog { Catalog }
import ./listing { Attachment, Listing, Visits }
import ./variant { Variant }

// The file that a sheet gives for the sofa's own shot in one view. It's empty for "(no file)".
pub data GivenShot { camera: Int, name: Text }

// Whatever it leaves out stays as it is.
pub data Update { visits: Visits? = none, is_available: Bool? = none, shots: List<GivenShot> = [] }

// It gives no other name for this shot.
spec fn Update.spares(self, held: Attachment) -> Bool {
  every given in @shots {
    if given.camera == held.camera { given.name == "" or given.name == held.file_name() }
  }
}

// It only says what the listing already has, as a row of an export does.
spec fn Update.repeats(self, listing: Listing) -> Bool {
  (@visits else listing.visits) == listing.visits
    and (@is_available else listing.is_available) == listing.is_available
    and listing.attachments.all(it => @spares(it))
    and every given in @shots { listing.attachments.any(it => it.camera == given.camera) }
}

// The listing has all that the update gives, and nothing else about it has changed.
spec fn Update.turns(self, was: Listing, now: Listing) -> Bool {
  now.variant == was.variant
    and now.visits == (@visits else was.visits)
    and now.is_available == (@is_available else was.is_available)
    // No shot is detached, and each one that's given is attached.
    and every camera: Int {
      now.attachments.any(it => it.camera == camera)
        == (was.attachments.any(it => it.camera == camera) or @shots.any(it => it.camera == camera))
    }
    // Any that's new or replaced has the name that was given, and no preview.
    and every held in now.attachments {
      was.attachments.has(held)
        or (held.file is none and @shots.has(GivenShot { camera: held.camera, name: held.name }))
    }
    // One that's given no other name keeps its name and its preview.
    and every held in was.attachments {
      if was.attachments.all(it => it.camera != held.camera or @spares(it)) {
        now.attachments.has(held)
      }
    }
}

// Adds the listings that are new, and gives each its own sofa's update.
pub fn apply_updates(edit catalog: Catalog, updates: Map<Variant, Update>) {
  spec before = old catalog
  claim catalog == Catalog { ..before, nodes: catalog.nodes, next_id: catalog.next_id }
  claim catalog.nodes.size >= before.nodes.size

  // The rows that were there stay where they were, and the others start with no shots.
  claim if succeeds {
    every at, node in before.nodes {
      if node.content is :listing(was) {
        catalog.nodes[at].content is :listing(now)
          and (updates.get(was.variant) else Update {}).turns(was, now)
      }
    }
  }

  claim if succeeds {
    every at in before.nodes.size..catalog.nodes.size {
      if catalog.nodes[at].content is :listing(now) {
        updates.get(now.variant) is some(update)
          and update.turns(Listing { variant: now.variant }, now)
      }
    }
  }

  // Rows that only repeat what's there change nothing, previews included.
  claim if updates.keys().all(variant => before.listings().any(it => it.variant == variant))
      and before.listings().all(it => (updates.get(it.variant) else Update {}).repeats(it)) {
    succeeds and catalog == before
  }

  _ = catalog.add_listings(updates.keys())
  catalog.change_listings(listing => {
    if updates.get(listing.variant) is some(update) { update.apply_to(edit listing) }
  })
}

fn Update.apply_to(self, edit listing: Listing) {
  claim @turns(old listing, listing)
  claim if @repeats(old listing) { listing == old listing }

  listing.visits = @visits else listing.visits
  listing.is_available = @is_available else listing.is_available
  spec start = listing
  for done, given in @shots {
    invariant every camera: Int {
      listing.attachments.any(it => it.camera == camera)
        == (start.attachments.any(it => it.camera == camera)
          or @shots[..done].any(it => it.camera == camera))
    }

    invariant every held in start.attachments {
      if start.attachments.all(it => it.camera != held.camera or @spares(it)) {
        listing.attachments.has(held)
          and listing.attachments.all(it => it.camera != held.camera or start.attachments.has(it))
      }
    }

    if given.is_news_to(listing) {
      listing.attach(Attachment { camera: given.camera, name: given.name })
    }
  }
}

fn GivenShot.is_news_to(self, listing: Listing) -> Bool {
  held = listing.attachment(@camera) else return true
  not @name.is_empty() and @name != held.file_name()
}
