// What one row of an imported sheet does to its sofa's listing.
import ./listing { Attachment, Listing, Visits }

// The file that a sheet gives for the sofa's own shot in one view. It's empty for "(no file)".
pub data GivenShot { camera: Int, name: Text }

// Whatever it leaves out stays as it is.
pub data Update { visits: Visits? = none, is_available: Bool? = none, shots: List<GivenShot> = [] }

pub fn Update.apply_to(self, edit listing: Listing) {
  listing.visits = @visits else listing.visits
  listing.is_available = @is_available else listing.is_available
  for given in @shots {
    if given.is_news_to(listing) {
      listing.attach(Attachment { camera: given.camera, name: given.name })
    }
  }
}

fn GivenShot.is_news_to(self, listing: Listing) -> Bool {
  held = listing.attachment(@camera) else return true
  not @name.is_empty() and @name != held.file_name()
}
