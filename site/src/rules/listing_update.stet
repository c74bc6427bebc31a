// What one row of an imported sheet does to its sofa's listing.
import ./listing { Listing, Visits }

// Whatever it leaves out stays as it is.
pub data Update { visits: Visits? = none, is_available: Bool? = none }

pub fn Update.apply_to(self, edit listing: Listing) {
  listing.visits = @visits else listing.visits
  listing.is_available = @is_available else listing.is_available
}
