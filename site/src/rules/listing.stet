// A page in the shop, which sells one variant.
import json { Json }
import ./camera { Shot }
import ./variant { Variant }

// The limit keeps every total far from overflowing.
pub type Visits = Int where 0 <= it <= 999_999_999, "Enter from 0 to 999,999,999 visits."

// A shot that has been taken of a listing's own sofa. `file` is the key of a stored preview.
pub data Attachment is Json { camera: Int, name: Text = "", file: Text? = none }

pub data Listing is Json {
  variant: Variant,
  visits: Visits = 0,
  // Whether there's a sofa like this that could be brought to the studio.
  is_available: Bool = true,
  attachments: List<Attachment> = [],
}

pub fn Listing.shots(self) -> List<Shot> {
  @attachments.map(it => Shot { variant: @variant, camera: it.camera })
}

pub fn Listing.attachment(self, camera: Int) -> Attachment? {
  @attachments.first_where(it => it.camera == camera)
}

// A listing has room for one shot in each view, so this replaces any that's there.
pub fn Listing.attach(edit self, attachment: Attachment) {
  @detach(attachment.camera)
  @attachments.push(attachment)
}

pub fn Listing.detach(edit self, camera: Int) { @attachments.retain(it => it.camera != camera) }

pub fn existing_shots(listings: [Listing]) -> List<Shot> { listings.flat_map(it => it.shots()) }
