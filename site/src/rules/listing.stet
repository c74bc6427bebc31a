// A page in the shop, which sells one variant.
import json { Json }
import unicode
import ./camera { Camera, Shot, is_shown_truly }
import ./variant { Variant, is_accurate }

// The limit keeps every total far from overflowing.
pub type Visits = Int where 0 <= it <= 999_999_999, "Enter from 0 to 999,999,999 visits."

// A shot that has been taken of a listing's own sofa. `file` is the key of a stored preview.
pub data Attachment is Json { camera: Int, name: Text = "", file: Text? = none }

// A photo's own name may have spaces around it, which a name in a sheet can't.
pub fn Attachment.file_name(self) -> Text { unicode.trim(@name) }

pub data Listing is Json {
  variant: Variant,
  visits: Visits = 0,
  // Whether there's a sofa like this that could be brought to the studio.
  is_available: Bool = true,
  attachments: List<Attachment> = [],
}

// A shot counts whether or not its sofa could be brought in again.
pub spec fn Listing.has_shot(self, shot: Shot) -> Bool {
  shot.variant == @variant and @attachments.any(it => it.camera == shot.camera)
}

pub fn Listing.shots(self) -> List<Shot> {
  claim every shot: Shot { result.has(shot) == @has_shot(shot) }

  @attachments.map(it => Shot { variant: @variant, camera: it.camera })
}

pub fn Listing.attachment(self, camera: Int) -> Attachment? {
  @attachments.first_where(it => it.camera == camera)
}

// A listing has room for one shot in each view, so this replaces any that's there.
pub fn Listing.attach(edit self, attachment: Attachment) {
  claim self == Listing { ..old self, attachments: @attachments }
  claim every kept: Attachment {
    @attachments.has(kept)
      == (kept == attachment or (kept.camera != attachment.camera and (old @attachments).has(kept)))
  }

  @detach(attachment.camera)
  @attachments.push(attachment)
}

pub fn Listing.detach(edit self, camera: Int) { @attachments.retain(it => it.camera != camera) }

pub fn existing_shots(listings: [Listing]) -> List<Shot> {
  claim every shot: Shot { result.has(shot) == listings.any(it => it.has_shot(shot)) }

  listings.flat_map(it => it.shots())
}

// Some listing has a shot in this view that tells the truth about `sold`.
pub spec fn is_pictured(sold: Variant, camera: Camera, listings: [Listing]) -> Bool {
  any owner in listings {
    owner.has_shot(Shot { variant: owner.variant, camera: camera.id })
      and is_accurate(camera.reveals, owner.variant, sold)
  }
}

pub spec fn is_fully_pictured(sold: Variant, cameras: [Camera], listings: [Listing]) -> Bool {
  every camera in cameras { is_pictured(sold, camera, listings) }
}

// Any list of the listings' shots gives the same verdict, whatever its order.
pub proof fn their_shots_decide(
  sold: Variant,
  cameras: [Camera],
  shots: [Shot],
  listings: [Listing],
) {
  require every shot: Shot { shots.has(shot) == listings.any(it => it.has_shot(shot)) }
  claim is_shown_truly(sold, cameras, shots) == is_fully_pictured(sold, cameras, listings)
}
