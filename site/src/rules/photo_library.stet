// The shots in a catalog, by the names of their files.
import ./camera { Shot }
import ./catalog { Catalog }
import ./listing { Attachment }

// Ids alone can't tell one shot from another, since another range uses the same ones. So this has
// what the page calls its sofa and its view too.
pub data NamedShot { shot: Shot, sofa: Text, view_name: Text, attachment: Attachment }

pub fn NamedShot.title(self) -> Text { "the {@view_name} of {@sofa}" }

// Shots that have no name are left out.
pub fn shots_by_file(catalog: Catalog) -> Map<Text, List<NamedShot>> {
  var found = Map<Text, List<NamedShot>>()
  for named in named_shots(catalog) {
    name = named.attachment.file_name()
    if not name.is_empty() { found.get_or_insert(name, []).push(named) }
  }

  found
}

fn named_shots(catalog: Catalog) -> List<NamedShot> {
  catalog.listings().flat_map(listing => {
    sofa = catalog.range.sofa(listing.variant).title()
    listing.attachments.map(attachment => NamedShot {
      shot: Shot { variant: listing.variant, camera: attachment.camera },
      sofa,
      view_name: catalog.camera(attachment.camera)?.name else panic("a shot is in a known view"),
      attachment,
    })
  })
}
