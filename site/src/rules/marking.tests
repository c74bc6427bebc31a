import ./examples { four_sofas }
import ./named { find_shot }
import ./photo_library { record_photo }

fn photograph(edit catalog: Catalog, shot: Shot, name: Str, key: Str) {
  record_photo(edit catalog, find_shot(shot, catalog) else panic("it's here"), name, key)
}

test "a shot is attached to its own sofa alone, even one that can't be brought in" {
  var catalog = four_sofas()
  is_available = each(true, false)
  catalog.change_listings(it => it.is_available = is_available)
  shot = Shot { variant: catalog.listings()[1].variant, camera: catalog.cameras[0].id }
  photograph(edit catalog, shot, "old.jpg", "photo-1")
  photograph(edit catalog, shot, "new.jpg", "photo-2")
  expect catalog.listings().map(it => it.attachments)
    == [[], [Attachment { camera: shot.camera, name: "new.jpg", file: "photo-2" }], [], []]
}

test "recording a day's shots leaves the photos that were there" {
  var catalog = four_sofas()
  catalog.add_camera()
  (front, other) = (catalog.cameras[0].id, catalog.cameras[1].id)
  (first, second) = (catalog.listings()[0].variant, catalog.listings()[1].variant)
  photograph(edit catalog, Shot { variant: first, camera: front }, "a.jpg", "photo-1")
  mark_each_taken(edit catalog, [
    Shot { variant: first, camera: other },
    Shot { variant: second, camera: front },
  ])
  expect catalog.listings()[0].attachments
    == [Attachment { camera: front, name: "a.jpg", file: "photo-1" }, Attachment { camera: other }]
}
