// The shots in a catalog by the names of their files, and which photo belongs to which.
import unicode
import ./camera { Shot }
import ./catalog { Catalog, Refusal }
import ./listing { Attachment, Listing }
import ./marking { has_recorded, holds_nothing_new_but }
import ./named { NamedShot, NamedSofa }
import ./outline { Node }

pub data AttachedShot { named: NamedShot, attachment: Attachment }

pub fn AttachedShot.shot(self) -> Shot { @named.shot() }

// The shot is attached, and this is the name of its file.
pub spec fn is_filed_as(name: Str, shot: Shot, catalog: Catalog) -> Bool {
  name != "" and any listing in catalog.listings() {
    listing.variant == shot.variant
      and listing.attachments.any(it => it.camera == shot.camera and it.file_name() == name)
  }
}

// One file can't show two sofas, so a shot may have a name only if it has it already, or none does.
pub spec fn is_free_for(name: Str, shot: Shot, catalog: Catalog) -> Bool {
  is_filed_as(name, shot, catalog) or every other: Shot { not is_filed_as(name, other, catalog) }
}

// Any two shots that share a file name afterward both had it before.
pub spec fn shares_no_new_name(before: Catalog, after: Catalog) -> Bool {
  every name: Text {
    every one: Shot {
      every other: Shot {
        if one != other and is_filed_as(name, one, after) and is_filed_as(name, other, after) {
          is_filed_as(name, one, before)
        }
      }
    }
  }
}

spec fn is_shot_called(name: Str, attached: AttachedShot, shots: [AttachedShot]) -> Bool {
  name != "" and shots.has(attached) and attached.attachment.file_name() == name
}

// Shots that have no name are left out.
pub fn shots_by_file(catalog: Catalog) -> Map<Text, List<AttachedShot>> {
  claim every name: Text {
    every attached: AttachedShot {
      (result.has(name) and result[name].has(attached))
        == is_shot_called(name, attached, attached_shots(catalog))
    }
  }

  claim every name: Text {
    every shot: Shot {
      (result.has(name) and result[name].any(it => it.shot() == shot))
        == is_filed_as(name, shot, catalog)
    }
  }

  shots = attached_shots(catalog)
  var found = Map<Text, List<AttachedShot>>()
  for done, attached in shots {
    invariant every file: Text {
      every other: AttachedShot {
        (found.has(file) and found[file].has(other)) == is_shot_called(file, other, shots[..done])
      }
    }

    name = attached.attachment.file_name()
    if not name.is_empty() { found.get_or_insert(name, []).push(attached) }
  }

  found
}

fn attached_shots(catalog: Catalog) -> List<AttachedShot> {
  claim every name: Text {
    every shot: Shot {
      is_filed_as(name, shot, catalog)
        == (name != ""
          and result.any(it => it.shot() == shot and it.attachment.file_name() == name))
    }
  }

  catalog.listings().flat_map(listing => {
    sofa = NamedSofa(listing.variant, catalog.range.sofa(listing.variant))
    listing.attachments.map(attachment => {
      camera = catalog.camera(attachment.camera) else panic("a shot is in a known view")
      AttachedShot { named: NamedShot(sofa, camera), attachment }
    })
  })
}

// It's looked up by its file's name, which no other shot may have taken meanwhile.
fn AttachedShot.is_still_in(self, by_file: Map<Text, List<AttachedShot>>) -> Bool {
  by_file.get(@attachment.file_name()) is some([only]) and only == self
}

// A photo was refused, since this other shot has its file name.
pub data NameTaken { holder: NamedShot }

// Makes the photo that's stored under `key` the shot that was chosen, in place of any that's there.
// This is the only way to attach a photo, and all of its guards are here.
pub fn record_photo(edit catalog: Catalog, chosen: NamedShot, name: Str, key: Str) {
  spec photo = Attachment { camera: chosen.camera, name, file: key }

  // Reading a photo takes time, so its shot is checked in the very catalog that it's attached to.
  claim succeeds
    == (chosen.is_still_in(old catalog)
      and is_free_for(unicode.trim(name), chosen.shot(), old catalog))
  claim if succeeds {
    has_recorded(old catalog, catalog, [chosen.shot()])
  } else {
    catalog == old catalog
  }

  // No other shot gets a name or a photo, and no two come to share a name.
  claim holds_nothing_new_but(chosen.sofa.variant, photo, old catalog, catalog)
  claim shares_no_new_name(old catalog, catalog)

  if not chosen.is_still_in(catalog) { fail Refusal.too_late_to_attach }
  shot = chosen.shot()
  if shots_by_file(catalog).get(unicode.trim(name)) is some(holders)
      and holders.all(it => it.shot() != shot)
      and holders.first() is some(holder) {
    prove is_filed_as(unicode.trim(name), holder.shot(), catalog)
    fail NameTaken { holder: holder.named }
  }

  set_photo(edit catalog, shot, name, key)
}

fn set_photo(edit catalog: Catalog, shot: Shot, name: Str, key: Str) {
  spec photo = Attachment { camera: shot.camera, name, file: key }
  proved require catalog.camera(shot.camera) is not none
  claim has_recorded(old catalog, catalog, [shot])
  claim holds_nothing_new_but(shot.variant, photo, old catalog, catalog)

  attachment = Attachment { camera: shot.camera, name, file: key }
  catalog.change_listings(it => if it.variant == shot.variant { it.attach(attachment) })
}

// Why a photo wasn't added.
pub table Skip  | reason: Str {
  unreadable    | "It isn't a picture that this browser can read."
  no_room       | "This browser has no room to keep it."
  no_shot       | "No shot has that file name."
  several_shots | "Several shots have that file name."
  chosen_twice  | "Another of the chosen files has that name."
  shot_changed  | "Its shot changed while the photos were being read."
}

pub type Match = found(AttachedShot) | skipped(Skip)

// The shot that each of the chosen files is for.
pub fn match_files(catalog: Catalog, names: [Text]) -> List<Match> {
  by_file = shots_by_file(catalog)
  var times_chosen = Map<Text, Int>()
  for name in names { times_chosen.get_or_insert(unicode.trim(name), 0) += 1 }
  names.map(name => {
    holders = by_file.get(unicode.trim(name)) else return :skipped(:no_shot)
    [only] = holders else return :skipped(:several_shots)
    if times_chosen[unicode.trim(name)] > 1 { :skipped(:chosen_twice) } else { :found(only) }
  })
}

// A photo that has been stored under `key`, and its shot as that was when the photo was chosen.
pub data Preview { target: AttachedShot, key: Text }

// Each shot has a preview that was meant for it, or if there's none is as it was.
spec fn has_previews(was: Listing, now: Listing, previews: [Preview]) -> Bool {
  now == Listing { ..was, attachments: now.attachments }
    and now.attachments.size == was.attachments.size
    and every at, held in was.attachments {
      spec shot = Shot { variant: was.variant, camera: held.camera }
      if previews.all(it => it.target.shot() != shot) {
        now.attachments[at] == held
      } else {
        any preview in previews {
          preview.target.shot() == shot
            and now.attachments[at] == Attachment { ..held, file: preview.key }
        }
      }
    }
}

// Every listing has its previews, and nothing else in the catalog has changed.
spec fn has_added(before: Catalog, after: Catalog, previews: [Preview]) -> Bool {
  after == Catalog { ..before, nodes: after.nodes }
    and after.nodes.size == before.nodes.size
    and every at, node in before.nodes {
      after.nodes[at] == Node { ..node, content: after.nodes[at].content } and match node.content {
        :group(_) => after.nodes[at].content == node.content
        :listing(was) =>
          after.nodes[at].content is :listing(now) and has_previews(was, now, previews)
      }
    }
}

pub data Batch { added: List<Preview>, late: List<Preview> }

// Gives each preview to its shot, unless that has changed.
pub fn add_previews(edit catalog: Catalog, previews: [Preview]) -> Batch {
  claim has_added(old catalog, catalog, result.added)
  claim every preview: Preview {
    previews.has(preview) == (result.added.has(preview) or result.late.has(preview))
  }

  // A preview is added only if its shot is just as it was, and no other has its name.
  claim every preview in result.added {
    spec target = preview.target
    every attached: AttachedShot {
      is_shot_called(target.attachment.file_name(), attached, attached_shots(old catalog))
        == (attached == target)
    }
  }

  by_file = shots_by_file(catalog)
  added = previews.filter(it => it.target.is_still_in(by_file))
  set_previews(edit catalog, added)
  Batch { added, late: previews.filter(it => not it.target.is_still_in(by_file)) }
}

fn set_previews(edit catalog: Catalog, previews: [Preview]) {
  claim has_added(old catalog, catalog, previews)

  keys = Map.of(previews, it => (it.target.shot(), it.key))
  catalog.change_listings(listing => {
    variant = listing.variant
    for edit attachment in listing.attachments {
      if keys.get(Shot { variant, camera: attachment.camera }) is some(key) {
        attachment.file = key
      }
    }
  })
}
