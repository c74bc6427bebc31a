// The shots in a catalog by the names of their files, and which photo belongs to which.
import unicode
import ./camera { Shot }
import ./catalog { Catalog }
import ./listing { Attachment }

// Ids alone can't tell one shot from another, since another range uses the same ones. So this has
// what the page calls its sofa and its view too.
pub data NamedShot { shot: Shot, sofa: Text, view_name: Text, attachment: Attachment }

pub fn NamedShot.title(self) -> Text { "the {@view_name} of {@sofa}" }

// Shots that have no name are left out.
pub fn shots_by_file(catalog: Catalog) -> Map<Text, List<NamedShot>> {
  var found = Map<Text, List<NamedShot>>()
  for named in named_shots(catalog) {
    name = named.attachment.file_name()
    if not name.is_empty() { found.get_or_insert(name, []).push(named) }
  }

  found
}

fn named_shots(catalog: Catalog) -> List<NamedShot> {
  catalog.listings().flat_map(listing => {
    sofa = catalog.range.sofa(listing.variant).title()
    listing.attachments.map(attachment => NamedShot {
      shot: Shot { variant: listing.variant, camera: attachment.camera },
      sofa,
      view_name: catalog.camera(attachment.camera)?.name else panic("a shot is in a known view"),
      attachment,
    })
  })
}

// Why a photo wasn't added.
pub table Skip  | reason: Str {
  unreadable    | "It isn't a picture that this browser can read."
  no_room       | "This browser has no room to keep it."
  no_shot       | "No shot has that file name."
  several_shots | "Several shots have that file name."
  chosen_twice  | "Another of the chosen files has that name."
  shot_changed  | "Its shot changed while the photos were being read."
}

pub type Match = found(NamedShot) | skipped(Skip)

// The shot that each of the chosen files is for.
pub fn match_files(catalog: Catalog, names: [Text]) -> List<Match> {
  by_file = shots_by_file(catalog)
  var times_chosen = Map<Text, Int>()
  for name in names { times_chosen.get_or_insert(unicode.trim(name), 0) += 1 }
  names.map(name => {
    holders = by_file.get(unicode.trim(name)) else return :skipped(:no_shot)
    [only] = holders else return :skipped(:several_shots)
    if times_chosen[unicode.trim(name)] > 1 { :skipped(:chosen_twice) } else { :found(only) }
  })
}

// A photo that has been stored under `key`, and its shot as that was when the photo was chosen.
pub data Preview { target: NamedShot, key: Text }

// Gives each preview to its shot, if that's just as it was, and still the only one with its name.
// Returns the others.
pub fn add_previews(edit catalog: Catalog, previews: [Preview]) -> List<Preview> {
  by_file = shots_by_file(catalog)
  keys = Map.of(previews.filter(it => it.is_current(by_file)), it => (it.target.shot, it.key))
  catalog.change_listings(listing => {
    variant = listing.variant
    for edit attachment in listing.attachments {
      if keys.get(Shot { variant, camera: attachment.camera }) is some(key) {
        attachment.file = key
      }
    }
  })

  previews.filter(it => not it.is_current(by_file))
}

fn Preview.is_current(self, by_file: Map<Text, List<NamedShot>>) -> Bool {
  by_file.get(@target.attachment.file_name()) is some([only]) and only == @target
}
