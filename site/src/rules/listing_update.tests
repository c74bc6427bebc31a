import ./catalog { Catalog }
import ./examples { Few, SmallListing, SmallSofa, cameras, catalog_of }
import ./listing_sheet { apply_sheet, read_sheet }
import ./text_file { FileProblem }

// There are few of these, so that generated shots often share a name.
table Cell | text: Str   | file: Str {
  blank    | ""          | ""
  nameless | "(no file)" | ""
  a        | "a.jpg"     | "a.jpg"
  padded   | " a.jpg "   | "a.jpg"
  capital  | "A.jpg"     | "A.jpg"
  b        | "b.jpg"     | "b.jpg"
  c        | "c.jpg"     | "c.jpg"
}

// Each shot's file name and preview, by its sofa's title and its view.
fn shots_of(catalog: Catalog) -> Map<(Text, Int), (Text, Text?)> {
  var shots = Map<(Text, Int), (Text, Text?)>()
  for listing in catalog.listings() {
    title = catalog.range.sofa(listing.variant).title()
    for it in listing.attachments { shots[(title, it.camera)] = (it.name, it.file) }
  }

  shots
}

test "an import gives the shots, or is refused, just as a plain reading of its cells says" (
  wanted: List<(SmallListing, Cell)>,
  rows: List<(SmallSofa, Few, Cell)>,
) {
  var catalog = catalog_of(wanted.map(it => it.0), []), count = 0
  catalog.change_listings(listing => {
    for edit shot in listing.attachments {
      shot.name = wanted[count].1.file
      shot.file = "preview {count}"
      count += 1
    }
  })

  var text = "Size,Fabric,Legs,Shot for Front,Shot for Side,Shot for Close-up"
  var expected = shots_of(catalog), renamed = List<Text>()
  for sofa in Set.of(rows.map(it => it.0)) {
    names = [sofa.size, sofa.fabric, sofa.legs].map(it => ["A", "B", "C"][it])
    text.add("\n{names.join(",")}")
    for at, camera in cameras {
      cell = rows.first_where(it => it.0 == sofa and it.1 == at)?.2 else Cell.blank
      text.add(",{cell.text}")
      place = (names.join(" · "), camera.id)
      if cell == :nameless and not expected.has(place) { expected[place] = ("", none) }
      if cell.file != "" and expected.get(place)?.0 != cell.file {
        expected[place] = (cell.file, none)
        renamed.push(cell.file)
      }
    }
  }

  sheet = read_sheet(text, cameras)
  if renamed.any(name => expected.count((_, shot) => shot.0 == name) > 1) {
    expect apply_sheet(edit catalog, sheet) fails FileProblem { .. }
  } else {
    apply_sheet(edit catalog, sheet)
    expect shots_of(catalog) == expected and catalog.is_sound()
  }
}
