import ./catalog { empty_catalog }
import ./examples { Few, SmallListing, cameras, catalog_of, front, side }
import ./import_summary { summarize }
import ./sample { sample_catalog }

const heading = "Size,Fabric,Legs,Visits\n"

fn import_into(edit catalog: Catalog, text: Str) {
  apply_sheet(edit catalog, read_sheet(text, catalog.cameras))
}

fn problem_in(text: Str) -> Text {
  _ = read_sheet(text, cameras) catch problem { return problem.message }
  "none"
}

test "columns are found by name, whatever the separator and the capitals" {
  expect read_sheet(
    "SKU; VISITS ;legs;fabric;size\r\n9;1,200;Oak; Moss ;Small\r\n;;;;\r\n",
    cameras,
  )
    == [
      SheetRow {
        number: 2,
        size: "Small",
        fabric: "Moss",
        legs: "Oak",
        update: Update { visits: 1200 },
      },
    ]
}

test "a sheet needs the three features, and something to say about them" {
  expect problem_in(each("", "Size,Fabric,Legs\nS,Moss,Oak", "Size,Fabric,Visits,Can be brought"))
    == "The first row needs the columns Size, Fabric and Legs, and at least one of Visits, Can be brought and Shot for a view."
}

test "a column that's read can't be given twice, and one that's ignored can" {
  column = each("Size", "Visits", "VISITS", "can be brought", "Shot for Front", "SHOT FOR  Front")
  expect problem_in("Size,Fabric,Legs,Visits,Can be brought,Shot for Front, {column}")
    == "The column {column} is given twice."
  expect problem_in("Size,Fabric,Legs,Visits,Note,Note\nS,Moss,Oak,1,a,b") == "none"
}

test "a row with too few cells or too many is refused" {
  expect problem_in("{heading}S,Moss,Oak{each("", ",1,2")}")
    == "That isn't a CSV file: a row has a different number of cells than the header, on line 2"
}

test "Can be brought is Yes, No or blank, and without Visits the visits stay" {
  var catalog = empty_catalog()
  import_into(edit catalog, "{heading}S,Moss,Oak,1\nL,Moss,Oak,2")
  brought = "Size,Fabric,Legs,Can be brought\n"
  import_into(edit catalog, "{brought}S,Moss,Oak,no\nL,Moss,Oak, NO \nM,Moss,Oak,")
  import_into(edit catalog, "{brought}S,Moss,Oak, \nL,Moss,Oak,yEs")
  expect catalog.listings().map(it => (Int(it.visits), it.is_available))
    == [(1, false), (2, true), (0, true)]
  expect problem_in("{brought}S,Moss,Oak,{each("Maybe", "Y", "0", "true")}")
    == "Row 2 needs Yes, No or nothing under Can be brought."
}

test "a Shot column needs a view's exact name" {
  column = each("Shot for Back", "Shot for front", "Shot for")
  expect problem_in("Size,Fabric,Legs,Visits,{column}")
    == "The column {column} isn't for a view in this range."
  expect problem_in("Size,Fabric,Legs,Shot for Side,Shot format") == "none"
}

test "file names are trimmed, and a blank gives no shot" {
  text = "Size,Fabric,Legs,Shot for Side,Shot for Close-up,Shot for Front\nS,Moss,Oak, A b.JPG , ,(no file)"
  expect read_sheet(text, cameras)[0].update.shots
    == [GivenShot { camera: side.id, name: "A b.JPG" }, GivenShot { camera: front.id, name: "" }]
}

test "a bad row is named" {
  expect problem_in("{heading}S,,Oak,1") == "Row 2 has nothing under fabric."
  expect problem_in("{heading}S,Moss,Oak,1\ns,MOSS,Oak,2") == "Row 3 repeats an earlier variant."
  visits = each("-1", "1.5", "\"1,5\"", "many", "1000000000")
  expect problem_in("{heading}S,Moss,Oak,{visits}") == "Row 2 needs a whole number of visits."
}

test "an import updates the listings that it names, adds new ones and leaves the rest" {
  var catalog = empty_catalog()
  import_into(edit catalog, "{heading}S,Moss,Oak,1\nL,Moss,Oak,2")
  rows = read_sheet("{heading}l,moss,oak,20\nL,Rust,Oak,30", catalog.cameras)
  before = copy catalog
  apply_sheet(edit catalog, rows)
  expect summarize(before, catalog).new_listings == 1
  expect catalog.listings().map(it => (catalog.range.sofa(it.variant).title(), it.visits))
    == [("S · Moss · Oak", 1), ("L · Moss · Oak", 20), ("L · Rust · Oak", 30)]
  expect catalog.is_sound()
}

test "importing what was exported changes nothing" {
  var catalog = sample_catalog()
  catalog.rename_option(
    :fabric,
    catalog.range.fabrics[0].id,
    each("=1+1", "Moss, \"deep\"", "'Tis"),
  )
  before = copy catalog
  import_into(edit catalog, write_sheet(before, Audit(before)))
  expect catalog == before
}

test "an export can be imported when two views' names differ only in their capitals" {
  var catalog = sample_catalog()
  catalog.rename_camera(catalog.cameras[1].id, "room view")
  expect read_sheet(write_sheet(catalog, Audit(catalog)), catalog.cameras).size == 360
}

test "an export can be imported when its names have more of another separator than it has commas" {
  var catalog = sample_catalog()
  mark = each("|", ";")
  for at, camera in copy catalog.cameras {
    catalog.rename_camera(camera.id, "View {mark} {at} {mark} wide {mark} lit")
  }

  for size in copy catalog.range.sizes {
    catalog.rename_option(:size, size.id, "{size.name} {mark} deep")
  }

  expect read_sheet(write_sheet(catalog, Audit(catalog)), catalog.cameras).size == 360
}

// Names are made of these, so that they're often alike, and have what a spreadsheet finds special.
table Piece  | text: Str {
  small      | "a"
  capital    | "A"
  accent     | "É"
  space      | " "
  comma      | ","
  semicolon  | ";"
  bar        | "|"
  tab        | "\t"
  quote      | "\""
  apostrophe | "'"
  equals     | "="
  minus      | "-"
  digit      | "1"
  at_sign    | "@"
  new_line   | "\n"
  return_key | "\r"
  wide_space | "\u{a0}"
  nameless   | "(no file)"
}

type Name = (Piece, Piece?, Piece?)

fn spell(name: Name) -> Text { "{name.0.text}{name.1?.text else ""}{name.2?.text else ""}" }

fn oddly_named(wanted: [SmallListing], names: [Name]) -> Catalog {
  var catalog = catalog_of(wanted, [])
  for at, name in names.map(spell) {
    feature = Feature.all[at % 3]
    catalog.rename_option(feature, catalog.range.ids(feature)[at / 3 % 3], name) catch _ {}
    catalog.rename_camera(catalog.cameras[at % 3].id, name) catch _ {}
  }

  catalog
}

test "whatever the options and views are called, an export brings back every listing's visits" (
  wanted: List<SmallListing>,
  names: List<Name>,
) {
  catalog = oddly_named(wanted, names)
  var restored = copy catalog
  restored.change_listings(it => it.visits = 1000)
  import_into(edit restored, write_sheet(catalog, Audit(catalog)))
  expect restored == catalog
}

test "an export brings back the shots without names, and the sofas that can't be brought" (
  wanted: List<SmallListing>,
) {
  catalog = catalog_of(wanted, [])
  var restored = copy catalog
  restored.change_listings(it => {
    it.attachments = []
    it.is_available = not it.is_available
  })

  import_into(edit restored, write_sheet(catalog, Audit(catalog)))
  expect restored == catalog
}

test "whatever the photos are called, importing an export keeps them and their previews" (
  wanted: List<SmallListing>,
  names: List<Name>,
  photos: List<(u8, Few, Name)>,
) {
  var catalog = oddly_named(wanted, names)
  for (which, at, name) in photos {
    listings = catalog.listings()
    if listings.is_empty() { break }

    // Names may be shared here, as they can be in a backup.
    sofa = listings[Int(which) % listings.size].variant
    photo = Attachment { camera: cameras[at].id, name: spell(name), file: "preview {which}" }
    catalog.change_listings(it => if it.variant == sofa { it.attach(photo) })
  }

  before = copy catalog
  import_into(edit catalog, write_sheet(before, Audit(before)))
  expect catalog == before
}
