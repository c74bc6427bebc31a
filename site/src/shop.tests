// A shop that's small enough to work out by hand, for the page tests. Its visits add up to 1,000.
//
//   Listing             Visits  Its own shots  Wrong today
//   Small Moss Oak         400  Front, Side
//   Small Moss Steel        50                 legs
//   Large Moss Oak         200  Front
//   Large Moss Steel        70                 legs
//   Small Rust Oak         120                 fabric
//   Small Rust Steel        30                 fabric, legs
//   Large Rust Oak         110                 fabric
//   Large Rust Steel        20                 fabric, legs
//
// Front reveals the size and fabric, and takes 10 minutes. Side reveals the fabric and legs, takes
// 5, and has other lights. The day has 75 minutes, with 10 to set up, 15 a move and 5 for lights.
import codec
import json
import test_tabs { BrowserTab, becomes_true, css, open_blank_tab, role }
import ./rules/camera { Camera }
import ./rules/catalog { Catalog, empty_catalog, read_catalog }
import ./rules/examples { front, side }
import ./rules/kept_list { KeptList }
import ./rules/listing { Attachment, Listing, existing_shots }
import ./rules/named { NamedShot, NamedSofa }
import ./rules/promise { plan_for }
import ./rules/timetable { Studio }
import ./rules/variant { Variant }

pub fn small_catalog() -> Catalog {
  var catalog = Catalog {
    ..empty_catalog(),
    name: "Test sofa",
    cameras: [front, side],
    studio: Studio { available: 75, setup: 10, move: 15, relight: 5 },
    next_id: 3,
  }

  for name in ["Small", "Large"] { _ = catalog.add_option(:size, name) }
  for name in ["Moss", "Rust"] { _ = catalog.add_option(:fabric, name) }
  for name in ["Oak", "Steel"] { _ = catalog.add_option(:legs, name) }
  ids = catalog.add_listings(catalog.range.variants())
  for at, visits in [400, 50, 120, 30, 200, 70, 110, 20] {
    catalog.change_listing(ids[at], it => it.visits = visits)
  }

  set_shot(edit catalog, "Small · Moss · Oak", front, "a.jpg")
  set_shot(edit catalog, "Small · Moss · Oak", side, "b.jpg")
  set_shot(edit catalog, "Large · Moss · Oak", front, "c.jpg")
  catalog
}

// The listed sofa that the page calls `title`.
fn variant_of(catalog: Catalog, title: Str) -> Variant {
  catalog.listings().first_where(it => catalog.range.sofa(it.variant).title() == title)?.variant
    else panic("it's listed")
}

pub fn named_shot(catalog: Catalog, title: Str, camera: Camera) -> NamedShot {
  NamedShot(NamedSofa { variant: variant_of(catalog, title), title }, camera)
}

pub fn change_sofa(edit catalog: Catalog, title: Str, change: fn(edit Listing)) {
  variant = variant_of(catalog, title)
  catalog.change_listings(listing => if listing.variant == variant { change(edit listing) })
}

// Puts a shot there without any of the page's checks.
pub fn set_shot(
  edit catalog: Catalog,
  title: Str,
  camera: Camera,
  name: Str = "",
  file: Text? = none,
) {
  change_sofa(edit catalog, title, it => it.attach(Attachment { camera: camera.id, name, file }))
}

pub fn remove_sofa(edit catalog: Catalog, title: Str) {
  variant = variant_of(catalog, title)
  catalog.nodes.retain(it => it.listing()?.variant != variant)
}

// The shop with its proposal kept. That's the Front and the Side of Small Rust Oak, and then the
// Side of Large Moss Steel.
pub fn kept_catalog() -> Catalog {
  Catalog { ..small_catalog(), kept: KeptList(plan_for(small_catalog()).day) }
}

// Ids start afresh in each range, so this one has all the shop's ids, for other fabrics.
pub fn other_range() -> Catalog {
  var catalog = Catalog { ..small_catalog(), name: "Other sofa" }
  for at, name in ["Teal", "Plum"] { catalog.range.fabrics[at].name = name }
  catalog
}

pub fn open_with(catalog: Catalog) -> BrowserTab {
  tab = open_blank_tab()
  tab.store(:local, "catalog", json.encode(catalog))
  tab.visit("/")
  tab
}

pub fn open_shop() -> BrowserTab { open_with(small_catalog()) }

// The figures under the outline's headline, for the whole range.
pub fn totals(tab: BrowserTab) -> List<Text> {
  tab.click(role(:tab, "Outline"))
  tab.click(css(".whole"))
  tab.texts(css(".summary .legend li"))
}

pub const opening_totals: List<Text> = [
  "Accurate 2 listings · 600 visits",
  "Misleading 6 listings · 400 visits",
]

// Opens a listing by its mark on the map.
pub fn open_listing(tab: BrowserTab, title: Str) {
  _ = totals(tab)
  tab.click(css(".cell[aria-label^=\"{title}:\"]"))
}

pub fn enter(tab: BrowserTab, field: Str, text: Str) {
  tab.type(field, text)
  tab.press("enter")
}

pub fn open_shoot(catalog: Catalog) -> BrowserTab {
  tab = open_with(catalog)
  tab.click(role(:tab, "Shoot day"))
  tab
}

// Chooses from the File menu.
pub fn pick(tab: BrowserTab, item: Str) {
  tab.click("File")
  tab.click(item)
}

// Gives a file to the dialog that asks for one.
pub fn drop_file(tab: BrowserTab, contents: [u8]) {
  tab.add_file("chosen.txt", "text/plain", contents)
  tab.drop_files(css("dialog .drop-zone"), ["chosen.txt"])
}

pub fn import_sheet(tab: BrowserTab, lines: [Str]) {
  pick(tab, "Import listings…")
  drop_file(tab, lines.join("\n"))
}

pub const visits_heading = "Size,Fabric,Legs,Visits"

pub fn open_backup(tab: BrowserTab, text: Str) {
  pick(tab, "Open a backup…")
  drop_file(tab, text)
}

// Saves a catalog as another tab would. If that isn't heard, the page comes upon it only when it
// next makes a change.
pub fn save_elsewhere(tab: BrowserTab, catalog: Catalog, is_heard: Bool = true) {
  tab.store(:local, "catalog", json.encode(catalog), is_heard: is_heard)
}

// The text of the file that this command downloads.
pub fn exported(tab: BrowserTab, command: Str) -> Text {
  pick(tab, command)
  tab.downloads().last()?.text() else panic("there's a download")
}

// What the newest toast says.
pub fn news(tab: BrowserTab) -> Text {
  tab.texts(css(".toast")).first() else panic("there's a toast")
}

const one_pixel =
  "iVBORw0KGgoAAAANSUhEUgAAAAEAAAABCAIAAACQd1PeAAAADElEQVR4nGOIKnIHAAI9ARTXlbviAAAAAElFTkSuQmCC"

fn picture() -> List<u8> { codec.from_base64(one_pixel) else panic("it's base64") }

// Drops files with these names on the target. All are pictures, apart from `broken`.
pub fn drop_photos(tab: BrowserTab, target: Str, names: [Str], broken: Str = "") {
  for name in names {
    contents = if name == broken { "not a picture".bytes.list() } else { picture() }
    tab.add_file(name, "image/png", contents)
  }

  tab.drop_files(target, names)
}

// Picks a photo in the file chooser that's open.
pub fn answer_chooser(tab: BrowserTab, name: Str) {
  tab.add_file(name, "image/png", picture())
  tab.type(css("input[type=file]"), name)
}

pub fn view_card(camera: Str) -> Text { css(".view[aria-label={camera}]") }

pub type Handover = dropped | chosen

// Opens a listing, and gives a photo to one of its views. The page may refuse it.
pub fn give_photo(tab: BrowserTab, title: Str, camera: Str, name: Str, how: Handover = :dropped) {
  open_listing(tab, title)
  match how {
    :dropped => drop_photos(tab, view_card(camera), [name])
    :chosen => {
      tab.click("Attach a photo: {camera}")
      answer_chooser(tab, name)
    }
  }
}

// Reading a file takes time, so this waits for the text.
pub fn comes_to_say(tab: BrowserTab, text: Str) -> Bool {
  becomes_true(5s, () => tab.is_visible(text))
}

pub fn mark_all(tab: BrowserTab) {
  tab.click(role(:tab, "Shoot day"))
  tab.click("Mark all as taken")
  tab.click("Mark as taken")
}

pub fn headline(tab: BrowserTab) -> Text { tab.texts(css(".headline"))[0] }

pub fn steps(tab: BrowserTab) -> List<Text> {
  times = tab.texts(css(".step time"))
  tasks = tab.texts(css(".step .task"))
  List.filled_by(times.size, at => "{times[at]} {tasks[at]}")
}

// Each attached shot, by the names of its sofa and its view.
pub fn shots_by_name(catalog: Catalog) -> List<Text> {
  existing_shots(catalog.listings())
    .map(
      it => "{catalog.range.sofa(it.variant).title()}: {catalog.camera(it.camera)?.name else ""}"
    )
    .sorted()
}

// The sofas that can't be brought in, by name.
pub fn ruled_out(catalog: Catalog) -> List<Text> {
  away = catalog.listings().filter(it => not it.is_available)
  away.map(it => catalog.range.sofa(it.variant).title()).sorted()
}

pub fn saved_catalog(tab: BrowserTab) -> Catalog {
  read_catalog(tab.stored(:local, "catalog") else "") else panic("it's sound")
}
