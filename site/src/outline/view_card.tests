import json
import test_tabs { BrowserTab, becomes_true, css, open_tab, role }
import ../rules/catalog { Catalog, empty_catalog }
import ../rules/examples { front }
import ../shop {
  Handover, answer_chooser, comes_to_say, drop_photos, enter, exported, give_photo, open_backup,
  open_listing, open_shop, opening_totals, other_range, remove_sofa, save_elsewhere, saved_catalog,
  set_shot, small_catalog, totals, view_card,
}

with test_tabs

// Each shot that has a photo, with its file name.
fn photographed(tab: BrowserTab) -> List<Text> {
  catalog = saved_catalog(tab)
  catalog.listings().flat_map(listing => {
    sofa = catalog.range.sofa(listing.variant).title()
    listing.attachments
      .filter(it => it.file is not none)
      .map(it => "{sofa}, {catalog.camera(it.camera)?.name else ""}: {it.name}")
  })
}

fn comes_to_have(tab: BrowserTab, photos: [Text]) -> Bool {
  becomes_true(5s, () => photographed(tab) == photos)
}

test "an attached photo is lent to a relative, and is still there after a reload" {
  tab = open_shop()
  give_photo(tab, "Large · Moss · Steel", "Side", "steel.png")
  expect comes_to_say(tab, "Its own shot, steel.png")
  tab.reload()
  open_listing(tab, "Small · Moss · Steel")
  expect becomes_true(5s, () => tab.count(css(".view[aria-label=Side] img[alt='steel.png']")) == 1)
  expect tab.texts(css(".pill")) == ["Accurate", "Accurate"]
}

test "a file that isn't a picture is refused, and fixes nothing" {
  tab = open_shop()
  open_listing(tab, "Large · Moss · Steel")
  drop_photos(tab, view_card("Side"), ["notes.png"], broken: "notes.png")
  expect comes_to_say(tab, "notes.png isn't a picture that this browser can read.")
  expect totals(tab) == opening_totals
}

test "a photo that there's no room for is refused" {
  tab = open_shop()
  tab.set_storage_full(true)
  give_photo(tab, "Small · Rust · Oak", "Front", "d.jpg")
  expect comes_to_say(tab, "This browser has no room to keep d.jpg.")
  expect tab.is_disabled("Undo last change")
}

test "a shot that was marked as taken can be given a photo, as a step of its own" {
  tab = open_shop()
  open_listing(tab, "Small · Rust · Oak")
  tab.click("Mark as taken: Front")
  drop_photos(tab, view_card("Front"), ["d.jpg"])
  expect comes_to_say(tab, "Its own shot, d.jpg")
  tab.click("Undo last change")
  expect tab.texts(css(".source"))[0] == "Its own shot"
}

const name_is_taken =
  "The file name a.jpg belongs to the Front of Small · Moss · Oak, so nothing was attached."

test "a photo is refused if another shot has its name, even one of the same sofa" {
  set_time_limit(120s)
  (sofa, camera) = each(("Small · Rust · Oak", "Front"), ("Small · Moss · Oak", "Side"))
  tab = open_shop()
  pictures = exported(tab, "Export pictures")
  give_photo(tab, sofa, camera, "a.jpg", how: each(Handover.chosen, Handover.dropped))
  expect comes_to_say(tab, name_is_taken)
  expect saved_catalog(tab) == small_catalog() and tab.is_disabled("Undo last change")
  expect exported(tab, "Export pictures") == pictures
}

test "a shot can have a photo with its own name, and other capitals make another name" {
  tab = open_shop()
  give_photo(tab, "Small · Moss · Oak", "Front", "a.jpg")
  expect comes_to_say(tab, "Its own shot, a.jpg")
  give_photo(tab, "Small · Rust · Oak", "Front", "A.jpg")
  expect comes_to_say(tab, "Its own shot, A.jpg")
  expect comes_to_have(tab, [
    "Small · Moss · Oak, Front: a.jpg",
    "Small · Rust · Oak, Front: A.jpg",
  ])
}

test "a new photo frees its shot's old name for another" {
  tab = open_shop()
  give_photo(tab, "Small · Moss · Oak", "Front", "d.jpg")
  expect comes_to_say(tab, "Its own shot, d.jpg")
  give_photo(tab, "Small · Rust · Oak", "Front", "a.jpg")
  expect comes_to_say(tab, "Its own shot, a.jpg")
  rows = exported(tab, "Export pictures").lines()
  expect rows.has("Small,Moss,Steel,Front,d.jpg,Small · Moss · Oak,Accurate")
  expect rows.has("Small,Rust,Steel,Front,a.jpg,Small · Rust · Oak,Accurate")
}

// Small Rust Oak has a Front called a.jpg, as Small Moss Oak does.
fn with_shared_name() -> Catalog {
  var catalog = small_catalog()
  set_shot(edit catalog, "Small · Rust · Oak", front, "a.jpg")
  catalog
}

test "shots that already share a name can each have a photo with it, and a third can't" {
  tab = open_shop()
  open_backup(tab, json.encode(with_shared_name()))
  for sofa in ["Small · Moss · Oak", "Small · Rust · Oak", "Large · Rust · Oak"] {
    give_photo(tab, sofa, "Front", "a.jpg", how: :chosen)
  }

  expect comes_to_say(tab, name_is_taken)
  expect photographed(tab)
    == ["Small · Moss · Oak, Front: a.jpg", "Small · Rust · Oak, Front: a.jpg"]
}

const range_changed = "The range changed in the meantime, so nothing was attached."

test "a photo isn't attached in another range that was opened while it was being read" {
  tab = open_shop()
  open_listing(tab, "Small · Rust · Oak")

  // A step waits for the photo to be read, so the other range is saved first, unheard. The page
  // comes upon it only once the reading is over.
  save_elsewhere(tab, other_range(), is_heard: false)
  drop_photos(tab, view_card("Front"), ["d.jpg"])
  expect comes_to_say(tab, range_changed) and saved_catalog(tab) == other_range()
}

// Leaves the file chooser open.
fn start_choosing() -> BrowserTab {
  tab = open_shop()
  open_listing(tab, "Small · Rust · Oak")
  tab.click("Attach a photo: Front")
  tab
}

test "a photo isn't attached if a second window takes its sofa away while it's being chosen" {
  set_time_limit(120s)
  (tab, second) = (start_choosing(), open_tab("/"))
  second.click(role(:tab, "Range"))
  match each("replace", "rename", "remove") {
    "replace" => open_backup(second, json.encode(other_range()))
    "rename" => enter(second, "Name of Rust", "Brick")
    else => second.click("Remove Rust")
  }

  left = saved_catalog(second)
  answer_chooser(tab, "rust-front.png")
  expect comes_to_say(tab, range_changed)
  expect left != small_catalog() and saved_catalog(tab) == left
}

test "a photo is attached beside the visits that a second window set while it was being chosen" {
  (tab, second) = (start_choosing(), open_tab("/"))
  open_listing(second, "Small · Rust · Oak")
  enter(second, "Visits", "121")
  answer_chooser(tab, "rust-front.png")
  expect comes_to_have(tab, ["Small · Rust · Oak, Front: rust-front.png"])
  expect tab.value("Visits") == "121"
}

table Meanwhile | spares_shot: Bool {
  new_size_name | false
  new_legs_name | false
  new_view_name | false
  no_listing    | false
  no_view       | false
  empty_range   | false
  new_nesting   | true
  no_steel      | true
}

fn shop_after(meanwhile: Meanwhile) -> Catalog {
  var catalog = small_catalog()
  (sizes, legs) = (catalog.range.ids(:size), catalog.range.ids(:legs))
  match meanwhile {
    :new_size_name => catalog.rename_option(:size, sizes[0], "Tiny")
    :new_legs_name => catalog.rename_option(:legs, legs[0], "Ash")
    :new_view_name => catalog.rename_camera(front.id, "Back")
    :no_listing => remove_sofa(edit catalog, "Small · Rust · Oak")
    :no_view => catalog.remove_camera(front.id)
    :empty_range => catalog = empty_catalog()
    :new_nesting => catalog.nest_by([:legs])
    :no_steel => catalog.remove_option(:legs, legs[1])
  }

  catalog
}

test "whatever happens while a photo is being chosen, it goes to its shot or the page says why not" {
  set_time_limit(120s)
  meanwhile = Meanwhile.all[each(0..Meanwhile.all.size)]
  tab = start_choosing()
  save_elsewhere(tab, shop_after(meanwhile))
  answer_chooser(tab, "rust-front.png")
  if meanwhile.spares_shot {
    expect comes_to_have(tab, ["Small · Rust · Oak, Front: rust-front.png"])
  } else {
    expect comes_to_say(tab, range_changed) and saved_catalog(tab) == shop_after(meanwhile)
  }
}

test "a photo goes to the sofa that it was chosen for, even if another is showing by then" {
  tab = start_choosing()
  open_listing(tab, "Large · Rust · Steel")
  answer_chooser(tab, "rust-front.png")
  expect comes_to_have(tab, ["Small · Rust · Oak, Front: rust-front.png"])
}
