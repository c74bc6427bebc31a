import json
import test_tabs { BrowserTab, becomes_true, css, open_tab, role }
import ../rules/catalog { Catalog, empty_catalog }
import ../rules/examples { front }
import ../rules/listing { Attachment }
import ../shop {
  attach_photo, enter, exported, open_backup, open_listing, open_shop, other_range, picture,
  save_elsewhere, saved_catalog, small_catalog,
}

with test_tabs

// Picks a photo in the file chooser that's open.
fn choose(tab: BrowserTab, name: Str) {
  tab.add_file(name, "image/png", picture())
  tab.type(css("input[type=file]"), name)
}

fn give(tab: BrowserTab, camera: Str, name: Str, how: Str = "chosen") {
  if how == "chosen" {
    tab.click("Attach a photo: {camera}")
    choose(tab, name)
  } else {
    tab.add_file(name, "image/png", picture())
    tab.drop_files(css(".view[aria-label={camera}]"), [name])
  }
}

fn is_told(tab: BrowserTab, message: Str) -> Bool {
  becomes_true(5s, () => tab.is_visible(message))
}

// Each shot that has a photo, with its file name.
fn photographed(tab: BrowserTab) -> List<Text> {
  catalog = saved_catalog(tab)
  catalog.listings().flat_map(listing => {
    sofa = catalog.range.sofa(listing.variant).title()
    listing.attachments
      .filter(it => it.file is not none)
      .map(it => "{sofa}, {catalog.camera(it.camera)?.name else ""}: {it.name}")
  })
}

fn comes_to_have(tab: BrowserTab, photos: [Text]) -> Bool {
  becomes_true(5s, () => photographed(tab) == photos)
}

const name_is_taken =
  "The file name a.jpg belongs to the Front of Small · Moss · Oak, so nothing was attached."

test "a photo is refused if another shot has its name, even one of the same sofa" {
  set_time_limit(120s)
  (sofa, camera) = each(("Small · Rust · Oak", "Front"), ("Small · Moss · Oak", "Side"))
  tab = open_shop()
  pictures = exported(tab, "Export pictures")
  open_listing(tab, sofa)
  give(tab, camera, "a.jpg", how: each("chosen", "dropped"))
  expect is_told(tab, name_is_taken)
  expect saved_catalog(tab) == small_catalog() and tab.is_disabled("Undo last change")
  expect exported(tab, "Export pictures") == pictures
}

test "a shot can have a photo with its own name, and other capitals make another name" {
  tab = open_shop()
  attach_photo(tab, "Small · Moss · Oak", "Front", "a.jpg")
  attach_photo(tab, "Small · Rust · Oak", "Front", "A.jpg")
  expect comes_to_have(tab, [
    "Small · Moss · Oak, Front: a.jpg",
    "Small · Rust · Oak, Front: A.jpg",
  ])
}

// Small Rust Oak has a Front called a.jpg, as Small Moss Oak does.
fn with_shared_name() -> Catalog {
  var catalog = small_catalog()
  catalog.change_listings(it => if it.visits == 120 {
    it.attach(Attachment { camera: front.id, name: "a.jpg" })
  })

  catalog
}

test "shots that already share a name can each have a photo with it, and a third can't" {
  tab = open_shop()
  open_backup(tab, json.encode(with_shared_name()))
  for sofa in ["Small · Moss · Oak", "Small · Rust · Oak", "Large · Rust · Oak"] {
    open_listing(tab, sofa)
    give(tab, "Front", "a.jpg")
  }

  expect is_told(tab, name_is_taken)
  expect photographed(tab)
    == ["Small · Moss · Oak, Front: a.jpg", "Small · Rust · Oak, Front: a.jpg"]
}

const range_changed = "The range changed in the meantime, so nothing was attached."

// Leaves the file chooser open.
fn start_choosing() -> BrowserTab {
  tab = open_shop()
  open_listing(tab, "Small · Rust · Oak")
  tab.click("Attach a photo: Front")
  tab
}

test "a photo isn't attached if a second window takes its sofa away while it's being chosen" {
  set_time_limit(120s)
  (tab, second) = (start_choosing(), open_tab("/"))
  second.click(role(:tab, "Range"))
  match each("replace", "rename", "remove") {
    "replace" => open_backup(second, json.encode(other_range()))
    "rename" => enter(second, "Name of Rust", "Brick")
    else => second.click("Remove Rust")
  }

  left = saved_catalog(second)
  choose(tab, "rust-front.png")
  expect is_told(tab, range_changed)
  expect left != small_catalog() and saved_catalog(tab) == left
}

test "a photo is attached beside the visits that a second window set while it was being chosen" {
  (tab, second) = (start_choosing(), open_tab("/"))
  open_listing(second, "Small · Rust · Oak")
  enter(second, "Visits", "121")
  choose(tab, "rust-front.png")
  expect comes_to_have(tab, ["Small · Rust · Oak, Front: rust-front.png"])
  expect tab.value("Visits") == "121"
}

table Meanwhile | spares_shot: Bool {
  new_size_name | false
  new_legs_name | false
  new_view_name | false
  no_listing    | false
  no_view       | false
  empty_range   | false
  new_nesting   | true
  no_steel      | true
}

fn shop_after(meanwhile: Meanwhile) -> Catalog {
  var catalog = small_catalog()
  (sizes, legs) = (catalog.range.ids(:size), catalog.range.ids(:legs))
  match meanwhile {
    :new_size_name => catalog.rename_option(:size, sizes[0], "Tiny")
    :new_legs_name => catalog.rename_option(:legs, legs[0], "Ash")
    :new_view_name => catalog.rename_camera(front.id, "Back")
    :no_listing => catalog.nodes.retain(it => it.listing()?.visits != 120)
    :no_view => catalog.remove_camera(front.id)
    :empty_range => catalog = empty_catalog()
    :new_nesting => catalog.nest_by([:legs])
    :no_steel => catalog.remove_option(:legs, legs[1])
  }

  catalog
}

test "whatever happens while a photo is being chosen, it goes to its shot or the page says why not" {
  set_time_limit(120s)
  meanwhile = Meanwhile.all[each(0..Meanwhile.all.size)]
  tab = start_choosing()
  save_elsewhere(tab, shop_after(meanwhile))
  choose(tab, "rust-front.png")
  if meanwhile.spares_shot {
    expect comes_to_have(tab, ["Small · Rust · Oak, Front: rust-front.png"])
  } else {
    expect is_told(tab, range_changed) and saved_catalog(tab) == shop_after(meanwhile)
  }
}

test "a photo goes to the sofa that it was chosen for, even if another is showing by then" {
  tab = start_choosing()
  open_listing(tab, "Large · Rust · Steel")
  choose(tab, "rust-front.png")
  expect comes_to_have(tab, ["Small · Rust · Oak, Front: rust-front.png"])
}
