import test_tabs { BrowserTab, becomes_true, css, wait }
import ../shop {
  enter, import_sheet, kept_catalog, open_listing, open_shop, opening_totals, other_range, pick,
  picture, save_elsewhere, saved_catalog, small_catalog, totals,
}

with test_tabs

fn drop_on_side_view(tab: BrowserTab, name: Str, bytes: [u8]) {
  open_listing(tab, "Large · Moss · Steel")
  tab.add_file(name, "image/png", bytes)
  tab.drop_files(css(".view[aria-label=Side]"), [name])
}

test "an attached photo is lent to a relative, and is still there after a reload" {
  tab = open_shop()
  drop_on_side_view(tab, "steel.png", picture())
  expect becomes_true(5s, () => tab.is_visible("Its own shot, steel.png"))
  tab.reload()
  open_listing(tab, "Small · Moss · Steel")
  expect becomes_true(5s, () => tab.count(css(".view[aria-label=Side] img[alt='steel.png']")) == 1)
  expect tab.texts(css(".pill")) == ["Accurate", "Accurate"]
}

test "a file that isn't a picture is refused, and fixes nothing" {
  tab = open_shop()
  drop_on_side_view(tab, "notes.png", "not a picture".bytes)
  expect becomes_true(
    5s,
    () => tab.is_visible("notes.png isn't a picture that this browser can read."),
  )
  expect totals(tab) == opening_totals
}

test "a photo isn't attached in another range that was opened while it was being read" {
  tab = open_shop()
  open_listing(tab, "Small · Rust · Oak")
  tab.add_file("d.jpg", "image/png", picture())

  // A step waits for the photo to be read, so the other range is saved first, unheard. The page
  // comes upon it only once the reading is over.
  save_elsewhere(tab, other_range(), is_heard: false)
  tab.drop_files(css(".view[aria-label=Front]"), ["d.jpg"])
  expect becomes_true(5s, () => tab.has_text(css(".toast"), "nothing was attached"))
  expect saved_catalog(tab) == other_range()
}

// Gives these files to Add photos. All are pictures, apart from `broken`.
fn add_files(tab: BrowserTab, names: [Str], broken: Str = "") {
  pick(tab, "Add photos…")
  for name in names {
    tab.add_file(
      name,
      "image/png",
      if name == broken { "not a picture".bytes.list() } else { picture() },
    )
  }

  tab.drop_files(css("dialog .drop-zone"), names)
}

// The heading of each report, and then their lines.
fn report(tab: BrowserTab) -> List<Text> {
  expect becomes_true(5s, () => tab.count(css(".report")) > 0 and tab.count(css(".working")) == 0)
  tab.texts(css(".report strong")) + tab.texts(css(".report li"))
}

fn with_previews(tab: BrowserTab) -> List<Text> {
  attachments = saved_catalog(tab).listings().flat_map(it => it.attachments)
  attachments.filter(it => it.file is not none).map(it => it.name)
}

fn lends_photo(tab: BrowserTab) -> Bool {
  open_listing(tab, "Small · Moss · Steel")
  becomes_true(5s, () => tab.count(css(".view[aria-label=Front] img[alt='a.jpg']")) == 1)
}

test "photos become the previews of their shots, and the rest are listed until dismissed" {
  set_time_limit(120s)
  tab = open_shop()
  add_files(tab, ["a.jpg", "c.jpg", "z.jpg", "b.jpg"], broken: "b.jpg")
  wait(1m)
  expect report(tab) == [
    "Added 2 photos, and skipped 2.",
    "z.jpg: No shot has that file name.",
    "b.jpg: It isn't a picture that this browser can read.",
  ]
  tab.click("Dismiss this report")
  expect tab.count(css(".report")) == 0
  expect with_previews(tab) == ["a.jpg", "c.jpg"] and lends_photo(tab)
  expect totals(tab) == opening_totals
  if each("reload", "undo") == "reload" {
    tab.reload()
    expect lends_photo(tab)
  } else {
    tab.click("Undo last change")
    expect saved_catalog(tab) == small_catalog() and tab.is_disabled("Undo last change")
  }
}

test "the page shows that it's working, and can be edited meanwhile" {
  tab = open_shop()
  add_files(tab, ["a.jpg", "b.jpg", "c.jpg"])
  expect tab.texts(css(".working")) == ["Adding photos… 0 of 3"]
  open_listing(tab, "Small · Moss · Oak")
  enter(tab, "Visits", "401")
  import_sheet(tab, ["Size,Fabric,Legs,Shot for Front", "Small,Moss,Oak,f.jpg"])
  tab.click("Detach shot: Side")
  edited = saved_catalog(tab)
  expect with_previews(tab).is_empty()
  expect report(tab) == [
    "Added 1 photo, and skipped 2.",
    "a.jpg: Its shot changed while the photos were being read.",
    "b.jpg: Its shot changed while the photos were being read.",
  ]
  expect with_previews(tab) == ["c.jpg"] and saved_catalog(tab).listings()[0].visits == 401
  tab.click("Undo last change")
  expect saved_catalog(tab) == edited
}

test "a second batch waits its turn, and is its own step" {
  tab = open_shop()
  add_files(tab, ["a.jpg"])
  add_files(tab, ["b.jpg", "c.jpg"])
  expect report(tab) == ["Added 1 photo.", "Added 2 photos."]
  tab.click("Undo last change")
  expect with_previews(tab) == ["a.jpg"]
}

test "a photo that there's no room for is skipped, and an earlier report stays" {
  tab = open_shop()
  add_files(tab, ["a.jpg"])
  expect report(tab) == ["Added 1 photo."]
  tab.set_storage_full(true)
  add_files(tab, ["c.jpg"])
  expect report(tab) == [
    "Added 1 photo.",
    "Added 0 photos, and skipped 1.",
    "c.jpg: This browser has no room to keep it.",
  ]
  expect with_previews(tab) == ["a.jpg"]
}

test "another tab's edits are kept too, and a shot that it changed gets no photo" {
  tab = open_shop()
  var edited = kept_catalog()
  edited.change_listings(listing => {
    listing.visits += 1
    for edit shot in listing.attachments { shot.name = shot.name.replace("c.jpg", "f.jpg") }
  })

  // As above, the page comes upon these edits only once the reading is over.
  save_elsewhere(tab, edited, is_heard: false)
  add_files(tab, ["a.jpg", "c.jpg"])
  expect report(tab) == [
    "Added 1 photo, and skipped 1.",
    "c.jpg: Its shot changed while the photos were being read.",
  ]
  expect with_previews(tab) == ["a.jpg"]
  tab.click("Undo last change")
  expect saved_catalog(tab) == edited
}

test "a batch isn't added to another range that was opened while it was being chosen" {
  is_replaced = each(true, false)
  tab = open_shop()
  pick(tab, "Add photos…")
  tab.click("Choose photos")
  if is_replaced { save_elsewhere(tab, other_range()) }
  tab.add_file("a.jpg", "image/png", picture())
  tab.type(css("dialog input[type=file]"), "a.jpg")
  if is_replaced {
    expect report(tab) == [
      "Added 0 photos, and skipped 1.",
      "a.jpg: Its shot changed while the photos were being read.",
    ]
    expect saved_catalog(tab) == other_range()
  } else {
    expect report(tab) == ["Added 1 photo."] and with_previews(tab) == ["a.jpg"]
  }
}
