// Add photos. The tests of Attach a photo are in outline/view_card.tests.
import test_tabs { BrowserTab, becomes_true, css, wait }
import ../shop {
  answer_chooser, drop_photos, enter, import_sheet, kept_catalog, open_listing, open_shop,
  opening_totals, other_range, pick, save_elsewhere, saved_catalog, small_catalog, totals,
}

with test_tabs

fn add_photos_called(tab: BrowserTab, names: [Str], broken: Str = "") {
  pick(tab, "Add photos…")
  drop_photos(tab, css("dialog .drop-zone"), names, broken: broken)
}

// The heading of each report, and then their lines.
fn report(tab: BrowserTab) -> List<Text> {
  expect becomes_true(5s, () => tab.count(css(".report")) > 0 and tab.count(css(".working")) == 0)
  tab.texts(css(".report strong")) + tab.texts(css(".report li"))
}

fn with_previews(tab: BrowserTab) -> List<Text> {
  attachments = saved_catalog(tab).listings().flat_map(it => it.attachments)
  attachments.filter(it => it.file is not none).map(it => it.name)
}

fn lends_photo(tab: BrowserTab) -> Bool {
  open_listing(tab, "Small · Moss · Steel")
  becomes_true(5s, () => tab.count(css(".view[aria-label=Front] img[alt='a.jpg']")) == 1)
}

test "photos become the previews of their shots, and the rest are listed until dismissed" {
  set_time_limit(120s)
  tab = open_shop()
  add_photos_called(tab, ["a.jpg", "c.jpg", "z.jpg", "b.jpg"], broken: "b.jpg")
  wait(1m)
  expect report(tab) == [
    "Added 2 photos, and skipped 2.",
    "z.jpg: No shot has that file name.",
    "b.jpg: It isn't a picture that this browser can read.",
  ]
  tab.click("Dismiss this report")
  expect tab.count(css(".report")) == 0
  expect with_previews(tab) == ["a.jpg", "c.jpg"] and lends_photo(tab)
  expect totals(tab) == opening_totals
  if each("reload", "undo") == "reload" {
    tab.reload()
    expect lends_photo(tab)
  } else {
    tab.click("Undo last change")
    expect saved_catalog(tab) == small_catalog() and tab.is_disabled("Undo last change")
  }
}

test "the page shows that it's working, and can be edited meanwhile" {
  tab = open_shop()
  add_photos_called(tab, ["a.jpg", "b.jpg", "c.jpg"])
  expect tab.texts(css(".working")) == ["Adding photos… 0 of 3"]
  open_listing(tab, "Small · Moss · Oak")
  enter(tab, "Visits", "401")
  import_sheet(tab, ["Size,Fabric,Legs,Shot for Front", "Small,Moss,Oak,f.jpg"])
  tab.click("Detach shot: Side")
  edited = saved_catalog(tab)
  expect with_previews(tab).is_empty()
  expect report(tab) == [
    "Added 1 photo, and skipped 2.",
    "a.jpg: Its shot changed while the photos were being read.",
    "b.jpg: Its shot changed while the photos were being read.",
  ]
  expect with_previews(tab) == ["c.jpg"] and saved_catalog(tab).listings()[0].visits == 401
  tab.click("Undo last change")
  expect saved_catalog(tab) == edited
}

test "a second batch waits its turn, and is its own step" {
  tab = open_shop()
  add_photos_called(tab, ["a.jpg"])
  add_photos_called(tab, ["b.jpg", "c.jpg"])
  expect report(tab) == ["Added 1 photo.", "Added 2 photos."]
  tab.click("Undo last change")
  expect with_previews(tab) == ["a.jpg"]
}

test "a photo that there's no room for is skipped, and an earlier report stays" {
  tab = open_shop()
  add_photos_called(tab, ["a.jpg"])
  expect report(tab) == ["Added 1 photo."]
  tab.set_storage_full(true)
  add_photos_called(tab, ["c.jpg"])
  expect report(tab) == [
    "Added 1 photo.",
    "Added 0 photos, and skipped 1.",
    "c.jpg: This browser has no room to keep it.",
  ]
  expect with_previews(tab) == ["a.jpg"]
}

test "another tab's edits are kept too, and a shot that it changed gets no photo" {
  tab = open_shop()
  var edited = kept_catalog()
  edited.change_listings(listing => {
    listing.visits += 1
    for edit shot in listing.attachments { shot.name = shot.name.replace("c.jpg", "f.jpg") }
  })

  // A step waits for the photos to be read, so these edits are saved first, unheard. The page comes
  // upon them only once the reading is over.
  save_elsewhere(tab, edited, is_heard: false)
  add_photos_called(tab, ["a.jpg", "c.jpg"])
  expect report(tab) == [
    "Added 1 photo, and skipped 1.",
    "c.jpg: Its shot changed while the photos were being read.",
  ]
  expect with_previews(tab) == ["a.jpg"]
  tab.click("Undo last change")
  expect saved_catalog(tab) == edited
}

test "a batch isn't added to another range that was opened while it was being chosen" {
  is_replaced = each(true, false)
  tab = open_shop()
  pick(tab, "Add photos…")
  tab.click("Choose photos")
  if is_replaced { save_elsewhere(tab, other_range()) }
  answer_chooser(tab, "a.jpg")
  if is_replaced {
    expect report(tab) == [
      "Added 0 photos, and skipped 1.",
      "a.jpg: Its shot changed while the photos were being read.",
    ]
    expect saved_catalog(tab) == other_range()
  } else {
    expect report(tab) == ["Added 1 photo."] and with_previews(tab) == ["a.jpg"]
  }
}
