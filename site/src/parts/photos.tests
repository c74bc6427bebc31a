import json
import test_tabs { BrowserTab, becomes_true, css }
import ../shop {
  open_listing, open_shop, opening_totals, other_range, picture, saved_catalog, totals,
}

with test_tabs

fn drop_on_side_view(tab: BrowserTab, name: Str, bytes: [u8]) {
  open_listing(tab, "Large · Moss · Steel")
  tab.add_file(name, "image/png", bytes)
  tab.drop_files(css(".view[aria-label=Side]"), [name])
}

test "an attached photo is lent to a relative, and is still there after a reload" {
  tab = open_shop()
  drop_on_side_view(tab, "steel.png", picture())
  expect becomes_true(5s, () => tab.is_visible("Its own shot, steel.png"))
  tab.reload()
  open_listing(tab, "Small · Moss · Steel")
  expect becomes_true(5s, () => tab.count(css(".view[aria-label=Side] img[alt='steel.png']")) == 1)
  expect tab.texts(css(".pill")) == ["Accurate", "Accurate"]
}

test "a file that isn't a picture is refused, and fixes nothing" {
  tab = open_shop()
  drop_on_side_view(tab, "notes.png", "not a picture".bytes)
  expect becomes_true(
    5s,
    () => tab.is_visible("notes.png isn't a picture that this browser can read."),
  )
  expect totals(tab) == opening_totals
}

test "a photo isn't attached in another range that was opened while it was being read" {
  tab = open_shop()
  open_listing(tab, "Small · Rust · Oak")
  tab.add_file("d.jpg", "image/png", picture())

  // A step waits for the photo to be read, so the other range is saved first, unheard. The page
  // comes upon it only once the reading is over.
  tab.store(:local, "catalog", json.encode(other_range()), is_heard: false)
  tab.drop_files(css(".view[aria-label=Front]"), ["d.jpg"])
  expect becomes_true(5s, () => tab.has_text(css(".toast"), "nothing was attached"))
  expect saved_catalog(tab) == other_range()
}
