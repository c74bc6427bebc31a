import test_tabs { BrowserTab, becomes_true, css }
import ../shop { open_listing, open_shop, opening_totals, picture, totals }

with test_tabs

fn drop_on_side_view(tab: BrowserTab, name: Str, bytes: [u8]) {
  open_listing(tab, "Large · Moss · Steel")
  tab.add_file(name, "image/png", bytes)
  tab.drop_files(css(".view[aria-label=Side]"), [name])
}

test "an attached photo is lent to a relative, and is still there after a reload" {
  tab = open_shop()
  drop_on_side_view(tab, "steel.png", picture())
  expect becomes_true(5s, () => tab.is_visible("Its own shot, steel.png"))
  tab.reload()
  open_listing(tab, "Small · Moss · Steel")
  expect becomes_true(5s, () => tab.count(css(".view[aria-label=Side] img[alt='steel.png']")) == 1)
  expect tab.texts(css(".pill")) == ["Accurate", "Accurate"]
}

test "a file that isn't a picture is refused, and fixes nothing" {
  tab = open_shop()
  drop_on_side_view(tab, "notes.png", "not a picture".bytes)
  expect becomes_true(
    5s,
    () => tab.is_visible("notes.png isn't a picture that this browser can read."),
  )
  expect totals(tab) == opening_totals
}
