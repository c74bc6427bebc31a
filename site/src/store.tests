import test_tabs { BrowserTab, open_blank_tab, open_tab, role }
import ./shop {
  drop, enter, open_listing, open_shop, open_with, opening_totals, pick, small_catalog, totals,
}

with test_tabs

fn set_visits(tab: BrowserTab, title: Str, visits: Str) {
  open_listing(tab, title)
  enter(tab, "Visits", visits)
}

test "a change can be undone and redone, and outlasts a reload" {
  tab = open_shop()
  expect tab.is_disabled("Undo last change")
  set_visits(tab, "Small · Moss · Oak", "401")
  tab.click("Undo last change")
  expect totals(tab) == opening_totals
  tab.press("ctrl+shift+z")
  tab.reload()
  expect totals(tab)[0] == "Accurate 2 listings · 601 visits"
}

test "a toast's Undo doesn't take back a later change" {
  tab = open_shop()
  open_listing(tab, "Large · Rust · Steel")
  tab.click("Remove listing")
  set_visits(tab, "Small · Moss · Oak", "401")
  tab.click("Undo")
  expect totals(tab) == ["Accurate 2 listings · 601 visits", "Misleading 5 listings · 380 visits"]
}

test "an import that changes nothing doesn't offer to take back the change before it" {
  tab = open_shop()
  set_visits(tab, "Small · Moss · Oak", "401")
  pick(tab, "Import listings…")
  drop(tab, "Size,Fabric,Legs,Visits\nLarge,Moss,Oak,200")
  expect tab.is_visible("Imported 1 listing, with 0 new.")
  if tab.is_visible("Undo") { tab.click("Undo") }
  expect totals(tab)[0] == "Accurate 2 listings · 601 visits"
}

test "two tabs that are both being edited keep each other's changes" {
  first = open_shop()
  second = open_tab("/")
  open_listing(first, "Small · Moss · Oak")
  first.type("Visits", "401")
  set_visits(second, "Large · Moss · Oak", "210")
  first.press_in("Visits", "enter")
  expect totals(second)[0] == "Accurate 2 listings · 611 visits"
  expect second.is_disabled("Undo last change")
}

test "a damaged save is reported" {
  tab = open_blank_tab()
  tab.store(:local, "catalog", "not a catalog")
  tab.visit("/")
  expect tab.has_text(role(:alert), "couldn't be read")
}

test "a save that's well formed, but whose parts disagree, is reported too" {
  expect open_with(Catalog { ..small_catalog(), cameras: [] })
    .has_text(role(:alert), "couldn't be read")
}
