import json
import test_tabs { BrowserTab, open_blank_tab, open_tab, role }
import ./shop {
  enter, import_sheet, open_backup, open_listing, open_shop, open_with, opening_totals,
  small_catalog, totals, visits_heading,
}

with test_tabs

fn set_visits(tab: BrowserTab, title: Str, visits: Str) {
  open_listing(tab, title)
  enter(tab, "Visits", visits)
}

test "a change can be undone and redone, and outlasts a reload" {
  tab = open_shop()
  expect tab.is_disabled("Undo last change")
  set_visits(tab, "Small · Moss · Oak", "401")
  tab.click("Undo last change")
  expect totals(tab) == opening_totals
  tab.press("ctrl+shift+z")
  tab.reload()
  expect totals(tab)[0] == "Accurate 2 listings · 601 visits"
}

test "a toast's Undo doesn't take back a later change" {
  tab = open_shop()
  open_listing(tab, "Large · Rust · Steel")
  tab.click("Remove listing")
  set_visits(tab, "Small · Moss · Oak", "401")
  tab.click("Undo")
  expect totals(tab) == ["Accurate 2 listings · 601 visits", "Misleading 5 listings · 380 visits"]
}

test "an import that changes nothing doesn't offer to take back the change before it" {
  tab = open_shop()
  set_visits(tab, "Small · Moss · Oak", "401")
  import_sheet(tab, [visits_heading, "Large,Moss,Oak,200"])
  expect tab.is_visible(
    "Imported 1 listing, with 0 new. Attached 0 shots, and replaced 0. Ruled out 0 sofas, and allowed 0."
  )
  if tab.is_visible("Undo") { tab.click("Undo") }
  expect totals(tab)[0] == "Accurate 2 listings · 601 visits"
}

fn saved_text(tab: BrowserTab) -> Text { tab.stored(:local, "catalog") else panic("it's saved") }

type Told = same_visits | new_visits | same_backup | old_backup | removal
type Later = nothing | edited | edited_back | edit_undone

fn make_told_change(tab: BrowserTab, told: Told) {
  match told {
    :same_visits => import_sheet(tab, [visits_heading, "Large,Moss,Oak,200"])
    :new_visits => import_sheet(tab, [visits_heading, "Large,Moss,Oak,9"])
    :same_backup => open_backup(tab, saved_text(tab))
    :old_backup => open_backup(tab, json.encode(small_catalog()))
    :removal => {
      open_listing(tab, "Large · Rust · Steel")
      tab.click("Remove listing")
    }
  }
}

test "a toast's Undo takes back the change that it told of, or else nothing" {
  set_time_limit(120s)
  (told, later) = (Told.all[each(0..Told.all.size)], Later.all[each(0..Later.all.size)])
  tab = open_shop()
  set_visits(tab, "Small · Moss · Oak", "401")
  before = saved_text(tab)
  make_told_change(tab, told)
  has_changed = saved_text(tab) != before
  if later != :nothing { set_visits(tab, "Small · Rust · Oak", "121") }
  if later == :edited_back { enter(tab, "Visits", "120") }
  if later == :edit_undone { tab.click("Undo last change") }

  latest = saved_text(tab)
  if has_changed or tab.is_visible("Undo") { tab.click("Undo") }
  is_last_step = later is :nothing | :edit_undone
  expect saved_text(tab) == if is_last_step { before } else { latest }
}

test "two tabs that are both being edited keep each other's changes" {
  first = open_shop()
  second = open_tab("/")
  open_listing(first, "Small · Moss · Oak")
  first.type("Visits", "401")
  set_visits(second, "Large · Moss · Oak", "210")
  first.press_in("Visits", "enter")
  expect totals(second)[0] == "Accurate 2 listings · 611 visits"
  expect second.is_disabled("Undo last change")
}

test "a tab that couldn't save doesn't erase what another tab saved since" {
  (first, second) = (open_shop(), open_tab("/"))
  first.set_storage_full(true)
  open_listing(first, "Small · Moss · Oak")
  for visits in ["401", "402", "403"] { enter(first, "Visits", visits) }
  first.click("Undo last change")
  first.set_storage_full(false)
  set_visits(second, "Large · Moss · Oak", "210")

  match each("edit", "undo", "redo") {
    "edit" => enter(first, "Visits", "404")
    "undo" => first.click("Undo last change")
    else => first.click("Redo")
  }

  second.reload()
  expect totals(second)[0] == "Accurate 2 listings · 610 visits"
  expect first.has_text(role(:alert), "couldn't be saved")
}

test "changes that couldn't be saved go with the next one that can" {
  tab = open_shop()
  tab.set_storage_full(true)
  set_visits(tab, "Small · Moss · Oak", "401")
  expect tab.has_text(role(:alert), "couldn't be saved")
  tab.set_storage_full(false)
  set_visits(tab, "Large · Moss · Oak", "210")
  tab.reload()
  expect totals(tab)[0] == "Accurate 2 listings · 611 visits"
}

test "a damaged save is reported" {
  tab = open_blank_tab()
  tab.store(:local, "catalog", "not a catalog")
  tab.visit("/")
  expect tab.has_text(role(:alert), "couldn't be read")
}

test "a save that's well formed, but whose parts disagree, is reported too" {
  expect open_with(Catalog { ..small_catalog(), cameras: [] })
    .has_text(role(:alert), "couldn't be read")
}
