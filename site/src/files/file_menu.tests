import json
import test_tabs { css, role }
import ../rules/catalog { Catalog }
import ../shop {
  drop_file, enter, exported, import_sheet, open_backup, open_shop, opening_totals, pick,
  saved_catalog, small_catalog, totals, visits_heading,
}

with test_tabs

test "a bad import changes nothing, and a good one can follow it" {
  tab = open_shop()
  import_sheet(tab, [visits_heading, "Small,Moss,Oak,500", "Small,Teal,Oak,lots"])
  expect tab.has_text(css("dialog .alert"), "Row 3 needs a whole number of visits.")
  drop_file(tab, "{visits_heading}\nSmall,Moss,Oak,500\nSmall,Teal,Oak,7")
  expect tab.is_visible(
    "Imported 2 listings, with 1 new. Attached 0 shots, and replaced 0. Ruled out 0 sofas, and allowed 0."
  )
  expect totals(tab) == ["Accurate 2 listings · 700 visits", "Misleading 7 listings · 407 visits"]
  tab.click("Undo last change")
  expect totals(tab) == opening_totals
}

test "a file can be chosen as well as dropped, and its dialog then closes" {
  tab = open_shop()
  pick(tab, "Import listings…")
  expect tab.is_visible("Choose a file")
  tab.add_file("visits.csv", "text/csv", "{visits_heading}\nSmall,Moss,Oak,500")
  tab.type(css("dialog input[type=file]"), "visits.csv")
  expect not tab.is_visible("Choose a file")
  expect totals(tab)[0] == "Accurate 2 listings · 700 visits"
}

test "the export says whose picture each listing shows" {
  tab = open_shop()
  pick(tab, "Export listings")
  text = tab.downloads()[0].text()
  expect text.lines()[0].ends_with(
    "Size,Fabric,Legs,Visits,Verdict,Picture for Front,Picture for Side,Can be brought,Shot for Front,Shot for Side"
  )
  expect text.lines()[2]
    == "Small,Moss,Steel,50,Misleading,Small · Moss · Oak,Small · Moss · Oak (misleading),Yes,,"
}

test "the shop is told which file to show for each listing and view" {
  tab = open_shop()
  import_sheet(tab, [
    "Size,Fabric,Legs,Shot for Front,Shot for Side",
    "Small,Rust,Oak,d.jpg,e.jpg",
    "Large,Moss,Steel,,(no file)",
  ])
  rows = exported(tab, "Export pictures").lines()
  expect tab.downloads()[0].name == "pictures.csv" and rows.size == 1 + 16
  expect rows[0].ends_with("Size,Fabric,Legs,View,File,Sofa pictured,Verdict")
  expect rows[3..=4] == [
    "Small,Moss,Steel,Front,a.jpg,Small · Moss · Oak,Accurate",
    "Small,Moss,Steel,Side,(no file),Large · Moss · Steel,Accurate",
  ]
  expect rows[13..=14] == [
    "Large,Rust,Oak,Front,c.jpg,Large · Moss · Oak,Misleading",
    "Large,Rust,Oak,Side,e.jpg,Small · Rust · Oak,Accurate",
  ]

  tab.click(role(:tab, "Camera views"))
  tab.click("Add a view")
  longer = exported(tab, "Export pictures").lines()
  expect longer.size == 1 + 24 and longer[3] == "Small,Moss,Oak,View 3,,,No picture"
}

test "a backup brings a range back after starting over" {
  tab = open_shop()
  pick(tab, "Save a backup")
  pick(tab, "Start an empty range")
  tab.click(role(:button, "Replace"))
  expect tab.is_visible("There are no listings yet.")

  open_backup(tab, "[]")
  expect tab.has_text(css("dialog .alert"), "That isn't a backup from this page.")
  drop_file(tab, tab.downloads()[0].text())
  expect totals(tab) == opening_totals
}

test "a backup whose parts disagree is refused, and the range stays" {
  tab = open_shop()
  open_backup(tab, json.encode(Catalog { ..small_catalog(), cameras: [] }))
  expect tab.has_text(css("dialog .alert"), "That isn't a backup from this page.")
  tab.click("Cancel")
  expect totals(tab) == opening_totals
}

test "a file that's too large, or isn't UTF-8, is refused, and its dialog stays open" {
  set_time_limit(120s)
  (command, size, byte) = each(
    ("Import listings…", 10_000_001, u8('a')),
    ("Open a backup…", 10_000_001, u8('a')),
    ("Import listings…", 4, u8(0xff)),
  )
  tab = open_shop()
  pick(tab, command)
  drop_file(tab, List.filled(size, byte))
  expect tab.texts(css("dialog .alert"))
    == ["That isn't a UTF-8 text file of up to 10 MB. Nothing was changed."]
  expect saved_catalog(tab) == small_catalog()
}

test "a backup is named after its range, and only the CSV files have a byte order mark" {
  tab = open_shop()
  tab.click(role(:tab, "Range"))
  for name in ["  Spring range ", " "] { enter(tab, "Name of the range", name) }
  expect tab.is_visible("Give it a name.")
  for command in ["Save a backup", "Export listings", "Export pictures"] { pick(tab, command) }
  tab.click(role(:tab, "Shoot day"))
  tab.click("Download")
  files = tab.downloads()
  expect files.map(it => it.name)
    == ["Spring range.json", "listings.csv", "pictures.csv", "shoot-list.csv"]
  expect files.map(it => it.body.starts_with("\u{feff}")) == [false, true, true, true]
  expect files[1..].map(it => it.text().lines().size) == [9, 17, 9]
}
