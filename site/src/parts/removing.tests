import test_tabs { BrowserTab, css, role }
import ../rules/audit { Audit }
import ../rules/catalog { Catalog }
import ../rules/examples { front, side }
import ../rules/sample { sample_catalog }
import ../shop {
  open_listing, open_shop, open_with, saved_catalog, set_shot, shots_by_name, small_catalog, totals,
}

with test_tabs

fn remove_option(tab: BrowserTab, name: Str) {
  tab.click(role(:tab, "Range"))
  tab.click("Remove {name}")
}

test "removing a fabric tells of its shots, and of the listings that borrowed them" {
  tab = open_with(sample_catalog())
  remove_option(tab, "Moss velvet")
  expect tab.is_visible(
    "Removed Moss velvet and its 12 listings. 11 shots went too, and 147 other listings are no longer accurate."
  )
  tab.click("Undo")
  expect totals(tab)[0].starts_with("Accurate 159 listings")
}

test "a size, a group and a listing each tell of the shots that go with them" {
  set_time_limit(120s)
  tab = open_shop()
  open_listing(tab, "Small · Moss · Oak")
  removed = each("Small and its 4 listings", "Moss and its 2 listings", "Small · Moss · Oak")
  match removed {
    "Small and its 4 listings" => remove_option(tab, "Small")
    "Moss and its 2 listings" => {
      tab.click(css(".crumbs button", text: "Moss"))
      tab.click("Remove group")
    }
    else => tab.click("Remove listing")
  }

  expect tab.is_visible(
    "Removed {removed}. 2 shots went too, and 1 other listing is no longer accurate."
  )
}

test "a shot that no accurate listing borrowed is told of too" {
  tab = open_shop()
  open_listing(tab, "Large · Moss · Oak")
  tab.click("Remove listing")
  expect tab.is_visible(
    "Removed Large · Moss · Oak. 1 shot went too, and no other listing lost its accuracy."
  )
}

test "if no shots go, only the listings are told of" {
  tab = open_shop()
  remove_option(tab, "Rust")
  expect tab.is_visible("Removed Rust and its 4 listings.")
}

// The shop with shots of Rust too, some of which do the same job as another.
fn well_pictured() -> Catalog {
  var catalog = small_catalog()
  for title in ["Small · Rust · Oak", "Small · Rust · Steel", "Large · Rust · Oak"] {
    for camera in [front, side] { set_shot(edit catalog, title, camera) }
  }

  catalog
}

// What the message should end with, by the shots and the verdicts before and after.
fn expected_ending(before: Catalog, after: Catalog) -> Text {
  shots = shots_by_name(before).size - shots_by_name(after).size
  if shots == 0 { return "" }
  was = Audit(before)
  spoiled = Audit(after).findings.count(
    it => it.gallery.verdict != :accurate and was.finding(it.id)?.gallery.verdict == :accurate
  )
  others = match spoiled {
    0 => "no other listing lost its accuracy"
    1 => "1 other listing is no longer accurate"
    else => "{spoiled} other listings are no longer accurate"
  }

  " {shots.with_noun("shot", "shots")} went too, and {others}."
}

fn check_and_undo(tab: BrowserTab, removed: Str) {
  expect tab.is_visible("Removed {removed}.{expected_ending(well_pictured(), saved_catalog(tab))}")
  tab.click("Undo")
  expect saved_catalog(tab) == well_pictured()
}

test "whichever option is removed, the message counts what was lost" {
  set_time_limit(120s)
  tab = open_with(well_pictured())
  for name in ["Small", "Large", "Moss", "Rust", "Oak", "Steel"] {
    remove_option(tab, name)
    check_and_undo(tab, "{name} and its 4 listings")
  }
}

test "whichever row of the outline is removed, the message counts what was lost" {
  set_time_limit(120s)
  tab = open_with(well_pictured())
  (size, fabric) = (each("Small", "Large"), each("Moss", "Rust"))
  for title in ["{size} · {fabric} · Oak", "{size} · {fabric} · Steel"] {
    open_listing(tab, title)
    tab.click("Remove listing")
    check_and_undo(tab, title)
  }

  for (group, count) in [(size, 4), (fabric, 2)] {
    open_listing(tab, "{size} · {fabric} · Oak")
    tab.click(css(".crumbs button", text: group))
    tab.click("Remove group")
    check_and_undo(tab, "{group} and its {count} listings")
  }
}
