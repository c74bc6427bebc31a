import test_tabs { BrowserTab, css, role }
import ../shop {
  attach_photo, drop, enter, kept_catalog, mark_all, open_listing, open_shoot, pick, saved_catalog,
  shots_by_name, small_catalog, steps, totals,
}

with test_tabs

test "after a photo is attached, it's still the downloaded list that's marked" {
  tab = open_shoot(small_catalog())
  tab.click("Download")
  attach_photo(tab, "Small · Rust · Oak", "Front", "d.jpg")
  mark_all(tab)
  expect totals(tab)[0] == "Accurate 5 listings · 840 visits"
  open_listing(tab, "Small · Rust · Oak")
  expect tab.texts(css(".source")) == ["Its own shot, d.jpg", "Its own shot"]
  open_listing(tab, "Large · Rust · Oak")
  expect tab.texts(css(".diagnosis"))[0].starts_with("Shoppers see the wrong")
  expect tab.texts(css(".source")).all(it => it.starts_with("Borrowed from"))
}

// Each of these would change a proposal.
type Edit =
  | import_visits
  | add_listing
  | take_listed_shot
  | take_other_shot
  | detach_shot
  | change_reveals
  | add_view
  | remove_view
  | slow_view
  | lengthen_day
  | rule_out
  | remove_listing

fn make_edit(tab: BrowserTab, wanted: Edit) {
  (place, control) = match wanted {
    :import_visits => return import_rows(tab, "Large,Rust,Steel,900")
    :add_listing => return import_rows(tab, "Large,Teal,Oak,900")
    :lengthen_day => return enter(tab, "Available minutes", "600")
    :slow_view => {
      tab.click(role(:tab, "Camera views"))
      return enter(tab, "Minutes a shot for Side", "40")
    }
    :take_listed_shot => ("Small · Rust · Oak", "Mark as taken: Side")
    :take_other_shot => ("Small · Moss · Steel", "Mark as taken: Side")
    :detach_shot => ("Small · Moss · Oak", "Detach shot: Side")
    :rule_out => ("Large · Moss · Steel", "Can be brought to the studio")
    :remove_listing => ("Small · Rust · Oak", "Remove listing")
    :change_reveals => ("Camera views", "Side reveals legs")
    :add_view => ("Camera views", "Add a view")
    :remove_view => ("Camera views", "Remove Front")
  }

  if place == "Camera views" { tab.click(role(:tab, place)) } else { open_listing(tab, place) }
  tab.click(control)
}

fn import_rows(tab: BrowserTab, rows: Str) {
  pick(tab, "Import listings…")
  drop(tab, "Size,Fabric,Legs,Visits\n{rows}")
}

// The shots in a downloaded list, as `shots_by_name` gives them.
fn shots_asked_for(download: Str) -> List<Text> {
  download.lines().filter_map(line => {
    cells = line.split(',').list()
    "{cells[3]}: {try cells[2].strip_prefix("Shoot: ")}"
  })
}

test "whatever is edited once the crew has the list, it stays, and just its shots are marked" {
  set_time_limit(120s)
  tab = open_shoot(small_catalog())
  given = steps(tab)
  tab.click("Download")
  asked = shots_asked_for(tab.downloads()[0].text())
  make_edit(tab, Edit.all[each(0..Edit.all.size)])
  tab.click(role(:tab, "Shoot day"))
  expect steps(tab) == given

  before = shots_by_name(saved_catalog(tab))
  mark_all(tab)
  expect shots_by_name(saved_catalog(tab)) == Set.of(before + asked).keys().sorted()
}

// Expects the last change to have been refused, and to have left the range as it was.
fn expect_refusal(tab: BrowserTab) {
  expect tab.has_text(css(".toast"), "Discard it first")
  expect saved_catalog(tab) == kept_catalog() and tab.is_disabled("Undo last change")
}

test "the studio's minutes can't change while a list is kept" {
  set_time_limit(120s)
  tab = open_shoot(kept_catalog())
  (field, minutes) = each(
    ("Available minutes", "45"),
    ("Available minutes", "600"),
    ("Length of the day", "600"),
    ("Setup minutes", "9"),
    ("Furniture move minutes", "14"),
    ("Lighting change minutes", "4"),
  )
  was = tab.value(field)
  enter(tab, field, minutes)
  expect_refusal(tab)
  expect tab.value(field) == was
}

test "a view on a kept list can't be given other minutes or lights, or be removed" {
  tab = open_shoot(kept_catalog())
  tab.click(role(:tab, "Camera views"))
  match each("minutes", "lights", "removal") {
    "minutes" => enter(tab, "Minutes a shot for Side", "6")
    "lights" => tab.type("Lighting for Side", "Daylight")
    else => tab.click("Remove Side")
  }

  expect_refusal(tab)
  expect tab.value("Minutes a shot for Side") == "5" and tab.value("Lighting for Side") == "softbox"
}

test "a sofa on a kept list can't be ruled out, or removed by any route" {
  set_time_limit(120s)
  tab = open_shoot(kept_catalog())
  match each("list", "switch", "listing", "legs", "group") {
    "list" => tab.click("Can't bring Large · Moss · Steel")
    "switch" => {
      make_edit(tab, :rule_out)
      expect tab.is_checked("Can be brought to the studio")
    }
    "listing" => make_edit(tab, :remove_listing)
    "legs" => {
      tab.click(role(:tab, "Range"))
      tab.click("Remove Steel")
    }
    else => {
      tab.click(role(:tab, "Outline"))
      tab.click(css(".line .name", text: "Small"))
      tab.click("Remove group")
    }
  }

  expect_refusal(tab)
}
